// Times totals of rounded timestamps beside converting them and looping over the results, and fails
// if the loop ever wins. It takes about a minute, and needs a quiet machine.

import localtime { BusinessHours, Change, Opening, Span, Zone, monday_to_friday }
import random
import time
import ../bench/race { Load, count }

// Timestamps are rounded down to a `step` from the year's start, and then made `later`. The range
// begins `early`, and the business is open on weekdays.
data Case {
  label: Text,
  step: Duration,
  later: Duration = 0s,
  early: Duration = 0s,
  opens: Duration = 9h,
  closes: Duration = 17h,
}

const cases: List<Case> = [
  Case { label: "not rounded", step: 1us },
  Case { label: "a second", step: 1s },
  Case { label: "a minute", step: 1m },
  Case { label: "5 minutes", step: 5m },
  Case { label: "15 minutes", step: 15m },
  Case { label: "an hour", step: 1h },
  Case { label: "an hour, plus 59:59", step: 1h, later: 1h - 1s },
  Case { label: "an hour, less 1 us", step: 1h, later: 1h - 1us },
  Case { label: "a day", step: 24h },
  Case { label: "an hour, odd start", step: 1h, early: 7m + 1us },
  Case { label: "15 minutes, 09:15-16:45", step: 15m, opens: 9h + 15m, closes: 16h + 45m },
  Case { label: "an hour, 09:05-16:55", step: 1h, opens: 9h + 5m, closes: 16h + 55m },
  Case { label: "a day, 00:05-23:55", step: 24h, opens: 5m, closes: 23h + 55m },
]

fn utc(text: Str) -> Moment { time.parse(text) else panic("{text} isn't a timestamp") }

fn sorted_load(case: Case, amounts: [Int]) -> Load {
  (start, end) = (utc("2026-01-01T05:00:00Z"), utc("2027-01-01T05:00:00Z"))
  changes = [
    Change { at: utc("2026-03-08T07:00:00Z"), offset_seconds: -4 * 3600 },
    Change { at: utc("2026-11-01T06:00:00Z"), offset_seconds: -5 * 3600 },
  ]

  gap = (end - start) / count
  Load {
    zone: Zone.new(-5 * 3600, changes, Span { start: start - case.early, end }),
    shop: BusinessHours.new([
      Opening { days: monday_to_friday, opens: case.opens, closes: case.closes },
    ]),
    start: start - case.early,
    length: end - start + case.early,
    log: List.filled_by(count, i => start + (gap * i / case.step) * case.step + case.later),
    amounts,
  }
}

fn main() -> u8 {
  var rng = random.new(1), losses = 0
  amounts = List.filled_by(count, _ => rng.below(100_000))
  Console.print("Nanoseconds for each event, with Totals / by hand")
  headings = ["sorted, whole", "batches", "shuffled, whole", "batches"]
  Console.print("Rounded to".pad_end(40) + headings.map(text => text.pad_start(17)).join(""))
  for case in cases {
    var load = sorted_load(case, amounts)
    var lines = ["{case.label}, with amounts".pad_end(40), "{case.label}, without".pad_end(40)]
    for is_shuffled in [false, true] {
      if is_shuffled { rng.shuffle(edit load.log) }
      for batch_size in [count, 4000] {
        for line, has_amounts in [true, false] {
          times = load.race(batch_size, has_amounts, rounds: 9)
          lines[line].add(
            "{times.by_totals.to_fixed(1)} / {times.by_hand.to_fixed(1)}".pad_start(17)
          )
          if times.by_totals >= times.by_hand { losses += 1 }
        }
      }
    }

    for line in lines { Console.print(line) }
  }

  Console.print("The loop won {losses} of {cases.size * 8} races.")
  u8(losses > 0)
}
