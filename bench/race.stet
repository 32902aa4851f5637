// Races Totals against converting and looping over the results. Both total the events of 2026 in
// New York by hour.

import localtime { BusinessHours, Change, LocalTimes, Opening, Span, Totals, Zone }
import random
import time
import ./loads
import ./timing { batch_size, count, median, nanoseconds, print_row, time_of }

const hour = 3_600_000_000
const rounds = 9

// Timestamps are rounded down to a `step` from the year's start, and then made `later`. The range
// begins `early`.
pub data Case {
  label: Text,
  step: Duration = 1us,
  later: Duration = 0s,
  early: Duration = 0s,
  openings: List<Opening> = loads.office,
}

data Load {
  zone: Zone,
  business: BusinessHours,
  start: Moment,
  end: Moment,
  log: List<Moment>,
  amounts: List<Int>,
}

fn utc(text: Str) -> Moment { time.parse(text) else panic("{text} isn't a timestamp") }

fn sorted_load(case: Case, amounts: [Int]) -> Load {
  (start, end) = (utc("2026-01-01T05:00:00Z"), utc("2027-01-01T05:00:00Z"))
  changes = [
    Change { at: utc("2026-03-08T07:00:00Z"), offset_seconds: -4 * 3600 },
    Change { at: utc("2026-11-01T06:00:00Z"), offset_seconds: -5 * 3600 },
  ]

  gap = (end - start) / count
  Load {
    zone: Zone.new(-5 * 3600, changes, Span { start: start - case.early, end }),
    business: BusinessHours.new(case.openings),
    start: start - case.early,
    end,
    log: List.filled_by(count, i => start + (gap * i / case.step) * case.step + case.later),
    amounts,
  }
}

data Hour { count: Int = 0, sum: Int = 0, open_count: Int = 0, open_sum: Int = 0 }

// This is as quick as such a loop gets. It reuses its lists, has no branches, takes every event to
// be in the year, and doesn't tell a repeated hour's two passes apart.
fn Load.by_hand(self, size: Int, has_amounts: Bool) -> Int {
  var hours = List.filled(367 * 24, Hour {}), local = LocalTimes {}
  origin = (@start - 24h).micros()
  for at in 0..count by size {
    @zone.to_local_into(@log[at..at + size], @business, edit local)
    amounts = @amounts[at..at + size]
    if has_amounts {
      for i, time in local.times {
        edit total = hours[(time.micros() - origin) / hour]
        is_open = Int(local.in_business_hours[i])
        total.count += 1
        total.sum += amounts[i]
        total.open_count += is_open
        total.open_sum += is_open * amounts[i]
      }
    } else {
      for i, time in local.times {
        edit total = hours[(time.micros() - origin) / hour]
        total.count += 1
        total.open_count += Int(local.in_business_hours[i])
      }
    }
  }

  hours.sum(total => total.count + total.sum + total.open_count + total.open_sum)
}

fn Load.by_totals(self, size: Int, has_amounts: Bool) -> Int {
  var totals = Totals.new(@zone, @business, :hour, @start, @end)
  for at in 0..count by size {
    batch = @log[at..at + size]
    if has_amounts { totals.add(batch, @amounts[at..at + size]) } else { totals.add(batch) }
  }

  totals.rows().sum(row => row.count + row.sum + row.open_count + row.open_sum)
}

// Each way's median time.
data Race { by_hand: Duration, by_totals: Duration }

// Runs the two ways in turn.
fn Load.race(self, size: Int, has_amounts: Bool) -> Race {
  var by_hand = List<Duration>(), by_totals = List<Duration>(), expected = 0, found = 0
  for _ in 0..rounds {
    by_hand.push(time_of(() => { expected = @by_hand(size, has_amounts) }))
    by_totals.push(time_of(() => { found = @by_totals(size, has_amounts) }))
    if found != expected { panic("both ways count the same events") }
  }

  Race { by_hand: median(by_hand), by_totals: median(by_totals) }
}

fn Race.cell(self) -> Text { "{nanoseconds(@by_totals)} / {nanoseconds(@by_hand)}" }

// Races each case sorted and shuffled, as one list and in batches, and with and without amounts. It
// prints the times, and returns how many races the loop won.
pub fn run(cases: [Case]) -> Int {
  var rng = random.new(1), losses = 0
  amounts = List.filled_by(count, _ => rng.below(100_000))
  headings: List<Text> = ["sorted, whole", "batches", "shuffled, whole", "batches"]
  print_row("Nanoseconds for each event, Totals / by hand", headings)
  for case in cases {
    var load = sorted_load(case, amounts), with_amounts = List<Race>(), without = List<Race>()
    for is_shuffled in [false, true] {
      if is_shuffled { rng.shuffle(edit load.log) }
      for size in [count, batch_size] {
        with_amounts.push(load.race(size, has_amounts: true))
        without.push(load.race(size, has_amounts: false))
      }
    }

    print_row("{case.label}, with amounts", with_amounts.map(race => race.cell()))
    print_row("{case.label}, without", without.map(race => race.cell()))
    losses += (with_amounts + without).count(race => race.by_totals >= race.by_hand)
  }

  Console.print("The loop won {losses} of {cases.size * 8} races.")
  losses
}
