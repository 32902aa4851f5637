// Checks rule 17 in NOTES.md. It races totals of rounded timestamps against a loop by hand, and
// fails if the loop ever wins. It takes about a minute, and needs a quiet machine.

import localtime { Opening, monday_to_friday }
import ../bench/race { Case }

fn weekdays(opens: Duration, closes: Duration) -> List<Opening> {
  [Opening { days: monday_to_friday, opens, closes }]
}

const cases: List<Case> = [
  Case { label: "not rounded" },
  Case { label: "a second", step: 1s },
  Case { label: "a minute", step: 1m },
  Case { label: "5 minutes", step: 5m },
  Case { label: "15 minutes", step: 15m },
  Case { label: "an hour", step: 1h },
  Case { label: "an hour, plus 59:59", step: 1h, later: 1h - 1s },
  Case { label: "an hour, less 1 us", step: 1h, later: 1h - 1us },
  Case { label: "a day", step: 24h },
  Case { label: "an hour, odd start", step: 1h, early: 7m + 1us },
  Case { label: "15 minutes, 09:15-16:45", step: 15m, openings: weekdays(9h + 15m, 16h + 45m) },
  Case { label: "an hour, 09:05-16:55", step: 1h, openings: weekdays(9h + 5m, 16h + 55m) },
  Case { label: "a day, 00:05-23:55", step: 24h, openings: weekdays(5m, 23h + 55m) },
]

fn main() -> u8 { u8(race.run(cases) > 0) }
