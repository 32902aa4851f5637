# localtime
Events are logged in universal time, but reports need local hours. This Stet package converts millions of timestamps between the two, by your own table of when a region's clocks change. It finds each one's weekday, hour and business-hours status, and it flags every local time that happened twice or never. It can also total events by local hour, day, week or month.

A conversion usually takes a nanosecond or less for each timestamp. [SPEED.md](SPEED.md) has the measurements.

## Try it
Make a program beside this folder, and add the package to it. Here, DIR is the path of this folder.

```sh
stet new report tool empty
cd report
stet add DIR reports/localtime
```

Save this as src/main.stet, and run it with `stet run src/main.stet`.

```stet
// Reports on events from the night that New York's clocks went back, and then schedules two jobs by
// local time.

import reports/localtime { BusinessHours, Change, LocalTime, Opening, Policy, Span, Zone, monday_to_friday }
import time

fn utc(text: Str) -> Moment { time.parse(text) else panic("{text} isn't a timestamp") }

fn wall(text: Str) -> LocalTime {
  LocalTime.parse(text) else panic("{text} isn't a local time")
}

fn main() {
  changes = [
    Change { at: utc("2026-03-08T07:00:00Z"), offset_seconds: -4 * 3600 },
    Change { at: utc("2026-11-01T06:00:00Z"), offset_seconds: -5 * 3600 },
  ]

  year = Span { start: utc("2026-01-01T05:00:00Z"), end: utc("2027-01-01T05:00:00Z") }
  new_york = Zone.new(-5 * 3600, changes, year)
  office = BusinessHours.new([Opening { days: monday_to_friday, opens: 9h, closes: 17h }])
  events = [utc("2026-11-01T05:30:00Z"), utc("2026-11-01T06:30:00Z"), utc("2026-11-02T14:15:00Z")]

  local = new_york.to_local(events, office)
  for i, shown in local.times {
    state = if local.in_business_hours[i] { "open" } else { "closed" }
    Console.print("{shown} {local.occurrences[i].name}, {local.weekdays[i].name}, {state}")
  }

  restored = new_york.restore(local.times, local.occurrences)
  Console.print("restored exactly: {restored.moments == events}")

  jobs = [wall("2026-03-08T02:30:00"), wall("2026-11-01T01:30:00")]
  due = new_york.to_universal(jobs, Policy { repeated: :earlier, skipped: :later })
  for i, job in jobs {
    Console.print("{job} is {due.statuses[i].name}, so it runs at {due.moments[i]}")
  }
}
```

It prints this:

```text
2026-11-01T01:30:00.000 first, sunday, closed
2026-11-01T01:30:00.000 second, sunday, closed
2026-11-02T09:15:00.000 once, monday, open
restored exactly: true
2026-03-08T02:30:00.000 is skipped, so it runs at 2026-03-08T07:30:00.000Z
2026-11-01T01:30:00.000 is repeated, so it runs at 2026-11-01T05:30:00.000Z
```

In this folder, `stet run demo/main.stet` runs the same program, and `stet run demo/daily.stet` totals sales by day. bench/loads.stet shows how to fill a table from the `tzdata` library.

## Warnings and limits
- **Your table is taken at its word.** No call can tell that a change is missing or wrong, or that saved times came from another table. Restore them with the table that made them.
- **Give your table a span.** Without one, the first and the latest offsets apply forever, and nothing tells you when the table has run out.
- **List the nearest change on each side of the span,** if it's within 52 hours. A change that isn't listed can't be flagged, so the hour before it could be marked `once` although it's repeated.
- **There are no holidays.** Every week is the same, so Christmas Day counts as open if it falls on one of your days.
- **A closing time that's earlier than the opening time means the next day.** That's how you write a night shift. Nine to five is `opens: 9h, closes: 17h`, and `closes: 5h` would make each shift last 20 hours.
- **Totals can't be saved or loaded.** A nightly job that starts afresh has to add all of its events again. A batch that you add twice counts twice.
- **The end of totals can't move past an event that was counted after the range.** If you'll move the end again, hold back any events at or after the present end until you have.
- **Totals have at most 1,000,000 rows.** They keep no events, but that many rows take over 100 MB.
- **Totals can be slower than your own loop where four or more edges come within 18 minutes,** since events there need a search. An edge is a row's start or end, an opening, a closing, a clock change, or either end of a repeated time. SPEED.md lists the other [slow inputs](SPEED.md#slow-inputs).
- **Two kinds of argument panic if they're out of range.** An offset has to be within 26 hours, and a `LocalTime(micros)` within about 18,000 years of 1970. For a number from outside, use `OffsetSeconds.of(n)` or `LocalTime.of(n)`, which return none instead.
- **Your first build is slow,** and so is your first `stet prove`, which proves some of the package's claims again. Allow a minute or two.

## Converting
A universal time is a `Moment`, and a local one is a `LocalTime`. Both count microseconds, and lists of them may be in any order. Make a LocalTime with `LocalTime.at(date, time_of_day)`, `LocalTime.parse(text)` or `LocalTime(micros)`, and read it with `date()`, `time_of_day()` or `micros()`. To save one exactly, keep its text or its `micros()`, since `time_of_day()` rounds down to a millisecond.

| Call | What it does |
|-|-|
| `Zone.new(first_offset_seconds, changes, span)` | It checks and prepares a table. The span includes its start and not its end, and you can leave out either or both. |
| `BusinessHours.new(openings)` | It takes any weekly pattern in whole minutes. On each of its days, an opening runs from `opens` until just before `closes`. |
| `zone.to_local(moments, business)` | It returns lists of `times`, `occurrences`, `weekdays`, `hours` and `in_business_hours`. An occurrence is the repeat marker: `once`, `first` or `second`. |
| `zone.restore(times, occurrences)` | It undoes `to_local`. It returns `moments`, and `statuses` of `ordinary`, `repeated` or `skipped`. |
| `zone.to_universal(times, policy)` | It returns the same, for local times that have no markers. |
| `to_local_into`, `restore_into`, `to_universal_into` | They do the same into a `LocalTimes {}` or `UniversalTimes {}` that you keep, and reuse its memory. |

A policy makes one choice for repeated times and another for skipped ones. This is what each does in New York:

| Choice | 01:30, which happens twice | 02:30, which is skipped |
|-|-|-|
| `earlier` | The first 01:30 | 01:30, before the jump |
| `later` | The second 01:30 | 03:30, after the jump |
| `reject` | Fails with `repeated(index)` | Fails with `skipped(index)` |

A conversion fails with `outside_span(index)` if a moment that it's given, or would give, is outside the span. Changes that are listed outside the span still count for offsets, markers and flags.

## Totals
A row of totals is a longest unbroken stretch of your range in which the local clock stays in one period. An hour's row also ends whenever the offset changes, so a repeated hour gets two rows. A period that the clocks skip has no row, and one that they go back into gets another.

| Call | What it does | How it fails, in order |
|-|-|-|
| `Totals.new(zone, business, unit, start, end)` | It sets up rows by `:hour`, `:day`, `:week` (from Monday) or `:month`, from `start` until just before `end`. | `empty_range`, `outside_span`, `too_many_rows` |
| `totals.add(moments, amounts)` | It counts a batch, in any order. If you leave `amounts` out, each is 0. | `counts_differ(timestamps, amounts)`, `outside_span(index)` for the first such event, `too_many_events` past 2^63 - 1 in all |
| `totals.move_end(end)` | It gives the range a later end, and a last row that was cut short grows. Giving the present end changes nothing. | `earlier_end`, `outside_span`, `too_many_rows`, `passes_event(moment)` for the earliest event that it would pass |
| `totals.rows()` | It returns every row in order, including those with no events. | `SumOverflow { row }` for the first row with a sum that doesn't fit in an Int, until a later batch brings it back |
| `totals.count_before()`, `totals.count_after()` | They return how many events came before the range, and how many at or after its end. | They never fail. |

Each row has its `start` and `end`, and the `local_start` and `occurrence` of its start. `count` and `sum` are for all of its events, and `open_count` and `open_sum` are for those in business hours. `open_time` is the real time for which the business was open, so both passes through a repeated time count, and skipped time doesn't.

## What's proved
These hold for every table, span, business, list and series of batches and moves, including the `_into` calls. Each has the number of its rule in [NOTES.md](NOTES.md), which is also its number in proved.stet.

1. Each timestamp gets the offset of the table's latest change at or before it, or the first offset if there's none.
2. A time is marked `first` exactly when the clocks show it again later, and `second` exactly when they showed it before. Under any policy, it's flagged `repeated` exactly when they show it twice, and `skipped` exactly when they never do.
3. With the same Zone, `restore` accepts whatever `to_local` gave, and returns the same timestamps.
4. A repeated time gets the earlier or the later of its moments, as the policy says. For a skipped one, `earlier` uses the offset from after the jump, and `later` the one from before it. A call that's told to reject such a time fails.
5. The weekday and the hour are those of the local time, and the business is open exactly when one of its openings says so.
6. A time gets the same answer in any list as it does by itself.
7. No call panics or runs forever, if its offsets and local times are in range.
8. No call gives an answer for a moment outside the span. Inside it, a call gives the same answers as with no span.
9. `restore` accepts no times and markers that `to_local` couldn't have given.
10. The rows cover the range exactly, in order, with no gap, no overlap and no row of zero length. Each has the bounds, local start, marker and open time that are described under [Totals](#totals).
11. Each event in an accepted batch is counted exactly once: before the range, after it, or in the row that holds its moment, with the business-hours status that `to_local` gives. One that's exactly at a row's start, an opening or a closing is on the later side of it. Sums are exact.
12. Totals read the same if they have accepted the same events, and now have the same Zone, business hours, unit and range. The events' order and batches don't matter.
13. After any moves, the rows have the bounds, local starts, markers and open times that setting up the longer range gives. The old rows keep their counts and exact sums, the counts before and after the range stay, and new rows start at zero.
14. A batch or a move that's refused changes nothing.
15. The end never moves past an event that was counted after the range.

It's also proved when the calls fail.
- A conversion only fails for a time that the policy rejects, a marker that doesn't fit, or a moment that's out of range or outside the span. The error names the first such time, and is `outside_span` only if nothing else is wrong with that time. Ahead of all that, `restore` fails with `counts_differ(times, markers)` if its lists aren't the same size. An `_into` call that fails leaves its lists empty.
- `BusinessHours.new` accepts an opening exactly when its two times differ, and are whole minutes from 00:00 to 23:59, or 24:00 to close. Its error names the first bad opening.
- `Zone.new` refuses a span whose start isn't before its end. Otherwise it only refuses a table that has two offsets for one moment, or two changes less than 52 hours apart.
- The calls of totals fail exactly as their table says.

The proofs are about the source code, and rely on the compiler and the claims of Stet's standard library. They say nothing about speed or running out of memory. The claims are in proved.stet and on the calls themselves.

## What's only tested
- Rule 16, on memory, was only measured by hand. Rule 17, on speed, is timed by slow/rounded.stet, and tiles.tests counts the searches that would break it.
- Tests check which changes less than 52 hours apart are refused as `too_close`, which error a table with several faults or a bad opening gets, and the text of every error.
- Tests check `LocalTime.at`, `parse`, `date`, `time_of_day` and a LocalTime's text. `parse` reads back whatever a LocalTime prints, and refuses a date or a time that doesn't exist, such as 23:59:60.
- Tests check that the claims mean what real clocks and calendars do. Every region in `tzdata` from 1800 to 2039 is compared with the `zone` library, and every month with the `time` library.
- Conversions and totals are compared with plain versions that were written separately. That's on generated tables, openings, spans, batches and moves, both sorted and shuffled.
- The scripts in test/ check the built vector code on real cores, with millions of timestamps.

To check all but the timings and the memory, run `stet prove --thorough` and then `stet test --thorough --scripts`. [AGENTS.md](AGENTS.md) says where the code and the tests are.
