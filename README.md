# localtime
Converts millions of timestamps between universal and local time, by your own table of when a region's clocks change. It also finds each one's weekday, hour and business-hours status, and it flags every local time that happened twice or never. It can total events by local hour, day, week or month too.

Add it to a program with `stet add DIR reports/localtime`, where DIR is this folder.

```stet
import reports/localtime {
  BusinessHours, Change, LocalTime, Opening, Policy, Span, Zone, monday_to_friday,
}

fn main() {
  spring = Moment.from_seconds(1_772_953_200)  // 2026-03-08T07:00:00Z
  fall = Moment.from_seconds(1_793_512_800)  // 2026-11-01T06:00:00Z
  changes = [
    Change { at: spring, offset_seconds: -4 * 3600 },
    Change { at: fall, offset_seconds: -5 * 3600 },
  ]

  // The table only has the changes of 2026, so any other year's time should fail.
  new_york = Zone.new(-5 * 3600, changes, Span {
    start: Moment.from_seconds(1_767_243_600),  // 2026-01-01T05:00:00Z
    end: Moment.from_seconds(1_798_779_600),  // 2027-01-01T05:00:00Z
  })
  office = BusinessHours.new([Opening { days: monday_to_friday, opens: 9h, closes: 17h }])

  events = [fall - 30m, fall + 30m, fall + 33h]
  local = new_york.to_local(events, office)
  Console.print("{local.times[0]} {local.times[1]}")  // 2026-11-01T01:30:00.000, twice
  Console.print("{local.occurrences}")  // [first, second, once]
  Console.print("{local.weekdays[2]} {local.hours[2]} {local.in_business_hours[2]}")  // monday 10 true

  restored = new_york.restore(local.times, local.occurrences)
  Console.print("{restored.moments == events}")  // true

  alarm = LocalTime.parse("2026-03-08T02:30:00") else panic("it's a valid time")
  due = new_york.to_universal([alarm], Policy { repeated: :earlier, skipped: :later })
  Console.print("{due.statuses[0]} {due.moments[0]}")  // skipped 2026-03-08T07:30:00.000Z
}
```

demo/main.stet is a similar program, which `stet build demo/main.stet -o tmp/demo` builds. bench/loads.stet shows how to fill a table from the `tzdata` library.

## The calls
| Call | What it does |
|-|-|
| `Zone.new(first_offset_seconds, changes, span)` | Checks and prepares a table. The span is the moments that it covers, and may be left out. |
| `BusinessHours.new(openings)` | Takes any weekly pattern in whole minutes, including lunch breaks and night shifts. An earlier `closes` means the next day, and there are no holidays: see [Business hours](#business-hours). |
| `zone.to_local(moments, business)` | Returns lists of `times`, `occurrences`, `weekdays`, `hours` and `in_business_hours`. An occurrence is the repeat marker: `once`, `first` or `second`. It fails if a moment is outside the span. |
| `zone.restore(times, occurrences)` | Undoes `to_local`. It fails with `counts_differ(times, markers)` if the lists aren't the same size, and otherwise if a marker doesn't fit its time. |
| `zone.to_universal(times, policy)` | Converts local times that have no markers. Like `restore`, it returns `moments`, and `statuses` of `ordinary`, `repeated` or `skipped`. |
| `to_local_into`, `restore_into`, `to_universal_into` | Do the same into a `LocalTimes {}` or `UniversalTimes {}` that you keep, which is faster from the second batch on. |

A universal time is a `Moment`, and a local one is a `LocalTime`. Both count microseconds, and lists of them may be in any order. Make a LocalTime with `LocalTime.at(date, time_of_day)`, `LocalTime.parse(text)` or `LocalTime(micros)`, and read it with `date()`, `time_of_day()` or `micros()`. To save one exactly, keep its text or its `micros()`, since `time_of_day()` rounds down to a millisecond.

A policy makes one choice for repeated times and another for skipped ones. With New York's changes:

| Choice | 01:30, which happens twice | 02:30, which is skipped |
|-|-|-|
| `earlier` | The first 01:30 | 01:30, before the jump |
| `later` | The second 01:30 | 03:30, after the jump |
| `reject` | Fails with `repeated(index)` | Fails with `skipped(index)` |

## Business hours
On each of its `days`, an `Opening` is open from `opens` until just before `closes`, on a 24-hour local clock.
- **A closing time that's earlier than the opening time means the next day.** That's how you write a night shift, such as `opens: 22h, closes: 6h`, so it isn't an error. Nine to five is `opens: 9h, closes: 17h`. With `closes: 5h`, each shift lasts 20 hours, and Monday to Friday is open for 100 hours, not 40.
- **There are no holidays.** Every week is the same, so if Christmas Day falls on one of your days, it counts as open. That goes for `in_business_hours`, and for the open time, counts and sums of totals.

## Spans
A `Span { start, end }` includes its start and not its end. You can leave out either or both, but then the first or the latest offset applies forever on that side, and nothing tells you when the table has run out. `Zone.new` fails with `empty_span` if the start isn't before the end.
- `to_local` fails with `outside_span(index)` for a timestamp outside the span. So do `restore` and `to_universal`, if the moment that they would give is outside it. A time that would also fail without the span keeps that error.
- A span changes no answer that's still given. Changes listed outside it still count for offsets, markers and flags.
- A change that isn't listed can't be flagged, even if it's just outside the span. If your span ends as the clocks go back and you leave that change out, its last hour is marked `once` and called `ordinary`. So list the nearest change on each side too, if it's within 52 hours.

## Totals
This daily report is demo/daily.stet:

```stet
import reports/localtime { BusinessHours, Change, Opening, Span, Totals, Zone, monday_to_friday }
import time

fn utc(text: Str) -> Moment { time.parse(text) else panic("{text} isn't a timestamp") }

fn main() {
  changes = [
    Change { at: utc("2026-03-08T07:00:00Z"), offset_seconds: -4 * 3600 },
    Change { at: utc("2026-11-01T06:00:00Z"), offset_seconds: -5 * 3600 },
  ]

  year = Span { start: utc("2026-01-01T05:00:00Z"), end: utc("2027-01-01T05:00:00Z") }
  new_york = Zone.new(-5 * 3600, changes, year)
  office = BusinessHours.new([Opening { days: monday_to_friday, opens: 9h, closes: 17h }])
  (start, end) = (utc("2026-10-31T04:00:00Z"), utc("2026-11-03T05:00:00Z"))
  var totals = Totals.new(new_york, office, :day, start, end)

  // There's a sale of 250 cents every half hour.
  totals.add(List.filled_by(150, i => start + i * 30m), List.filled(150, 250))
  for row in totals.rows() {
    date = row.local_start.date() else panic("it's in 2026")
    all = "{(row.end - row.start) / 1h} hours, {row.count} sales, {row.sum} cents"
    open = "{row.open_time / 1h} hours, {row.open_count} sales, {row.open_sum} cents"
    Console.print("{date}: {all} (open: {open})")
  }

  Console.print("{totals.count_before()} sales came earlier, and {totals.count_after()} later")
}
```
```text
2026-10-31: 24 hours, 48 sales, 12000 cents (open: 0 hours, 0 sales, 0 cents)
2026-11-01: 25 hours, 50 sales, 12500 cents (open: 0 hours, 0 sales, 0 cents)
2026-11-02: 24 hours, 48 sales, 12000 cents (open: 8 hours, 16 sales, 4000 cents)
0 sales came earlier, and 4 later
```

| Call | What it does |
|-|-|
| `Totals.new(zone, business, unit, start, end)` | Sets up rows by `:hour`, `:day`, `:week` (from Monday) or `:month`, from `start` until just before `end`. It fails with a RangeError: `empty_range`, or else `outside_span`, or else `too_many_rows` for more than 1,000,000. |
| `totals.add(moments, amounts)` | Counts a batch, in any order. If you leave `amounts` out, each is 0. It fails with a BatchError, and then changes nothing: `counts_differ(timestamps, amounts)`, or else `outside_span(index)`, or else `too_many_events` past 2^63 - 1 events in all. |
| `totals.move_end(end)` | Gives the range a later end. It fails with a MoveError, and then changes nothing: see Moving the end, below. |
| `totals.rows()` | Returns every row so far, in order of moment, including those with no events. It fails with `SumOverflow { row }` for the first row whose `sum` or `open_sum` doesn't then fit in an Int. You can still add batches. |
| `totals.count_before()`, `totals.count_after()` | Return how many events came before the range, and how many at or after its end. They never fail. |

**Totals can't be saved or loaded.** They last only as long as your program runs, so a nightly job that starts afresh has to add all of its events again.

A row is a longest unbroken stretch of the range in which the local clock stays in one period. An hour's row also ends whenever the clocks move, so a repeated hour gets two rows. A period that the clocks skip has none, and one that they go back into gets another. An event that's exactly at a row's start, or at an opening or closing time, is counted on the later side of it.

| A Row's fields | What they are |
|-|-|
| `start`, `end` | Its moments. It really lasted `end - start`. |
| `local_start`, `occurrence` | The local time and the repeat marker of `start`. |
| `open_time` | The real time for which the business was open. Both passes through a repeated time count, and skipped time doesn't. A holiday counts like any other day. |
| `count`, `sum` | Its events, and their amounts. |
| `open_count`, `open_sum` | The same, for just those in business hours. |

### Moving the end
A report that grows each night can keep its totals, if its program keeps running, since they can't be saved. Move the end first, and then add the new events:

```stet
(first, tenth_ends) = (utc("2026-03-01T05:00:00Z"), utc("2026-03-11T04:00:00Z"))
var march = Totals.new(new_york, office, :month, first, tenth_ends)
march.add([utc("2026-03-10T14:00:00Z")], [250])

// This is the next night.
march.move_end(utc("2026-03-12T04:00:00Z"))
march.add([utc("2026-03-11T14:00:00Z")], [100])
row = march.rows()[0]
Console.print("{row.sum} cents in {row.open_time / 1h} open hours")  // 350 cents in 64 open hours
```

The rows become those that setting up the longer range gives, so a last row that was cut short grows, along with its open time. The old rows keep their counts and sums, even a sum that doesn't fit in an Int, and new rows start at zero. You can move the end any number of times, and giving the one that it already has changes nothing.

A move fails with the first of these that applies, and you can go on using the totals:

| MoveError | Why |
|-|-|
| `earlier_end` | The new end is before the present one. |
| `outside_span` | Some of the longer range is outside the table's span. |
| `too_many_rows` | The longer range has more than 1,000,000 rows. |
| `passes_event(moment)` | The longer range holds an event that was already counted after the range. `moment` is the earliest such event's. |

Totals keep no events, so one that's in `count_after()` can't be put in a row later. The end can move as far as its moment, but never past it, and for a longer range you have to set up new totals. So **if you'll move the end again, hold back any events at or after the present end** until you have.

## Speed
The list is cut into blocks of 64, and the table is narrowed to the changes that each could meet.
- A sorted block nearly always lies between two changes. Vector comparisons confirm that, and one offset is applied. In a busy log, the same goes for its hour and business-hours status.
- In a shuffled block, each time reads a small bucket that has its nearest change, and is compared with that.
- Times within an hour or two of a change are compared with its exact microseconds.

These are nanoseconds for each of ten million timestamps in New York, with a lunch break and a short Saturday, on four cores of a 2 GHz Xeon with AVX-512. An ordinary loop, with a binary search for each, takes about 30 on one core.

| Input | Converted as | `to_local` | `restore` | `to_universal` |
|-|-|-:|-:|-:|
| 2 years, nearly sorted | One list | 1.4 | 1.1 | 1.1 |
| 2 years, nearly sorted | Batches of 4,000 | 1.3 | 0.6 | 0.5 |
| 30 years, shuffled | One list | 1.4 | 1.1 | 1.2 |
| 30 years, shuffled | Batches of 4,000 | 2.1 | 1.1 | 1.1 |

To time your own machine, run `stet build bench/conversions.stet -o tmp/conversions && tmp/conversions`, which times the ordinary loop too. Run `tmp/conversions span` to time a table that has a span.

- A list of more than 131,072 is shared among all cores, except inside a server's request. Much of its time goes on fresh memory, so the `_into` calls are about twice as fast. They make little difference to a batch.
- A span adds up to about 0.1 ns a timestamp, or 0.2 with only AVX2, since each block is compared with its ends. That was on a faster machine than the table's, an AMD EPYC, where sorted batches took 30 to 40% longer to convert back, and the other loads up to 15% longer. With no span, those comparisons are skipped.
- With only AVX2, batches take up to twice as long.
- Some input is slower. A shuffled night around a change takes about 3 ns a time. Shuffled decades take 6 to 10 if the table's offsets aren't whole quarter hours, if it changes daily, or if it spans thousands of years.

The results take 12 bytes a timestamp from `to_local`, and 9 from the others. A list of fewer than 64 still gets room for 64. A call needs no other buffers, apart from a few bytes for each part of a long list, and New York's Zone takes about 125 KB.

### Speed of totals
Totals look most events up in a small table, without converting them. These are nanoseconds for each of ten million events, by hour over a year in New York with a span, including setting up and reading. "By hand" is `to_local_into` and a tight loop over its results, which doesn't even tell the two 01:00s apart. They're from four cores of a 2.7 GHz Xeon with AVX-512, whose times vary by about a third from run to run.

| Input | Added as | By hand, with amounts | Totals, with amounts | By hand, without | Totals, without |
|-|-|-:|-:|-:|-:|
| Sorted | One list | 5.4 | 0.8 | 4.7 | 0.7 |
| Sorted | Batches of 4,000 | 3.5 | 1.4 | 2.9 | 1.1 |
| Shuffled | One list | 3.9 | 1.5 | 3.6 | 1.1 |
| Shuffled | Batches of 4,000 | 3.6 | 2.7 | 2.8 | 2.0 |

To time your own machine, run `stet build bench/totals.stet -o tmp/totals && tmp/totals`.

Rounded timestamps, such as meter readings and bookings, are as quick as any others, wherever the range starts. These are from the same machine, for events with amounts in 2026, and a business that's open Monday to Friday from 09:00 to 17:00. Each cell has the time of totals, and then the time by hand.

| Rounded to | Sorted, one list | Sorted, batches | Shuffled, one list | Shuffled, batches |
|-|-:|-:|-:|-:|
| A second | 0.8 / 5.6 | 1.6 / 4.6 | 1.3 / 3.4 | 2.6 / 3.6 |
| A minute | 0.8 / 5.4 | 1.5 / 4.0 | 1.3 / 5.6 | 3.7 / 5.9 |
| 5 minutes | 0.8 / 6.5 | 1.9 / 5.1 | 1.4 / 5.7 | 2.8 / 3.6 |
| 15 minutes | 0.9 / 6.0 | 2.0 / 5.1 | 1.5 / 5.9 | 3.3 / 4.6 |
| An hour | 0.9 / 5.8 | 1.7 / 4.6 | 1.3 / 3.6 | 2.6 / 3.7 |
| An hour, plus 59:59 | 1.1 / 5.7 | 1.5 / 4.2 | 1.7 / 3.6 | 2.7 / 3.6 |
| An hour, if it's open from 09:05 to 16:55 | 0.8 / 5.6 | 1.5 / 4.2 | 1.3 / 3.5 | 2.9 / 3.5 |

To time these, run `stet build slow/rounded.stet -o tmp/rounded && tmp/rounded`, which takes about a minute. It also tries them without amounts, and with other roundings, hours and starts, and it fails if the loop ever wins. Totals won all of its 104 races, also with only AVX2.

- Longer ranges are slower. In batches, 30 years take 3 to 5 ns an event if they're sorted, and otherwise 7 to 13, or about 40 by hour.
- If the business opens and closes too often for the table, events need a search, whether or not they're rounded. That takes 20 to 70 ns, as for 200 years by month with a lunch break, or a business that closes every other minute. In a year by hour, it only happens where four or more edges come within 18 minutes. An edge is a row's start or end, an opening, a closing, a clock change, or either end of a repeated time. Shuffled events take 90 to 700 ns in ranges of 400,000 rows or more.
- Totals keep no events. They take about 155 bytes a row, or 170 if the business opens and closes very often, a copy of the Zone, and up to 1.1 MB more. A reading takes 72 bytes a row. While the cores share a batch, which needs over 64 events a row, they take another 384 bytes a row. A million rows are set up in about 0.2 s.
- A move works out all of the rows again, so it takes about as long as setting up the longer range, however many events were added. On an AMD EPYC, that's 1 ms for a year by hour, and 0.1 to 0.2 s for a million rows. It holds both the old rows and the new while it runs, and moves near a million rows peaked at 280 to 320 MB.

## What's proved
These hold for every table, every span, every list and every order, however short or long the list is. They cover the `_into` calls, and all the shortcuts described under Speed.

Every rule, including those of totals, takes your table's word for what the clocks do. No call can tell that a change is missing or wrong, or that saved times came from another table, so restore them with the table that made them.

1. Each timestamp gets the offset of the table's latest change at or before it, or the first offset if there's none.
2. A time is marked `first` exactly when the clocks show it again later, and `second` exactly when they showed it before. Converting back, under any policy, it's flagged `repeated` exactly when they show it twice, and `skipped` exactly when they never do.
3. With the same Zone, `restore` accepts whatever `to_local` gave, and returns the same timestamps. It accepts no lists of times and markers that `to_local` couldn't have given.
4. A repeated time gets the earlier or the later of its moments, as the policy says. For a skipped one, `earlier` uses the offset from after the jump, and `later` the one from before it, so New York's 02:30 becomes 01:30 or 03:30. A call that's told to reject such a time fails.
5. The weekday and the hour are those of the local time, and the business is open exactly when one of its openings says so.
6. A time gets the same answer in any list as it does by itself.
7. No call gives an answer for a moment outside the span. If a call succeeds with no span, and its moments are all inside a span, it gives the same answers with that span.
8. A conversion only fails for a time that the policy rejects, a marker that doesn't fit, or a moment that's out of range or outside the span. The error names the first such time, and is `outside_span` only if nothing else is wrong with that time. The one other failure comes first: `restore` refuses more or fewer markers than times, and gives both counts. An `_into` call that fails leaves its lists empty.
9. `BusinessHours.new` accepts an opening exactly when its two times differ, and are whole minutes from 00:00 to 23:59 (or 24:00 to close). Its error names the first bad opening. `Zone.new` refuses a span whose start isn't before its end. Otherwise it only refuses a table that has two offsets for one moment, or two changes less than 52 hours apart.
10. No call panics or runs forever, given arguments that pass the run-time checks below.

These hold of totals, for every table, business, unit, range and series of batches and moves, and rule 10 covers their calls too.

11. The rows cover the range exactly, in order, with no gap, no overlap and no row of zero length.
12. A row lasts just as long as the clock stays in the hour, day, week or Gregorian month in which it started, or until the range ends. An hour's row also ends when the offset changes. Its local start and marker are those that `to_local` gives.
13. A row's open time is the number of its microseconds that `to_local` would put in business hours.
14. Each event in an accepted batch is counted exactly once: before the range, after it, or in the row that holds its moment, with the business-hours status that `to_local` gives. Sums are exact. A batch that you add twice counts twice.
15. Totals that have accepted the same events, and now have the same Zone, business hours, unit and range, read the same. The events' order and their batches don't matter, and a batch that fails changes nothing.
16. Setting up, adding and reading fail exactly as listed under [Totals](#totals), and with those errors.
17. After any moves, the rows have the moments, local starts, markers and open times that setting up the longer range gives.
18. A move keeps the old rows' counts and exact sums, and the counts before and after the range. New rows start at zero.
19. A move fails exactly as listed under [Moving the end](#moving-the-end), and with those errors. So it matters whether you add or move first: the end can never pass an event that was counted after the range. A move that fails changes nothing, and nor does one to the present end.

The proofs are about the source code. They rely on the compiler, and on the claims of Stet's standard library, such as that a parallel loop gives a plain loop's result. They say nothing about speed or running out of memory. The claims are on the calls themselves, and in proved.stet, which numbers the rules as NOTES.md does. Their terms are defined in clock.stet, each direction's terms.stet and counting.stet, and beside the types that they describe.

A program that adds this package proves some of these claims again in its own first `stet prove`, which takes a minute or two. Its first build is slow too, and has taken 34 to 47 seconds.

## What's only tested
- Exactly which changes less than 52 hours apart are refused as `too_close`. The rules above hold for any table that's accepted.
- Which of its two errors a bad opening gets, and the text of every error.
- That `LocalTime.at`, `parse`, `date`, `time_of_day` and a LocalTime's text are right, that `parse` reads back whatever a LocalTime prints, and that it refuses a date or a time of day that doesn't exist, such as 23:59:60.
- That the claims mean what real clocks do. Every region in `tzdata` is accepted from 1800 to 2039, and matches the `zone` library around each of its changes.
- That the answers match a plain version which was written separately (tests/plain.tests). It's compared on generated tables, with up to 150 openings, for sorted and shuffled lists, including ones that the cores share. The shorter lists are also compared under generated spans, and with damaged times and markers.
- The built vector code, on real cores. test/millions.stet compares lists of three million in New York with the ordinary loop, whole and in batches, and tries the whole lists under two spans.
- That the claims' calendar is the real one. Every month in Moment's range is compared with the `time` library's, by the 400-year cycle.
- That totals match a plain version (tests/plain_totals.tests), on generated tables, openings, ranges and batches, including long ranges, refused batches, lists that the cores share, and moves between batches.
- The built code for totals. test/totals.stet compares the counts and sums of three million events with an ordinary loop's, by each unit and for up to a million rows, with and without moves. test/rounded.stet checks every row of a year with ten million rounded timestamps.
- That totals by hour need no search, except as described under Speed of totals. tiles.tests counts the searches, on generated tables, openings and ranges. Speed and memory were only measured by hand, and that includes a move's.

## What's checked at run time
These panic if a caller breaks them: an offset is within 26 hours, and a `LocalTime(micros)` is within about 18,000 years of 1970. For a number from outside, use `OffsetSeconds.of(n)` or `LocalTime.of(n)`, which return none if it's out of range.
