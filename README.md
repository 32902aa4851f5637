# localtime
Converts millions of timestamps between universal and local time, by your own table of when a region's clocks change. It also finds each one's weekday, hour and business-hours status, and it flags every local time that happened twice or never.

Add it to a program with `stet add DIR reports/localtime`, where DIR is this folder.

```stet
import reports/localtime { BusinessHours, Change, LocalTime, Opening, Policy, Zone, monday_to_friday }

fn main() {
  spring = Moment.from_seconds(1_772_953_200)  // 2026-03-08T07:00:00Z
  fall = Moment.from_seconds(1_793_512_800)  // 2026-11-01T06:00:00Z
  new_york = Zone.new(-5 * 3600, [
    Change { at: spring, offset_seconds: -4 * 3600 },
    Change { at: fall, offset_seconds: -5 * 3600 },
  ])
  office = BusinessHours.new([Opening { days: monday_to_friday, opens: 9h, closes: 17h }])

  events = [fall - 30m, fall + 30m, fall + 33h]
  local = new_york.to_local(events, office)
  Console.print("{local.times[0]} {local.times[1]}")  // 2026-11-01T01:30:00.000, twice
  Console.print("{local.occurrences}")  // [first, second, once]
  Console.print("{local.weekdays[2]} {local.hours[2]} {local.in_business_hours[2]}")  // monday 10 true

  restored = new_york.restore(local.times, local.occurrences)
  Console.print("{restored.moments == events}")  // true

  alarm = LocalTime.parse("2026-03-08T02:30:00") else panic("it's a valid time")
  due = new_york.to_universal([alarm], Policy { repeated: :earlier, skipped: :later })
  Console.print("{due.statuses[0]} {due.moments[0]}")  // skipped 2026-03-08T07:30:00.000Z
}
```

demo/main.stet is a similar program, which `stet build demo/main.stet -o tmp/demo` builds. bench/workload.stet shows how to fill a table from the `tzdata` library.

## The calls
| Call | What it does |
|-|-|
| `Zone.new(first_offset_seconds, changes)` | Checks and prepares a table. The latest change's offset applies forever, so list changes as far ahead as your data goes. |
| `BusinessHours.new(openings)` | Takes any weekly pattern in whole minutes, including lunch breaks and night shifts. |
| `zone.to_local(moments, business)` | Returns lists of `times`, `occurrences`, `weekdays`, `hours` and `in_business_hours`. An occurrence is the repeat marker: `once`, `first` or `second`. |
| `zone.restore(times, occurrences)` | Undoes `to_local`. It fails if a marker doesn't fit its time. |
| `zone.to_universal(times, policy)` | Converts local times that have no markers. Like `restore`, it returns `moments`, and `statuses` of `ordinary`, `repeated` or `skipped`. |
| `to_local_into`, `restore_into`, `to_universal_into` | Do the same into a `LocalTimes {}` or `UniversalTimes {}` that you keep, which is faster from the second batch on. |

A universal time is a `Moment`, and a local one is a `LocalTime`. Both count microseconds, and lists of them may be in any order. Make a LocalTime with `LocalTime.at(date, time_of_day)`, `LocalTime.parse(text)` or `LocalTime(micros)`, and read it with `date()`, `time_of_day()` or `micros()`.

A policy makes one choice for repeated times and another for skipped ones. With New York's changes:

| Choice | 01:30, which happens twice | 02:30, which is skipped |
|-|-|-|
| `earlier` | The first 01:30 | 01:30, before the jump |
| `later` | The second 01:30 | 03:30, after the jump |
| `reject` | Fails with `repeated(index)` | Fails with `skipped(index)` |

## Speed
The list is cut into blocks of 64, and the table is narrowed to the changes that each could meet.
- A sorted block nearly always lies between two changes. Vector comparisons confirm that, and one offset is applied. In a busy log, the same goes for its hour and business-hours status.
- In a shuffled block, each time reads a small bucket that has its nearest change, and is compared with that.
- Times within an hour or two of a change are compared with its exact microseconds.

These are nanoseconds for each of ten million timestamps in New York, with a lunch break and a short Saturday, on four cores of a 2 GHz Xeon with AVX-512. An ordinary loop, with a binary search for each, takes about 30 on one core.

| Input | Converted as | `to_local` | `restore` | `to_universal` |
|-|-|-:|-:|-:|
| 2 years, nearly sorted | One list | 1.4 | 1.1 | 1.1 |
| 2 years, nearly sorted | Batches of 4,000 | 1.3 | 0.6 | 0.5 |
| 30 years, shuffled | One list | 1.4 | 1.1 | 1.2 |
| 30 years, shuffled | Batches of 4,000 | 2.1 | 1.1 | 1.1 |

To time your own machine, run `stet build bench/report.stet -o tmp/report && tmp/report`. bench/main.stet compares the calls with the ordinary loop.

- A list of more than 131,072 is shared among all cores, except inside a server's request. Much of its time goes on fresh memory, so the `_into` calls are about twice as fast. They make little difference to a batch.
- With only AVX2, batches take up to twice as long.
- Some input is slower. A shuffled night around a change takes about 3 ns a time. Shuffled decades take 6 to 10 if the table's offsets aren't whole quarter hours, if it changes daily, or if it spans thousands of years.

The results take 12 bytes a timestamp from `to_local`, and 9 from the others. A list of fewer than 64 still gets room for 64. A call needs no other buffers, and New York's Zone takes about 125 KB.

## What's proved
- The arithmetic that finds a local time's weekday and hour is right for every local time, including those before 1970.
- An offset and its flag, which are packed into one number for the vector code, are unpacked unchanged. The buckets pack their offsets another way, which is only tested.

## What's only tested
Everything else is tested and not proved, including the vector loops that use that arithmetic, and the shortcut that gives a whole block the same weekday and hour.
- Offsets, flags, policies and business hours match a plain version (tests/plain.tests), for sorted and shuffled input on generated tables.
- Converting to local time and back restores every timestamp, including the earliest and the latest Moment.
- Every region in `tzdata` is accepted from 1800 to 2039, and matches the `zone` library around each of its changes.
- test/millions.stet compares lists of three million with the ordinary loop, whole and in batches.

These are checked at run time, and panic if they're broken: an offset is within 26 hours, a `LocalTime(micros)` is within about 18,000 years of 1970, `restore` gets as many markers as times, and some facts about the package's own tables and blocks, such as that the tables are in order. For a number from outside, use `OffsetSeconds.of(n)` or `LocalTime.of(n)`, which return none if it's out of range.
