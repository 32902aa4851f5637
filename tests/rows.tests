// How totals cut a range into rows.

import localtime { Change, LocalTime, Occurrence, RangeError, Row, Totals, Unit, Zone }
import time
import ./samples { new_york_2026, utc, wall }

fn rows_between(zone: Zone, unit: Unit, start: Moment, end: Moment) -> List<Row> {
  Totals.new(zone, unit, start, end).rows()
}

// Returns each row's local start, its marker and its length.
fn outline(
  zone: Zone,
  unit: Unit,
  start: Str,
  end: Str,
) -> List<(LocalTime, Occurrence, Duration)> {
  rows = rows_between(zone, unit, utc(start), utc(end))
  expect rows.map(row => row.start) + [utc(end)] == [utc(start)] + rows.map(row => row.end)
  rows.map(row => (row.local_start, row.occurrence, row.end - row.start))
}

fn one_change(before: Duration, after: Duration, at: Str) -> Zone {
  Zone.new(before.seconds(), [Change { at: utc(at), offset_seconds: after.seconds() }])
}

test "a repeated hour gets two rows, and makes its day longer" {
  expect outline(new_york_2026(), :hour, "2026-11-01T04:00", "2026-11-01T08:00") == [
    (wall("2026-11-01T00:00"), :once, 1h),
    (wall("2026-11-01T01:00"), :first, 1h),
    (wall("2026-11-01T01:00"), :second, 1h),
    (wall("2026-11-01T02:00"), :once, 1h),
  ]

  expect outline(new_york_2026(), :day, "2026-10-31T04:00", "2026-11-02T05:00")
    == [(wall("2026-10-31T00:00"), :once, 24h), (wall("2026-11-01T00:00"), :once, 25h)]
}

test "a skipped hour has no row, and a change that keeps the offset ends none" {
  idle = Change { at: utc("2026-03-08T06:10"), offset_seconds: -5 * 3600 }
  zone = each(new_york_2026(), new_york_2026([idle]))
  expect outline(zone, :hour, "2026-03-08T05:20", "2026-03-08T07:45") == [
    (wall("2026-03-08T00:20"), :once, 40m),
    (wall("2026-03-08T01:00"), :once, 60m),
    (wall("2026-03-08T03:00"), :once, 45m),
  ]
}

test "a week starts on Monday" {
  expect outline(new_york_2026(), :week, "2026-03-04T17:00", "2026-03-16T04:00")
    == [(wall("2026-03-04T12:00"), :once, 107h), (wall("2026-03-09T00:00"), :once, 168h)]
}

test "a day whose midnight is skipped starts late, and a skipped day has no row" {
  sao_paulo = one_change(-3h, -2h, "2018-11-04T03:00")
  expect outline(sao_paulo, :day, "2018-11-03T03:00", "2018-11-05T02:00")
    == [(wall("2018-11-03T00:00"), :once, 24h), (wall("2018-11-04T01:00"), :once, 23h)]

  samoa = one_change(-10h, 14h, "2011-12-30T10:00")
  expect outline(samoa, :day, "2011-12-29T10:00", "2011-12-31T10:00")
    == [(wall("2011-12-29T00:00"), :once, 24h), (wall("2011-12-31T00:00"), :once, 24h)]
}

test "a day that the clocks go back into gets another row" {
  st_johns = one_change(-150m, -210m, "2010-11-07T02:31")
  expect outline(st_johns, :day, "2010-11-06T02:30", "2010-11-08T03:30") == [
    (wall("2010-11-06T00:00"), :once, 24h),
    (wall("2010-11-07T00:00"), :first, 1m),
    (wall("2010-11-06T23:01"), :second, 59m),
    (wall("2010-11-07T00:00"), :second, 24h),
  ]
}

test "a day has one row if the clocks go back just as it would end" {
  sao_paulo = one_change(-2h, -3h, "2018-02-18T02:00")
  expect outline(sao_paulo, :day, "2018-02-17T02:00", "2018-02-19T03:00")
    == [(wall("2018-02-17T00:00"), :once, 25h), (wall("2018-02-18T00:00"), :once, 24h)]
}

test "an hour's row ends when the clocks move, even within that hour" {
  lord_howe = one_change(11h, 630m, "2026-04-04T15:00")
  expect outline(lord_howe, :hour, "2026-04-04T14:00", "2026-04-04T16:30") == [
    (wall("2026-04-05T01:00"), :once, 60m),
    (wall("2026-04-05T01:30"), :second, 30m),
    (wall("2026-04-05T02:00"), :once, 60m),
  ]
}

test "months are Gregorian from one end of time to the other" {
  reach = (1 << 59) * 1us
  rows = rows_between(Zone.new(0, []), :month, Moment.epoch() - reach, Moment.epoch() + reach)
  expect rows.size > 36_000 * 12

  // The calendar repeats every 400 years, and time.Date only has some of them.
  cycle = (146_097 * 24h).micros()
  for row in rows[1..rows.size - 1] {
    start = Moment.epoch() + row.start.micros().floor_mod(cycle) * 1us
    date = time.date(start)
    expect start == date.with_day(1).start_of_day()
    expect row.end - row.start == time.days_in_month(date.year, date.month) * 24h
  }
}

test "a range is refused if it's empty, and otherwise if any of it is outside the span" {
  (zone, later) = (new_york_2026(), utc("2030-01-01T00:00"))
  expect rows_between(zone, :day, later, later - each(0h, 1h)) fails RangeError.empty_range

  (start, end) = (utc("2026-01-01T05:00"), utc("2027-01-01T05:00"))
  expect rows_between(zone, :day, start, end).size == 365
  expect rows_between(zone, :day, start - 1us, end) fails RangeError.outside_span
  expect rows_between(zone, :day, start, end + 1us) fails RangeError.outside_span
  expect rows_between(zone, :hour, start, start + 2_000_000h) fails RangeError.outside_span
}

test "a range may have a million rows, and no more" {
  set_time_limit(120s)
  (zone, start, end) = (Zone.new(0, []), Moment.epoch(), Moment.epoch() + 1_000_000h)
  expect rows_between(zone, :hour, start, end).size == 1_000_000
  expect rows_between(zone, :hour, start, end + 1us) fails RangeError.too_many_rows
  expect rows_between(zone, :day, start, end + 1us).size == 41_667
}
