// How totals cut a range into rows.

import localtime {
  BusinessHours, Change, LocalTime, Occurrence, Opening, RangeError, Row, Totals, Unit, Weekday,
  Zone, monday_to_friday,
}
import time
import ./samples { new_york_2026, nine_to_five, one_change, utc, wall }

fn rows_between(zone: Zone, unit: Unit, start: Moment, end: Moment) -> List<Row> {
  Totals.new(zone, nine_to_five(), unit, start, end).rows()
}

// Returns each row's local start, its marker and its length.
fn outline(
  zone: Zone,
  unit: Unit,
  start: Str,
  end: Str,
) -> List<(LocalTime, Occurrence, Duration)> {
  rows = rows_between(zone, unit, utc(start), utc(end))
  expect rows.map(row => row.start) + [utc(end)] == [utc(start)] + rows.map(row => row.end)
  rows.map(row => (row.local_start, row.occurrence, row.end - row.start))
}

fn open_times(
  zone: Zone,
  business: BusinessHours,
  unit: Unit,
  start: Str,
  end: Str,
) -> List<Duration> {
  Totals.new(zone, business, unit, utc(start), utc(end)).rows().map(row => row.open_time)
}

test "a repeated hour gets two rows, and makes its day longer" {
  expect outline(new_york_2026(), :hour, "2026-11-01T04:00", "2026-11-01T08:00") == [
    (wall("2026-11-01T00:00"), :once, 1h),
    (wall("2026-11-01T01:00"), :first, 1h),
    (wall("2026-11-01T01:00"), :second, 1h),
    (wall("2026-11-01T02:00"), :once, 1h),
  ]

  expect outline(new_york_2026(), :day, "2026-10-31T04:00", "2026-11-02T05:00")
    == [(wall("2026-10-31T00:00"), :once, 24h), (wall("2026-11-01T00:00"), :once, 25h)]
}

test "a skipped hour has no row, and a change that keeps the offset ends none" {
  idle = Change { at: utc("2026-03-08T06:10"), offset_seconds: -5 * 3600 }
  zone = each(new_york_2026(), new_york_2026(more_changes: [idle]))
  expect outline(zone, :hour, "2026-03-08T05:20", "2026-03-08T07:45") == [
    (wall("2026-03-08T00:20"), :once, 40m),
    (wall("2026-03-08T01:00"), :once, 60m),
    (wall("2026-03-08T03:00"), :once, 45m),
  ]
}

test "a week starts on Monday" {
  expect outline(new_york_2026(), :week, "2026-03-04T17:00", "2026-03-16T04:00")
    == [(wall("2026-03-04T12:00"), :once, 107h), (wall("2026-03-09T00:00"), :once, 168h)]
}

test "a day whose midnight is skipped starts late, and a skipped day has no row" {
  sao_paulo = one_change(-3h, -2h, "2018-11-04T03:00")
  expect outline(sao_paulo, :day, "2018-11-03T03:00", "2018-11-05T02:00")
    == [(wall("2018-11-03T00:00"), :once, 24h), (wall("2018-11-04T01:00"), :once, 23h)]

  samoa = one_change(-10h, 14h, "2011-12-30T10:00")
  expect outline(samoa, :day, "2011-12-29T10:00", "2011-12-31T10:00")
    == [(wall("2011-12-29T00:00"), :once, 24h), (wall("2011-12-31T00:00"), :once, 24h)]
}

test "a day that the clocks go back into gets another row" {
  st_johns = one_change(-150m, -210m, "2010-11-07T02:31")
  expect outline(st_johns, :day, "2010-11-06T02:30", "2010-11-08T03:30") == [
    (wall("2010-11-06T00:00"), :once, 24h),
    (wall("2010-11-07T00:00"), :first, 1m),
    (wall("2010-11-06T23:01"), :second, 59m),
    (wall("2010-11-07T00:00"), :second, 24h),
  ]
}

test "a day has one row if the clocks go back just as it would end" {
  sao_paulo = one_change(-2h, -3h, "2018-02-18T02:00")
  expect outline(sao_paulo, :day, "2018-02-17T02:00", "2018-02-19T03:00")
    == [(wall("2018-02-17T00:00"), :once, 25h), (wall("2018-02-18T00:00"), :once, 24h)]
}

test "an hour's row ends when the clocks move, even within that hour" {
  lord_howe = one_change(11h, 630m, "2026-04-04T15:00")
  expect outline(lord_howe, :hour, "2026-04-04T14:00", "2026-04-04T16:30") == [
    (wall("2026-04-05T01:00"), :once, 60m),
    (wall("2026-04-05T01:30"), :second, 30m),
    (wall("2026-04-05T02:00"), :once, 60m),
  ]
}

test "both passes through a repeated time are open time" {
  bar = BusinessHours.new([Opening { days: [:saturday], opens: 22h, closes: 90m }])
  expect open_times(new_york_2026(), bar, :hour, "2026-11-01T04:00", "2026-11-01T08:00")
    == [60m, 30m, 30m, 0m]
  expect open_times(new_york_2026(), bar, :day, "2026-10-31T04:00", "2026-11-02T05:00") == [2h, 2h]
}

test "skipped time isn't open time" {
  night = BusinessHours.new([Opening { days: [:sunday], opens: 90m, closes: 150m }])
  idle = Change { at: utc("2026-03-08T06:10"), offset_seconds: -5 * 3600 }
  zone = each(new_york_2026(), new_york_2026(more_changes: [idle]))
  expect open_times(zone, night, :hour, "2026-03-08T05:20", "2026-03-08T07:45") == [0m, 30m, 0m]

  samoa = one_change(-10h, 14h, "2011-12-30T10:00")
  expect open_times(samoa, nine_to_five(), :day, "2011-12-29T10:00", "2011-12-31T10:00") == [8h, 0h]
}

test "a row is only open for its own part of a period, to the microsecond" {
  (zone, office) = (new_york_2026(), nine_to_five())
  expect open_times(zone, office, :week, "2026-03-04T17:00", "2026-03-16T04:00") == [21h, 40h]

  (opens, closes) = (utc("2026-03-04T14:00"), utc("2026-03-04T22:00"))
  expect rows_between(zone, :day, opens - 5us, opens + 3us)[0].open_time == 3us
  expect rows_between(zone, :day, closes - 5us, closes + 3us)[0].open_time == 5us
}

test "a business that never closes is open for the whole of each row" {
  always = BusinessHours.new([Opening { days: Weekday.all, opens: 0h, closes: 24h }])
  zone = one_change(1h, 0h, "1969-12-31T23:30")
  totals =
    Totals.new(zone, always, each(Unit.all), utc("1969-11-20T00:07"), utc("1970-02-10T00:00"))
  expect totals.rows().all(row => row.open_time == row.end - row.start)
}

test "months are Gregorian from one end of time to the other" {
  reach = (1 << 59) * 1us
  rows = rows_between(Zone.new(0, []), :month, Moment.epoch() - reach, Moment.epoch() + reach)
  expect rows.size > 36_000 * 12

  // The calendar repeats every 400 years, and time.Date only has some of them.
  cycle = (146_097 * 24h).micros()
  for row in rows[1..rows.size - 1] {
    start = Moment.epoch() + row.start.micros().floor_mod(cycle) * 1us
    date = time.date(start)
    expect start == date.with_day(1).start_of_day()
    expect row.end - row.start == time.days_in_month(date.year, date.month) * 24h
  }
}

test "a range is refused if it's empty, and otherwise if any of it is outside the span" {
  (zone, later) = (new_york_2026(), utc("2030-01-01T00:00"))
  expect rows_between(zone, :day, later, later - each(0h, 1h)) fails RangeError.empty_range

  (start, end) = (utc("2026-01-01T05:00"), utc("2027-01-01T05:00"))
  expect rows_between(zone, :day, start, end).size == 365
  expect rows_between(zone, :day, start - 1us, end) fails RangeError.outside_span
  expect rows_between(zone, :day, start, end + 1us) fails RangeError.outside_span
  expect rows_between(zone, :hour, start, start + 2_000_000h) fails RangeError.outside_span
}

test "a range may have a million rows, and no more" {
  set_time_limit(120s)
  (zone, start, end) = (Zone.new(0, []), Moment.epoch(), Moment.epoch() + 1_000_000h)
  expect rows_between(zone, :hour, start, end).size == 1_000_000
  expect rows_between(zone, :hour, start, end + 1us) fails RangeError.too_many_rows
  expect rows_between(zone, :day, start, end + 1us).size == 41_667
}

test "Christmas Day is open like any Friday" {
  (zone, office) = (new_york_2026(), nine_to_five())
  expect open_times(zone, office, :week, "2026-12-21T05:00", "2026-12-28T05:00") == [40h]
}

test "a closing time that's before the opening time is on the next day" {
  nights = BusinessHours.new([Opening { days: monday_to_friday, opens: 9h, closes: 5h }])
  expect open_times(new_york_2026(), nights, :week, "2026-12-21T05:00", "2026-12-28T05:00")
    == [100h]
}

test "an opening may have no days, or close at 00:00" {
  zone = Zone.new(0, [])
  business = BusinessHours.new([
    Opening { days: [], opens: 9h, closes: 17h },
    Opening { days: [:friday], opens: 22h, closes: 0h },
  ])

  moments = [12h, 22h, 24h - 1us, 24h].map(clock => utc("2026-07-03T00:00") + clock)
  expect zone.to_local(moments, business).in_business_hours == [false, true, true, false]
  expect open_times(zone, business, :week, "2026-06-29T00:00", "2026-07-06T00:00") == [2h]
}
