fn local(text: Str) -> LocalTime { LocalTime.parse(text) else panic("a test's time is valid") }

test "a local time is read, taken apart and printed" {
  noon = local("2027-01-07T12:30:15.000250")
  expect noon.micros() == 1_799_325_015_000_250
  expect noon.date() == time.Date.of(2027, 1, 7)
  expect noon.time_of_day() == time.TimeOfDay.of(12, 30, 15)
  expect "{noon}" == "2027-01-07T12:30:15.000250"
}

test "every local time is read back from its text" (any_time: LocalTime) {
  expect LocalTime.parse("{any_time}") == any_time
}

test "a local time is read back on each side of a change in how it's printed" {
  year_0 = local("0000-01-01T00:00:00").micros()
  year_10000 = local("9999-12-31T23:59:59.999999").micros() + 1
  edge = each(1 - max_local_micros, -(1 << 59), year_0, year_10000, 1 << 59, max_local_micros - 1)
  near_edge = LocalTime(edge + each(-1, 0, 1))
  expect LocalTime.parse("{near_edge}") == near_edge
}

test "a text is read as just the date and the time of day that it names, if they exist" (
  year: time.Year,
  has_long_year: Bool,
  has_space: Bool,
  has_fraction: Bool,
) {
  year_text = if has_long_year { "+{year.zero_pad(6)}" } else { year.zero_pad(4) }
  separator = if has_space { " " } else { "T" }
  (fraction, micros) = if has_fraction { (".606060", 606_060) } else { ("", 0) }

  // Each field is tried on both sides of its limit, where it could carry into the next.
  clocks = [
    (0, 0, 0),
    (23, 59, 59),
    (23, 59, 60),
    (23, 59, 61),
    (9, 0, 60),
    (23, 60, 0),
    (24, 0, 0),
  ]
  for month in 0..=13 {
    for day in [0, 1, 28, 29, 30, 31, 32] {
      for (hour, minute, second) in clocks {
        date_text = "{year_text}-{month.zero_pad(2)}-{day.zero_pad(2)}"
        clock_text = "{hour.zero_pad(2)}:{minute.zero_pad(2)}:{second.zero_pad(2)}"
        text = "{date_text}{separator}{clock_text}{fraction}"
        if time.Date.of(year, month, day) is some(date)
            and time.TimeOfDay.of(hour, minute, second) is some(clock) {
          expect local(text).micros() == LocalTime.at(date, clock).micros() + micros
        } else {
          expect LocalTime.parse(text) is none
        }
      }
    }
  }
}

test "a text whose second is 60 isn't a local time" {
  text = each(
    "2026-06-30T23:59:60",
    "2026-06-30T23:59:60.500",
    "2026-03-31T23:59:60",
    "2016-12-31T23:59:60",
    "2016-12-31T18:59:60",
    "9999-12-31T23:59:60",
  )
  expect LocalTime.parse(text) is none
}

test "a day's last microsecond, a space for the T and a long year are read" {
  expect local("2026-06-30T23:59:59.999999").micros() == 1_782_863_999_999_999
  expect local("2026-03-08 02:30:00").micros() == 1_772_937_000_000_000
  expect local("+010000-01-01T00:59:00.000").micros() == 253_402_304_340_000_000
}

test "text that names a moment isn't a local time" {
  expect LocalTime.parse(each("2027-01-07T12:30:15Z", "2027-01-07T12:30:15+01:00", "")) is none
}

test "a duration, or a number beyond the range, isn't a local time" {
  expect LocalTime.parse(each("5us", "us", "{1 << 59}us", "{max_local_micros + 1}us")) is none
}

test "a date and a time of day come back as they went in" (date: time.Date, clock: time.TimeOfDay) {
  both = LocalTime.at(date, clock)
  expect both.date() == date and both.time_of_day() == clock
  (day, minute) = split_week(both.minute_of_week())
  expect Int(weekday_at(day)) + 1 == date.weekday() and hour_at(minute) == clock.hour
}

test "the last microsecond of 1969 is late on a Wednesday" {
  last = LocalTime(-1)
  expect last.date() == time.Date.of(1969, 12, 31)
  expect "{last.time_of_day()}" == "23:59:59.999"
  (day, minute) = split_week(last.minute_of_week())
  expect weekday_at(day) == :wednesday and hour_at(minute) == 23
}

test "a week turns over at the start of Monday, however far from 1970" {
  monday = 4 * micros_per_day + each(-953_000, -1, 0, 2_974, 953_000) * micros_per_week
  expect LocalTime(monday - 1).minute_of_week() == minutes_per_week - 1
  expect LocalTime(monday).minute_of_week() == 0
}

test "the latest local time has no date, but can be printed" {
  expect LocalTime(max_local_micros).date() is none
  expect "{LocalTime(max_local_micros)}" == "576460845903423488us"
}
