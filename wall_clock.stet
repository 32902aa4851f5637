// Local times, and where they fall in the week.

part of localtime

const micros_per_second = 1_000_000
const micros_per_minute = 60 * micros_per_second
const micros_per_hour = 60 * micros_per_minute
const micros_per_day = minutes_per_day * micros_per_minute
const micros_per_week = 7 * micros_per_day
const minutes_per_day = 24 * 60
const minutes_per_week = 7 * minutes_per_day

// Every Moment has a local time, whatever the offset.
const max_local_micros = (1 << 59) + timeline.max_offset_seconds * micros_per_second

// What a clock on the wall shows, as the microseconds since it showed the start of 1970. It has a
// type of its own so that it can't be mistaken for a Moment.
pub type LocalTime = distinct Int where -max_local_micros <= Int(it) <= max_local_micros

pub type Weekday = monday | tuesday | wednesday | thursday | friday | saturday | sunday

// The whole minutes since the start of Monday.
type MinuteOfWeek = u16 where it < minutes_per_week

// Monday is 0.
type DayOfWeek = u8 where it < 7
type MinuteOfDay = u16 where it < minutes_per_day

// Returns the local time at which a clock shows this date and time of day.
pub fn LocalTime.at(date: time.Date, time_of_day: time.TimeOfDay) -> LocalTime {
  LocalTime(date.at(time_of_day).micros())
}

// Reads a time such as "2027-03-14T02:30:00", which may have a fraction, or anything else that a
// LocalTime prints as. It returns none for one that ends in Z or an offset, since that names a
// Moment, and for one whose second is 60.
pub fn LocalTime.parse(text: Str) -> LocalTime? {
  // `parse_moment` would take 23:59:60 for a leap second, and give the next midnight.
  if text.contains(":60") { return none }
  if time.parse_moment("{text}Z") is some(moment) { return LocalTime(moment.micros()) }

  // Only a time beyond Moment's range prints as microseconds, so a duration such as 5us is refused.
  digits = try text.strip_suffix("us")
  local = try LocalTime.of(try digits.to_int())
  if "{local}" == text { local } else { none }
}

// Returns the microseconds since the clock showed the start of 1970.
pub inline fn LocalTime.micros(self) -> Int { Int(self) }

// Returns the local date, or none if it's outside the years 0 to 9999.
pub fn LocalTime.date(self) -> time.Date? {
  time.Date.from_day_number(try time.DayNumber.of(@micros().floor_div(micros_per_day)))
}

// Returns the local time of day, rounded down to a millisecond.
pub fn LocalTime.time_of_day(self) -> time.TimeOfDay {
  time.TimeOfDay.from_ms_since_midnight(@micros().floor_mod(micros_per_day) / 1000)
}

pub LocalTime is Shown {
  fn text(self) -> Text {
    moment = Moment.checked_from_micros(@micros()) else return "{@micros()}us"
    "{moment}".trim_suffix("Z")
  }
}

// Where a local time falls in the week, for claims. Monday is 0, and 1970 began on a Thursday.
pub spec fn LocalTime.day_of_week(self) -> Int {
  opaque

  claim 0 <= result < 7

  (Int(self).floor_div(86_400_000_000) + 3).floor_mod(7)
}

pub spec fn LocalTime.minute_of_day(self) -> Int {
  opaque

  claim 0 <= result < 24 * 60

  Int(self).floor_mod(86_400_000_000) / 60_000_000
}

// Vectors can't divide 64-bit numbers, so this estimates the number of whole weeks from the top
// bits, and works out what's left in 32 bits.
inline fn LocalTime.minute_of_week(self) -> MinuteOfWeek {
  // 1970 began on a Thursday.
  claim result == (@micros().floor_div(60_000_000) + 3 * 24 * 60).floor_mod(7 * 24 * 60)
  claim result / (24 * 60) == @day_of_week() and result % (24 * 60) == @minute_of_day()

  // The factor is 2^64 / micros_per_week, rounded. The estimate counts weeks from a Thursday, and
  // is only wrong within a few hours of one, so what's left is under a week and a half from Monday.
  weeks = ((@micros() >> 32) * 30_500_569) >> 32

  // In ticks of 256 microseconds, a minute is a whole number and 1.8 weeks fit in 32 bits.
  // Nothing is lost by wrapping, which only spares each lane a guard.
  ticks = u32.wrap((@micros() >> 8) - weeks * (micros_per_week >> 8) + 3 * (micros_per_day >> 8))
  minutes = u16(ticks / (micros_per_minute >> 8))
  if minutes < minutes_per_week { minutes } else { minutes - minutes_per_week }
}

inline fn split_week(minute: MinuteOfWeek) -> (DayOfWeek, MinuteOfDay) {
  claim result.0 == minute / (24 * 60) and result.1 == minute % (24 * 60)

  day = minute / minutes_per_day
  (u8(day), minute - day * minutes_per_day)
}

// This becomes vector comparisons, which an index into Weekday.all wouldn't.
inline fn weekday_at(day: DayOfWeek) -> Weekday {
  claim Int(result) == day

  if day < 4 {
    if day < 2 {
      if day == 0 { :monday } else { :tuesday }
    } else {
      if day == 2 { :wednesday } else { :thursday }
    }
  } else if day < 6 {
    if day == 4 { :friday } else { :saturday }
  } else {
    :sunday
  }
}

inline fn hour_at(minute: MinuteOfDay) -> u8 {
  claim result == minute / 60

  u8(minute / 60)
}
