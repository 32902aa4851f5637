// A realistic load, and an ordinary way to convert it: one timestamp at a time, by binary search.

import localtime {
  BusinessHours, Change, LocalTime, LocalTimes, Occurrence, Opening, Span, Status, UniversalTimes,
  Weekday, monday_to_friday,
}
import random { Rng }
import time
import tzdata

const second = 1_000_000
const hour = 3600 * second
const day = 24 * hour

pub data Region { first_offset_seconds: Int, changes: List<Change> }

fn start_of(year: time.Year) -> Moment { time.Date { year, month: 1, day: 1 }.start_of_day() }

// Returns New York's changes from 1900 to 2040.
pub fn new_york() -> Region {
  source = tzdata.load("America/New_York") else panic("the zone is built in")
  var changes = List<Change>(), after = start_of(1900)
  while source.next_change(after) is some(at) and at < start_of(2040) {
    changes.push(Change { at, offset_seconds: source.offset_at(at).seconds })
    after = at
  }

  Region { first_offset_seconds: source.offset_at(start_of(1900)).seconds, changes }
}

// Returns the span that those changes cover.
pub fn span() -> Span { Span { start: start_of(1900), end: start_of(2040) } }

// It has a lunch break and a short Saturday.
pub fn shop() -> BusinessHours {
  BusinessHours.new([
    Opening { days: monday_to_friday, opens: 9h, closes: 12h + 30m },
    Opening { days: monday_to_friday, opens: 13h + 30m, closes: 17h + 30m },
    Opening { days: [:saturday], opens: 9h, closes: 13h },
  ])
}

// Returns moments that are spread evenly over the years before 2027.
pub fn sorted_moments(count: Size, years: Int) -> List<Moment> {
  start = start_of(2027 - years)
  gap = (start_of(2027) - start) / count
  List.filled_by(count, i => start + gap * i)
}

// Leaves a log nearly sorted, as it is when several machines write to it. Each event is up to a few
// seconds late, and one in a thousand is up to a day late.
pub fn delay_some(edit log: [Moment], edit rng: Rng) {
  for edit moment in log {
    longest = if rng.below(1000) == 0 { day } else { 20 * second }
    moment -= rng.below(longest) * 1us
  }
}

// Returns the offset, in microseconds, once this many changes have passed.
fn Region.offset(self, passed: Int) -> Int {
  second * if passed == 0 { @first_offset_seconds } else { @changes[passed - 1].offset_seconds }
}

// The business hours are from 9:00 to 17:00, Monday to Friday.
pub fn Region.to_local(self, moments: [Moment]) -> LocalTimes {
  var all = LocalTimes {
    times: [],
    occurrences: [],
    weekdays: [],
    hours: [],
    in_business_hours: [],
  }

  for moment in moments {
    passed = @changes.partition_point(change => change.at <= moment)
    local = moment.micros() + @offset(passed)
    weekday = (local.floor_div(day) + 3).floor_mod(7)
    hour_of_day = local.floor_mod(day) / hour
    all.times.push(LocalTime(local))
    all.occurrences.push(@occurrence(local, passed))
    all.weekdays.push(Weekday.all[weekday])
    all.hours.push(u8(hour_of_day))
    all.in_business_hours.push(weekday < 5 and 9 <= hour_of_day < 17)
  }

  all
}

fn Region.occurrence(self, local: Int, passed: Int) -> Occurrence {
  if @changes.get(passed) is some(next) and local >= next.at.micros() + @offset(passed + 1) {
    return :first
  }

  if @changes.get(passed - 1) is some(last) and local < last.at.micros() + @offset(passed - 1) {
    return :second
  }

  :once
}

// Takes each repeated or skipped time as the later of its moments.
pub fn Region.to_universal(self, times: [LocalTime]) -> UniversalTimes {
  var all = UniversalTimes { moments: [], statuses: [] }
  for local in times {
    passed = @changes.partition_point(change => {
      change.at.micros() + change.offset_seconds * second <= local.micros()
    })

    micros = local.micros() - @offset(passed)
    all.moments.push(Moment.checked_from_micros(micros) else panic("the load is in range"))
    is_skipped = @changes.get(passed) is some(next) and micros >= next.at.micros()
    is_repeated = @occurrence(local.micros(), passed) is :second
    all.statuses.push(
      if is_skipped { :skipped } else if is_repeated { :repeated } else { :ordinary }
    )
  }

  all
}
