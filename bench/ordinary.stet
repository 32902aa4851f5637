// The ordinary way to convert: one timestamp at a time, by binary search. The package is timed and
// checked against it, so it uses only the package's types.

import localtime { LocalTime, LocalTimes, Occurrence, Opening, UniversalTimes, Weekday }
import ./loads { Region }

const second = 1_000_000
const minute = 60 * second
const day = 24 * 60 * minute

// `is_open` has the business's status by weekday, and then by minute of the day.
pub type Converter { region: Region, is_open: List<List<Bool>> }

// It doesn't handle night shifts.
pub fn Converter.new(take region: Region, openings: [Opening]) -> Converter {
  require openings.all(opening => opening.opens < opening.closes)

  is_open = Weekday.all.map(weekday => {
    today = openings.filter(opening => opening.days.has(weekday))
    List.filled_by(24 * 60, i => today.any(opening => opening.opens <= i * 1m < opening.closes))
  })

  Converter { region, is_open }
}

// Returns the offset, in microseconds, once this many changes have passed.
fn Converter.offset(self, passed: Int) -> Int {
  second
    * if passed == 0 {
      @region.first_offset_seconds
    } else {
      @region.changes[passed - 1].offset_seconds
    }
}

pub fn Converter.to_local(self, moments: [Moment]) -> LocalTimes {
  var all = LocalTimes {}
  for moment in moments {
    passed = @region.changes.partition_point(change => change.at <= moment)
    local = moment.micros() + @offset(passed)
    weekday = (local.floor_div(day) + 3).floor_mod(7)
    minute_of_day = local.floor_mod(day) / minute
    all.times.push(LocalTime(local))
    all.occurrences.push(@occurrence(local, passed))
    all.weekdays.push(Weekday.all[weekday])
    all.hours.push(u8(minute_of_day / 60))
    all.in_business_hours.push(@is_open[weekday][minute_of_day])
  }

  all
}

fn Converter.occurrence(self, local: Int, passed: Int) -> Occurrence {
  if @region.changes.get(passed) is some(next) and local >= next.at.micros() + @offset(passed + 1) {
    return :first
  }

  if @region.changes.get(passed - 1) is some(last)
      and local < last.at.micros() + @offset(passed - 1) {
    return :second
  }

  :once
}

// Takes each repeated or skipped time as the later of its moments.
pub fn Converter.to_universal(self, times: [LocalTime]) -> UniversalTimes {
  var all = UniversalTimes {}
  for local in times {
    passed = @region.changes.partition_point(change => {
      change.at.micros() + change.offset_seconds * second <= local.micros()
    })

    micros = local.micros() - @offset(passed)
    all.moments.push(Moment.checked_from_micros(micros) else panic("the load is in range"))
    is_skipped = @region.changes.get(passed) is some(next) and micros >= next.at.micros()
    is_repeated = @occurrence(local.micros(), passed) is :second
    all.statuses.push(
      if is_skipped { :skipped } else if is_repeated { :repeated } else { :ordinary }
    )
  }

  all
}
