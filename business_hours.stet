// The weekly hours at which a business is open.

part of localtime

pub const monday_to_friday: List<Weekday> = [:monday, :tuesday, :wednesday, :thursday, :friday]

// On each of its days, the business is open from `opens` until just before `closes`. Those are
// times on the local clock in whole minutes, such as `9h` or `17h + 30m`, and `closes` may be
// `24h`. If it's the earlier of the two, as for a night shift, it's on the next day.
pub data Opening { days: List<Weekday>, opens: Duration, closes: Duration }

// Each case holds the index of the opening that's at fault.
pub type HoursError = not_a_clock_time(Int) | closes_as_it_opens(Int)

pub HoursError is Shown {
  fn text(self) -> Text {
    match self {
      :not_a_clock_time(index) =>
        "opening {index} needs whole minutes, from 00:00 to 23:59, or 24:00 to close"
      :closes_as_it_opens(index) =>
        "opening {index} closes as it opens; for a whole day, write 0h and 24h"
    }
  }
}

// A run of open minutes within the week.
data Span { start: u16, length: u16 }

pub type BusinessHours { spans: List<Span> }

// The business is open whenever any of the openings says so. They may overlap, and with none it's
// never open.
pub fn BusinessHours.new(openings: [Opening]) -> BusinessHours fails HoursError {
  var is_open = [false; minutes_per_week]
  for index, opening in openings {
    opens = minute_of_day(opening.opens) else fail :not_a_clock_time(index)
    closes = minute_of_day(opening.closes) else fail :not_a_clock_time(index)
    if opens == minutes_per_day { fail :not_a_clock_time(index) }

    // This could mean either no time or a whole day.
    if opens == closes { fail :closes_as_it_opens(index) }

    end = if closes < opens { closes + minutes_per_day } else { closes }
    for day in opening.days {
      for minute in opens..end {
        is_open[(Int(day) * minutes_per_day + minute) % minutes_per_week] = true
      }
    }
  }

  BusinessHours { spans: open_spans(is_open) }
}

fn minute_of_day(since_midnight: Duration) -> Int? {
  micros = since_midnight.micros()
  is_valid = 0 <= micros <= micros_per_day and micros % micros_per_minute == 0
  if is_valid { micros / micros_per_minute } else { none }
}

// Each span costs every timestamp a comparison, so openings that touch become one.
fn open_spans(is_open: [Bool; minutes_per_week]) -> List<Span> {
  var spans = List<Span>(), start = 0
  for minute in 0..=minutes_per_week {
    if minute < minutes_per_week and is_open[minute] { continue }
    if start < minute {
      spans.push(Span { start: u16(start), length: u16(minute - start) })
    }

    start = minute + 1
  }

  spans
}

// Says of each minute whether the business is open then.
simd fn BusinessHours.mark_open(self, minutes: [MinuteOfWeek], edit is_open: [Bool]) {
  require is_open.size == minutes.size

  is_open.fill(false)
  for span in @spans {
    for i, minute in minutes {
      // A minute before the span wraps to a large number, so one comparison tests both ends.
      is_open[i] |= u16(minute) -% span.start < span.length
    }
  }
}
