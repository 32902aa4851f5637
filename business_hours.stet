// The weekly hours at which a business is open.

part of localtime

pub const monday_to_friday: List<Weekday> = [:monday, :tuesday, :wednesday, :thursday, :friday]

// On each of its days, the business is open from `opens` until just before `closes`. Those are
// times on the local clock in whole minutes, such as `9h` or `17h + 30m`, and `closes` may be
// `24h`. If it's the earlier of the two, as for a night shift, it's on the next day.
pub data Opening { days: List<Weekday>, opens: Duration, closes: Duration }

// Each case holds the index of the opening that's at fault.
pub type HoursError = not_a_clock_time(Int) | closes_as_it_opens(Int)

pub HoursError is Shown {
  fn text(self) -> Text {
    match self {
      :not_a_clock_time(index) =>
        "opening {index} needs whole minutes, from 00:00 to 23:59, or 24:00 to close"
      :closes_as_it_opens(index) =>
        "opening {index} closes as it opens; for a whole day, write 0h and 24h"
    }
  }
}

// From this minute of the day until the next edge's, the business is open on these days. Monday is
// the lowest bit.
data Edge { minute: u16, days: u8 }

// Before the first edge, it's closed every day.
pub type BusinessHours { edges: List<Edge> }

// The business is open whenever any of the openings says so. They may overlap, and with none it's
// never open.
pub fn BusinessHours.new(openings: [Opening]) -> BusinessHours fails HoursError {
  var is_open = [false; minutes_per_week]
  for index, opening in openings {
    opens = minute_of_day(opening.opens) else fail :not_a_clock_time(index)
    closes = minute_of_day(opening.closes) else fail :not_a_clock_time(index)
    if opens == minutes_per_day { fail :not_a_clock_time(index) }

    // This could mean either no time or a whole day.
    if opens == closes { fail :closes_as_it_opens(index) }

    end = if closes < opens { closes + minutes_per_day } else { closes }
    for day in opening.days {
      for minute in opens..end {
        is_open[(Int(day) * minutes_per_day + minute) % minutes_per_week] = true
      }
    }
  }

  BusinessHours { edges: edges_of(is_open) }
}

fn minute_of_day(since_midnight: Duration) -> Int? {
  micros = since_midnight.micros()
  is_valid = 0 <= micros <= micros_per_day and micros % micros_per_minute == 0
  if is_valid { micros / micros_per_minute } else { none }
}

// Each edge costs every timestamp a comparison, so days that open or close together share one.
fn edges_of(is_open: [Bool; minutes_per_week]) -> List<Edge> {
  var edges = List<Edge>(), before = u8(0)
  for minute in 0..minutes_per_day {
    var days = u8(0)
    for day in 0..7 { days |= u8(is_open[day * minutes_per_day + minute]) << day }
    if days != before { edges.push(Edge { minute: u16(minute), days }) }
    before = days
  }

  edges
}

// Says of each of a block's days and minutes whether the business is open then.
inline fn BusinessHours.mark_open(
  self,
  days: [DayOfWeek; block_size],
  minutes: [MinuteOfDay; block_size],
  edit is_open: [Bool],
) {
  require is_open.size == block_size

  var open_days = [u8(0); block_size]
  for edge in @edges {
    for i in 0..block_size {
      open_days[i] = if minutes[i] >= edge.minute { edge.days } else { open_days[i] }
    }
  }

  // Vectors can look bytes up, but can't shift each by its own count.
  bit_of: [u8; 8] = [1, 2, 4, 8, 16, 32, 64, 128]
  for i in 0..block_size { is_open[i] = open_days[i] & bit_of[Int(days[i])] != 0 }
}
