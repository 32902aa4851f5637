// The weekly hours at which a business is open.

part of localtime

pub const monday_to_friday: List<Weekday> = [:monday, :tuesday, :wednesday, :thursday, :friday]

claim every day: Weekday {
  monday_to_friday.has(day) == (day is not :saturday | :sunday)
}

// On each of its days, the business is open from `opens` until just before `closes`. Those are
// times on the local clock in whole minutes, such as `9h` or `17h + 30m`, and `closes` may be
// `24h`. If it's the earlier of the two, as for a night shift, it's on the next day.
pub data Opening { days: List<Weekday>, opens: Duration, closes: Duration }

// Says whether an opening has the business open in a minute of a day. Monday is 0.
pub spec fn Opening.covers(self, day: Int, minute: Int) -> Bool {
  clock = minute * 60_000_000
  (has_opened, has_closed) = (@opens.micros() <= clock, @closes.micros() <= clock)
  is_today = any listed in @days { Int(listed) == day }
  was_yesterday = any listed in @days { (Int(listed) + 1) % 7 == day }
  if @opens < @closes { return is_today and has_opened and not has_closed }
  (is_today and has_opened) or (was_yesterday and not has_closed)
}

pub spec fn Opening.is_valid(self) -> Bool {
  0h <= @opens < 24h
    and 0h <= @closes <= 24h
    and @opens != @closes
    and @opens.micros() % 60_000_000 == 0
    and @closes.micros() % 60_000_000 == 0
}

// Each case holds the index of the opening that's at fault.
pub type HoursError = not_a_clock_time(Int) | closes_as_it_opens(Int)

pub spec fn HoursError.index(self) -> Int {
  match self {
    :not_a_clock_time(index) | :closes_as_it_opens(index) => index
  }
}

pub HoursError is Shown {
  fn text(self) -> Text {
    match self {
      :not_a_clock_time(index) =>
        "opening {index} needs whole minutes, from 00:00 to 23:59, or 24:00 to close"
      :closes_as_it_opens(index) =>
        "opening {index} closes as it opens; for a whole day, write 0h and 24h"
    }
  }
}

// From this minute of the day until the next edge's, the business is open on these days. Monday is
// the lowest bit.
data Edge { minute: u16, days: u8 }

// Before the first edge, it's closed every day.
pub type BusinessHours { edges: List<Edge> }
  claim are_in_order(@edges)

pub spec fn BusinessHours.is_open_at(self, local: LocalTime) -> Bool {
  has_bit(days_open(@edges, local.minute_of_day()), local.day_of_week())
}

spec fn are_in_order(edges: [Edge]) -> Bool {
  every j in 0..edges.size {
    every i in 0..j { edges[i].minute < edges[j].minute }
  }
}

// The days of the last edge that isn't after a minute.
spec fn days_open(edges: [Edge], minute: Int) -> u8 {
  last = edges.last() else return 0
  if last.minute <= minute { last.days } else { days_open(edges[..edges.size - 1], minute) }
}

// The business is open whenever any of the openings says so. They may overlap, and with none it's
// never open.
pub fn BusinessHours.new(openings: [Opening]) -> BusinessHours fails HoursError {
  claim succeeds == every opening in openings { opening.is_valid() }
  claim if fails error {
    error.index() == openings.find_where(opening => not opening.is_valid())
  }

  claim if succeeds {
    every local: LocalTime {
      result.is_open_at(local)
        == any opening in openings { opening.covers(local.day_of_week(), local.minute_of_day()) }
    }
  }

  var is_open = [false; minutes_per_week]
  for index, opening in openings {
    invariant every minute in 0..minutes_per_week {
      is_open[minute] == any i in 0..index {
        openings[i].covers(minute / minutes_per_day, minute % minutes_per_day)
      }
    }

    opens = minute_of_day(opening.opens) else fail :not_a_clock_time(index)
    closes = minute_of_day(opening.closes) else fail :not_a_clock_time(index)
    if opens == minutes_per_day { fail :not_a_clock_time(index) }

    // This could mean either no time or a whole day.
    if opens == closes { fail :closes_as_it_opens(index) }

    end = if closes < opens { closes + minutes_per_day } else { closes }
    mark_shifts(edit is_open, opening.days, opens, end)
  }

  business = BusinessHours { edges: edges_of(is_open) }
  prove every local: LocalTime {
    business.is_open_at(local)
      == is_open[local.day_of_week() * minutes_per_day + local.minute_of_day()]
  }

  business
}

// Opens the business on each of `days`, from `opens` until `end` minutes after that day began.
fn mark_shifts(edit is_open: [Bool; minutes_per_week], days: [Weekday], opens: Int, end: Int) {
  proved require 0 <= opens < end <= 2 * minutes_per_day
  claim every minute in 0..minutes_per_week {
    is_open[minute]
      == ((old is_open)[minute] or any day in days { is_in_shift(minute, day, opens, end) })
  }

  for day in days {
    spec before = is_open
    for minute in opens..end {
      invariant every other in 0..minutes_per_week {
        is_open[other] == (before[other] or is_in_shift(other, day, opens, minute))
      }

      is_open[(Int(day) * minutes_per_day + minute) % minutes_per_week] = true
    }
  }
}

spec fn is_in_shift(minute_of_week: Int, day: Weekday, opens: Int, end: Int) -> Bool {
  opens <= (minute_of_week - Int(day) * minutes_per_day).floor_mod(minutes_per_week) < end
}

fn minute_of_day(since_midnight: Duration) -> Int? {
  micros = since_midnight.micros()
  is_valid = 0 <= micros <= micros_per_day and micros % micros_per_minute == 0
  if is_valid { micros / micros_per_minute } else { none }
}

// Each edge costs every timestamp a comparison, so days that open or close together share one.
fn edges_of(is_open: [Bool; minutes_per_week]) -> List<Edge> {
  claim are_in_order(result)
  claim every minute in 0..minutes_per_day { has_days(days_open(result, minute), is_open, minute) }

  var edges = List<Edge>(), before = u8(0)
  for minute in 0..minutes_per_day {
    invariant are_in_order(edges) and every edge in edges { edge.minute < minute }
    invariant before == days_open(edges, minute) and edges.size <= minute

    var days = u8(0)
    for day in 0..7 { days |= u8(is_open[day * minutes_per_day + minute]) << day }
    prove has_days(days, is_open, minute)
    if days != before { edges.push(Edge { minute: u16(minute), days }) }
    before = days
  }

  edges
}

spec fn has_days(days: u8, is_open: [Bool; minutes_per_week], minute: Int) -> Bool {
  require 0 <= minute < minutes_per_day

  every day in 0..7 {
    has_bit(days, day) == is_open[day * minutes_per_day + minute]
  }
}

// Says of each of a block's days and minutes whether the business is open then.
inline fn BusinessHours.mark_open(
  self,
  days: [DayOfWeek; block_size],
  minutes: [MinuteOfDay; block_size],
  edit is_open: [Bool],
) {
  require is_open.size == block_size
  claim every i in 0..block_size {
    is_open[i] == has_bit(days_open(@edges, minutes[i]), days[i])
  }

  var open_days = [u8(0); block_size]
  for done, edge in @edges {
    invariant every i in 0..block_size { open_days[i] == days_open(@edges[..done], minutes[i]) }

    for i in 0..block_size {
      open_days[i] = if minutes[i] >= edge.minute { edge.days } else { open_days[i] }
    }
  }

  // Vectors can look bytes up, but can't shift each by its own count.
  bit_of: [u8; 8] = [1, 2, 4, 8, 16, 32, 64, 128]
  for i in 0..block_size { is_open[i] = open_days[i] & bit_of[Int(days[i])] != 0 }
}
