// Finds the weekday, hour and business-hours status of a block of local times.

part of localtime

// Says that a weekday, an hour and a business-hours status are those of the local clock.
pub spec fn is_placed(
  local: LocalTime,
  business: BusinessHours,
  weekday: Weekday,
  hour: u8,
  is_open: Bool,
) -> Bool {
  opaque

  Int(weekday) == local.day_of_week()
    and hour == local.minute_of_day() / 60
    and is_open == business.is_open_at(local)
}

inline fn describe_times(
  times: [LocalTime],
  business: BusinessHours,
  edit weekdays: [Weekday],
  edit hours: [u8],
  edit is_open: [Bool],
) {
  require times.size == block_size
  require weekdays.size == block_size, hours.size == block_size, is_open.size == block_size
  claim every i in 0..block_size {
    is_placed(times[i], business, weekdays[i], hours[i], is_open[i])
  }

  var in_week: [MinuteOfWeek; block_size] = [0; block_size]
  var days: [DayOfWeek; block_size] = [0; block_size]
  var minutes: [MinuteOfDay; block_size] = [0; block_size]
  for i in 0..block_size { in_week[i] = times[i].minute_of_week() }
  for i in 0..block_size { (days[i], minutes[i]) = split_week(in_week[i]) }
  for i in 0..block_size { weekdays[i] = weekday_at(days[i]) }
  for i in 0..block_size { hours[i] = hour_at(minutes[i]) }
  business.mark_open(days, minutes, edit is_open)
}

// A run of local times that share their weekday, hour and business-hours status. It may be empty.
data Slot {
  start: Int = 0,
  length: u64 = 0,
  weekday: Weekday = :monday,
  hour: u8 = 0,
  is_open: Bool = false,
}

spec fn Slot.is_right(self, business: BusinessHours) -> Bool {
  opaque

  every local: LocalTime {
    if @has(local) { is_placed(local, business, @weekday, @hour, @is_open) }
  }
}

inline fn Slot.around(local: LocalTime, business: BusinessHours) -> Slot {
  claim result.is_right(business) and result.has(local)

  (day, minute) = split_week(local.minute_of_week())
  hour = hour_at(minute)

  // It ends where the hour does, or at a nearer edge of the business hours.
  var from = Int(hour) * 60, until = from + 60, days = u8(0)
  for done, edge in business.edges {
    invariant Int(hour) * 60 <= from <= minute and until == Int(hour) * 60 + 60
    invariant every other in from..until { days_open(business.edges[..done], other) == days }

    if edge.minute > minute {
      until = min(until, edge.minute)
      prove every other in from..until { days_open(business.edges, other) == days } by {
        later_edges_wait(business.edges, done, other)
      }

      break
    }

    (from, days) = (max(from, edge.minute), edge.days)
  }

  prove every other in from..until { days_open(business.edges, other) == days }
  slot = Slot {
    start: (local.micros().floor_div(micros_per_minute) - minute + from) * micros_per_minute,
    length: u64((until - from) * micros_per_minute),
    weekday: weekday_at(day),
    hour,
    is_open: (days >> day) & 1 == 1,
  }

  prove every other: LocalTime {
    if slot.has(other) {
      other.day_of_week() == day and from <= other.minute_of_day() < until
    }
  } by {
    same_day(local, other, from, until)
  }

  slot
}

// A time before the slot wraps to a large number, so one comparison tests both ends.
inline fn Slot.since_start(self, local: LocalTime) -> u64 { u64.wrap(local.micros() -% @start) }

inline fn Slot.has(self, local: LocalTime) -> Bool { @since_start(local) < @length }

inline fn Slot.covers(self, times: [LocalTime]) -> Bool {
  require times.size == block_size
  claim if result {
    every time in times { @has(time) }
  }

  var furthest = [u64(0); 16]
  for row in 0..4 {
    invariant every i in 0..row * 16 { @since_start(times[i]) <= furthest[i % 16] }

    for k in 0..16 {
      furthest[k] = max(furthest[k], @since_start(times[row * 16 + k]))
    }
  }

  masks.bitmask_x16(k => furthest[k] >= @length) == 0
}

inline fn Slot.fill(self, edit weekdays: [Weekday], edit hours: [u8], edit is_open: [Bool]) {
  require weekdays.size == block_size, hours.size == block_size, is_open.size == block_size

  for i in 0..block_size { weekdays[i] = @weekday }
  for i in 0..block_size { hours[i] = @hour }
  for i in 0..block_size { is_open[i] = @is_open }
}
