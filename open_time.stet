// Measures how long a business is open.

part of localtime

// The business-hours status that converting a moment gives.
pub spec fn Zone.is_open_at(self, business: BusinessHours, moment: Moment) -> Bool {
  opaque

  business.is_open_at(@time_at(moment))
}

// Counts the microseconds from `start` until just before `end` at which the business is open.
pub spec fn Zone.open_time(self, business: BusinessHours, start: Moment, end: Moment) -> Int {
  decreases end.micros() - start.micros()
  claim 0 <= result <= max(end.micros() - start.micros(), 0)

  if end <= start { return 0 }
  @open_time(business, start, end - 1us) + Int(@is_open_at(business, end - 1us))
}

// Business hours, laid out by the minute of the week. `minutes_before[n]` counts the open minutes
// among the first n. `next_change[n]` is the first minute after n with the other status, or else
// the week's end.
type OpenWeek {
  minutes_before: List<u16>,
  next_change: List<u16>,
  business: ProofOnly<BusinessHours>,
} where minutes_before.size == minutes_per_week + 1, next_change.size == minutes_per_week
  claim @business.are_counted(@minutes_before) and @business.are_steady(@next_change)

spec fn BusinessHours.has_minute(self, minute_of_week: Int) -> Bool {
  opaque

  0 <= minute_of_week < minutes_per_week
    and has_bit(
      days_open(@edges, minute_of_week % minutes_per_day),
      minute_of_week / minutes_per_day,
    )
}

spec fn BusinessHours.are_counted(self, minutes_before: [u16]) -> Bool {
  minutes_before.first() == 0 and every n in 0..minutes_before.size - 1 {
    minutes_before[n + 1] == minutes_before[n] + Int(@has_minute(n))
  }
}

spec fn BusinessHours.are_steady(self, next_change: [u16]) -> Bool {
  every n, change in next_change {
    n < change <= minutes_per_week
      and every other in n..change { @has_minute(other) == @has_minute(n) }
  }
}

fn OpenWeek.new(business: BusinessHours) -> OpenWeek {
  claim identical(result.business, business)

  var minutes_before: List<u16> = [0], next_change = List<u16>(), was_open = false
  for minute in 0..minutes_per_week {
    invariant every other in next_change.size..minute { business.has_minute(other) == was_open }

    is_open = business.is_open_in(u16(minute))
    minutes_before.push(minutes_before[minute] + u16(is_open))
    if is_open != was_open { next_change.grow_to(minute, u16(minute)) }
    was_open = is_open
  }

  next_change.grow_to(minutes_per_week, minutes_per_week)
  OpenWeek { minutes_before, next_change, business: proof_only(business) }
}

fn BusinessHours.is_open_in(self, minute_of_week: MinuteOfWeek) -> Bool {
  claim result == @has_minute(minute_of_week)

  (day, minute) = split_week(minute_of_week)
  passed = @edges.partition_point(edge => edge.minute <= minute)
  prove if passed < @edges.size {
    days_open(@edges, minute) == days_open(@edges[..passed], minute)
  }

  passed > 0 and (@edges[passed - 1].days >> day) & 1 == 1
}

// Reads a clock that only runs while the business is open, at a local time. Both are in
// microseconds, and only the difference between two readings means anything.
fn OpenWeek.open_clock(self, local: Int) -> Int {
  proved require local.abs() <= max_local_micros
  claim result == @reading(local)

  // 1970 began on a Thursday.
  since_monday = local.floor_div(micros_per_minute) + 3 * minutes_per_day
  (weeks, minute) =
    (since_monday.floor_div(minutes_per_week), since_monday.floor_mod(minutes_per_week))
  whole_minutes = weeks * @minutes_before[minutes_per_week] + @minutes_before[minute]
  rest = if @is_open_in(u16(minute)) { local.floor_mod(micros_per_minute) } else { 0 }
  whole_minutes * micros_per_minute + rest
}

// Says whether the business is open at a local time, and for at least how many microseconds it
// stays so.
fn OpenWeek.status_from(self, local: LocalTime) -> (Bool, Int) {
  claim 0 < result.1 <= micros_per_week
  claim every other: LocalTime {
    if Int(local) <= Int(other) < Int(local) + result.1 { @business.is_open_at(other) == result.0 }
  } by {
    status_is_weekly(self, other)
  }

  minute = local.minute_of_week()
  minutes_left = Int(@next_change[Int(minute)]) - minute
  lasts = minutes_left * micros_per_minute - local.micros().floor_mod(micros_per_minute)
  (@is_open_in(minute), lasts)
}

inline fn OpenWeek.is_open_in(self, minute: MinuteOfWeek) -> Bool {
  claim result == @business.has_minute(minute)

  @minutes_before[Int(minute) + 1] > @minutes_before[Int(minute)]
}
