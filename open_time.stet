// Measures how long a business is open.

part of localtime

// Business hours, laid out by the minute of the week. `minutes_before[n]` counts the open minutes
// among the first n. `next_change[n]` is the first minute after n with the other status, or else
// the week's end.
type OpenWeek { minutes_before: List<u16>, next_change: List<u16> }
  where minutes_before.size == minutes_per_week + 1, next_change.size == minutes_per_week

fn OpenWeek.new(business: BusinessHours) -> OpenWeek {
  var minutes_before: List<u16> = [0], next_change = List<u16>(), was_open = false
  for minute in 0..minutes_per_week {
    is_open = business.is_open_in(u16(minute))
    minutes_before.push(minutes_before[minute] + u16(is_open))
    if is_open != was_open { next_change.grow_to(minute, u16(minute)) }
    was_open = is_open
  }

  next_change.grow_to(minutes_per_week, minutes_per_week)
  OpenWeek { minutes_before, next_change }
}

fn BusinessHours.is_open_in(self, minute_of_week: MinuteOfWeek) -> Bool {
  (day, minute) = split_week(minute_of_week)
  passed = @edges.partition_point(edge => edge.minute <= minute)
  passed > 0 and (@edges[passed - 1].days >> day) & 1 == 1
}

// Reads a clock that only runs while the business is open, at a local time. Both are in
// microseconds, and only the difference between two readings means anything.
fn OpenWeek.open_clock(self, local: Int) -> Int {
  // 1970 began on a Thursday.
  since_monday = local.floor_div(micros_per_minute) + 3 * minutes_per_day
  (weeks, minute) =
    (since_monday.floor_div(minutes_per_week), since_monday.floor_mod(minutes_per_week))
  whole_minutes = weeks * @minutes_before[minutes_per_week] + @minutes_before[minute]
  rest = if @is_open_in(u16(minute)) { local.floor_mod(micros_per_minute) } else { 0 }
  whole_minutes * micros_per_minute + rest
}

// Says whether the business is open at a local time, and for at least how many microseconds it
// stays so.
fn OpenWeek.status_from(self, local: LocalTime) -> (Bool, Int) {
  minute = local.minute_of_week()
  minutes_left = Int(@next_change[Int(minute)]) - minute
  (
    @is_open_in(minute),
    minutes_left * micros_per_minute - local.micros().floor_mod(micros_per_minute),
  )
}

inline fn OpenWeek.is_open_in(self, minute: MinuteOfWeek) -> Bool {
  @minutes_before[Int(minute) + 1] > @minutes_before[Int(minute)]
}
