// Lemmas about how long a business is open.

part of localtime

spec fn minutes_since_monday(local: Int) -> Int {
  local.floor_div(micros_per_minute) + 3 * minutes_per_day
}

spec fn minute_in_week(local: Int) -> Int {
  minutes_since_monday(local).floor_mod(minutes_per_week)
}

// The formula in `open_clock`, with exact arithmetic.
spec fn OpenWeek.reading(self, local: Int) -> Int {
  opaque

  rest = if @business.has_minute(minute_in_week(local)) {
    local.floor_mod(micros_per_minute)
  } else {
    0
  }

  @open_minutes(minutes_since_monday(local)) * micros_per_minute + rest
}

spec fn OpenWeek.open_minutes(self, since_monday: Int) -> Int {
  opaque

  since_monday.floor_div(minutes_per_week) * @minutes_before[minutes_per_week]
    + @minutes_before[since_monday.floor_mod(minutes_per_week)]
}

proof fn status_is_weekly(week: OpenWeek, local: LocalTime) {
  claim week.business.is_open_at(local) == week.business.has_minute(minute_in_week(Int(local)))
}

proof fn open_minutes_tick(week: OpenWeek, minute: Int) {
  claim week.open_minutes(minute + 1)
    == week.open_minutes(minute) + Int(week.business.has_minute(minute.floor_mod(minutes_per_week)))
}

proof fn open_clock_ticks(week: OpenWeek, local: LocalTime) {
  claim week.reading(Int(local) + 1)
    == week.reading(Int(local)) + Int(week.business.is_open_at(local))

  open_minutes_tick(week, minutes_since_monday(Int(local)))
}

// While the offset stays the same, the open clock keeps the business's real time.
proof fn open_clock_measures(
  zone: Zone,
  week: OpenWeek,
  start: Moment,
  from: Moment,
  until: Moment,
) {
  require start <= from <= until
  require every moment in from.micros()..until.micros() {
    zone.offset_at(moment) == zone.offset_at(from.micros())
  }

  decreases until.micros() - from.micros()

  spec local = zone.clock_at(from.micros())
  claim zone.open_time(week.business, start, until) - zone.open_time(week.business, start, from)
    == week.reading(local + until.micros() - from.micros()) - week.reading(local)

  if from < until {
    open_clock_measures(zone, week, start, from, until - 1us)
    open_clock_ticks(week, zone.time_at(until - 1us))
  }
}
