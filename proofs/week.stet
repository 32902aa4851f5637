// Lemmas about the week and its business hours.

part of localtime

// A day's shift is the same set of minutes, whether it's counted by the clock or from its start.
proof fn shifts_cover(opening: Opening, opens: Int, end: Int, minute: Int) {
  require opening.is_valid(), 0 <= minute < minutes_per_week
  require opening.opens.micros() == opens * micros_per_minute
  require end
    == opening.closes.micros() / micros_per_minute
      + if opening.closes < opening.opens { minutes_per_day } else { 0 }
  claim opening.covers(minute / minutes_per_day, minute % minutes_per_day)
    == any day in opening.days { is_in_shift(minute, day, opens, end) }
}

proof fn later_edges_wait(edges: [Edge], passed: Int, minute: Int) {
  require are_in_order(edges), 0 <= passed < edges.size, minute < edges[passed].minute
  claim days_open(edges, minute) == days_open(edges[..passed], minute)

  if passed < edges.size - 1 { later_edges_wait(edges[..edges.size - 1], passed, minute) }
}

// If `other` is between two minutes of the day that `local` is in, its clock says so.
proof fn same_day(local: LocalTime, other: LocalTime, from: Int, until: Int) {
  require 0 <= from, until <= minutes_per_day

  spec midnight = Int(local).floor_div(micros_per_minute) - local.minute_of_day()
  claim if (midnight + from) * micros_per_minute
      <= Int(other)
      < (midnight + until) * micros_per_minute {
    other.day_of_week() == local.day_of_week() and from <= other.minute_of_day() < until
  }
}
