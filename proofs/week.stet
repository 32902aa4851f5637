// Lemmas about the week and its business hours.

part of localtime

proof fn later_edges_wait(edges: [Edge], passed: Int, minute: Int) {
  require are_in_order(edges), 0 <= passed < edges.size, minute < edges[passed].minute
  claim days_open(edges, minute) == days_open(edges[..passed], minute)

  if passed < edges.size - 1 { later_edges_wait(edges[..edges.size - 1], passed, minute) }
}

// If `other` is between two minutes of the day that `local` is in, its clock says so.
proof fn same_day(local: LocalTime, other: LocalTime, from: Int, until: Int) {
  require 0 <= from, until <= minutes_per_day

  spec midnight = Int(local).floor_div(micros_per_minute) - local.minute_of_day()
  claim if (midnight + from) * micros_per_minute
      <= Int(other)
      < (midnight + until) * micros_per_minute {
    other.day_of_week() == local.day_of_week() and from <= other.minute_of_day() < until
  }
}
