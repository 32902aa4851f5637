test "a batch is refused if the number of events wouldn't fit" {
  start = Moment.epoch()
  var totals = Totals.new(Zone.new(0, []), BusinessHours.new([]), :day, start, start + 1h)

  // Adding this many would take centuries.
  totals.event_count = Int.max_value() - 1
  expect totals.add([start, start]) fails :too_many_events
  totals.add([start])
  expect totals.rows()[0].count == 1
}

test "totals keep the earliest event after the range, wherever it is in a batch" {
  set_time_limit(120s)
  (start, end) = (Moment.epoch(), Moment.epoch() + 1h)
  var totals = Totals.new(Zone.new(0, []), BusinessHours.new([]), :day, start, end)
  totals.add([start - 1us, end - 1us])
  expect totals.earliest_after == no_late_event

  // The cores share the longer list, and each has a few events past its last whole block.
  size = each(130, max_short_size + 9)
  var moments = List.filled(size, each(end - 1us, end + 6us))
  moments[each(0, 64, size / 2, size - 1)] = end + 5us
  totals.add(moments)
  totals.add([end + 7us])
  expect totals.earliest_after == end + 5us

  totals.add([end])
  expect totals.earliest_after == end
}
