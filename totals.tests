test "a batch is refused if the number of events wouldn't fit" {
  start = Moment.epoch()
  var totals = Totals.new(Zone.new(0, []), BusinessHours.new([]), :day, start, start + 1h)

  // Adding this many would take centuries.
  totals.event_count = Int.max_value() - 1
  expect totals.add([start, start]) fails :too_many_events
  totals.add([start])
  expect totals.rows()[0].count == 1
}
