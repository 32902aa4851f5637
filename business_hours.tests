fn is_open_at(openings: [Opening], day: Weekday, clock: Duration) -> Bool {
  var is_open = [false; block_size]
  (days, minutes) = ([DayOfWeek(Int(day)); block_size], [MinuteOfDay(clock / 1m); block_size])
  BusinessHours.new(openings).mark_open(days, minutes, edit is_open)
  is_open[0]
}

test "a business is open from its opening time until just before it closes" {
  office = [Opening { days: monday_to_friday, opens: 9h, closes: 17h + 30m }]
  expect not is_open_at(office, :monday, 8h + 59m)
  expect is_open_at(office, :monday, 9h)
  expect is_open_at(office, :friday, 17h + 29m)
  expect not is_open_at(office, :friday, 17h + 30m)
  expect not is_open_at(office, :saturday, 12h)
}

test "Sunday's night shift ends on Monday" {
  night = [Opening { days: [:sunday], opens: 22h, closes: 6h }]
  expect not is_open_at(night, :sunday, 5h)
  expect is_open_at(night, :sunday, 23h + 59m) and is_open_at(night, :monday, 0h)
  expect is_open_at(night, :monday, 5h + 59m) and not is_open_at(night, :monday, 6h)
}

test "openings that touch or overlap share their edges" {
  always_open = BusinessHours.new([
    Opening { days: copy Weekday.all[..], opens: 0h, closes: 24h },
    Opening { days: [:monday], opens: 9h, closes: 17h },
  ])

  expect always_open.edges == [Edge { minute: 0, days: 0b111_1111 }]
  expect BusinessHours.new([]).edges.is_empty()
}

test "hours that a clock can't show, or that could mean two things, are refused" {
  fine = Opening { days: [:monday], opens: 9h, closes: 17h }
  bad = each(-1m, 9h + 30s, 24h + 1m)
  expect BusinessHours.new([fine, Opening { ..fine, opens: bad }]) fails :not_a_clock_time(1)
  expect BusinessHours.new([fine, Opening { ..fine, closes: bad }]) fails :not_a_clock_time(1)
  expect BusinessHours.new([Opening { ..fine, opens: 24h }]) fails :not_a_clock_time(0)
  expect BusinessHours.new([Opening { ..fine, closes: 9h }]) fails :closes_as_it_opens(0)
}
