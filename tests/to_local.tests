import localtime { Zone }
import ./samples { new_york_2027, nine_to_five, utc, wall }

test "the clocks skip an hour in spring" {
  change = utc("2027-03-14T07:00")
  local = new_york_2027().to_local([change - 1us, change], nine_to_five())
  expect "{local.times[0]}" == "2027-03-14T01:59:59.999999"
  expect local.times[1] == wall("2027-03-14T03:00")
  expect local.occurrences == [:once, :once] and local.hours == [1, 3]
}

test "both passes through the repeated hour are marked, to the microsecond" {
  change = utc("2027-11-07T06:00")
  moments = [-1h - 1us, -1h, -1us, 0us, 1h - 1us, 1h].map(gap => change + gap)
  local = new_york_2027().to_local(moments, nine_to_five())
  expect local.occurrences == [:once, :first, :first, :second, :second, :once]
  expect local.hours == [0, 1, 1, 1, 1, 2]
  expect local.times[1] == wall("2027-11-07T01:00") and local.times[3] == local.times[1]
}

test "the weekday and business hours follow the local clock" {
  moments = [utc("2027-01-09T03:00"), utc("2027-01-08T13:30"), utc("2027-07-09T13:30")]
  local = new_york_2027().to_local(moments, nine_to_five())
  expect local.weekdays == [:friday, :friday, :friday]
  expect local.hours == [22, 8, 9]
  expect local.in_business_hours == [false, false, true]
}

test "the earliest and the latest moments have local times at any offset" {
  micros = each(-(1 << 59), 1 << 59)
  offset = each(-26 * 3600, 26 * 3600)
  moment = Moment.checked_from_micros(micros) else panic("it's in range")
  local = Zone.new(offset, []).to_local([moment], nine_to_five())
  expect local.times[0].micros() == micros + offset * 1_000_000
}

test "no moments give no local times" {
  expect new_york_2027().to_local([], nine_to_five()).times.is_empty()
}
