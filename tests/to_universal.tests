import localtime { Change, Choice, LocalTime, Occurrence, Policy, Status, Zone }
import ./samples { new_york_2027, one_change, utc, wall }

const strict = Policy { repeated: :reject, skipped: :reject }

test "a repeated time is flagged, and resolved by its own half of the policy" {
  (repeated, moment) = each((Choice.earlier, "05:30"), (Choice.later, "06:30"))
  policy = Policy { repeated, skipped: each(Choice.all) }
  universal = new_york_2027().to_universal([wall("2027-11-07T01:30")], policy)
  expect universal.moments == [utc("2027-11-07T{moment}")] and universal.statuses == [:repeated]
}

test "a skipped time is flagged, and resolved by its own half of the policy" {
  (skipped, moment) = each((Choice.earlier, "06:30"), (Choice.later, "07:30"))
  policy = Policy { repeated: each(Choice.all), skipped }
  universal = new_york_2027().to_universal([wall("2027-03-14T02:30")], policy)
  expect universal.moments == [utc("2027-03-14T{moment}")] and universal.statuses == [:skipped]
}

test "the times just outside those hours are ordinary" {
  times = [
    LocalTime(wall("2027-03-14T02:00").micros() - 1),
    wall("2027-03-14T03:00"),
    LocalTime(wall("2027-11-07T01:00").micros() - 1),
    wall("2027-11-07T02:00"),
  ]

  expect new_york_2027().to_universal(times, strict).moments == [
    utc("2027-03-14T07:00") - 1us,
    utc("2027-03-14T07:00"),
    utc("2027-11-07T05:00") - 1us,
    utc("2027-11-07T07:00"),
  ]
}

test "a rejection names the first time at fault, whichever block it's in" {
  var times = List.filled(2000, wall("2027-01-07T12:00"))
  times[1900] = wall("2027-03-14T02:00")
  expect new_york_2027().to_universal(times, strict) fails :skipped(1900)
  times[700] = wall("2027-11-07T01:00")
  times[701] = wall("2027-03-14T02:00")
  expect new_york_2027().to_universal(times, strict) fails :repeated(700)
}

test "a time whose moment would be out of range is refused, and not clamped" {
  zone = Zone.new(3600, [])
  earliest = LocalTime(-(1 << 59) + 3_600_000_000)
  latest = LocalTime((1 << 59) + 3_600_000_000)
  expect zone.to_universal([earliest, latest], strict) succeeds
  expect zone.to_universal([earliest, each(earliest - 1, latest + 1)], strict) fails :out_of_range(
    1
  )
}

test "a rejection names the first time at fault in a list that the cores share" {
  var times = List.filled(140_000, wall("2027-01-07T12:00"))
  times[139_999] = wall("2027-03-14T02:00")
  expect new_york_2027().to_universal(times, strict) fails :skipped(139_999)
  times[70_000] = wall("2027-11-07T01:00")
  expect new_york_2027().to_universal(times, strict) fails :repeated(70_000)
}

test "a time that's out of range is found wherever it is in a block" {
  var times = List.filled(100, wall("2027-01-07T12:00"))
  index = each(0..100)
  times[index] = LocalTime((1 << 59) + 1)
  expect Zone.new(0, []).to_universal(times, strict) fails :out_of_range(index)
}

test "every time in a day that Samoa skipped is flagged, however many are converted together" {
  samoa = Zone.new(-36_000, [Change { at: utc("2011-12-30T10:00"), offset_seconds: 50_400 }])
  noon = wall("2011-12-30T12:00")
  times = List.filled_by(each(1, 64, 200), i => LocalTime(noon.micros() + i * 1_000_000))
  expect samoa.to_universal(times, strict) fails :skipped(0)
  expect samoa.restore(times, times.map(_ => Occurrence.once)) fails :skipped(0)

  (skipped, first) = each((Choice.earlier, "2011-12-29T22:00"), (Choice.later, "2011-12-30T22:00"))
  universal = samoa.to_universal(times, Policy { repeated: :reject, skipped })
  expect universal.statuses == times.map(_ => Status.skipped)
  expect universal.moments == List.filled_by(times.size, i => utc(first) + i * 1s)
}

test "a time that's out of range is named by its index in a list that the cores share" {
  var times = List.filled(140_000, wall("2027-01-07T12:00"))
  index = each(8_750, 70_001, 139_999)
  times[index] = LocalTime((1 << 59) + 1)
  (zone, markers) = (Zone.new(0, []), times.map(_ => Occurrence.once))
  expect zone.to_universal(times, strict) fails :out_of_range(index)
  expect zone.restore(times, markers) fails :out_of_range(index)
}

test "a jump of half an hour skips just that half hour" {
  lord_howe = one_change(630m, 11h, "2026-10-03T15:30")
  (two, jump) = (wall("2026-10-04T02:00"), utc("2026-10-03T15:30"))
  times = [LocalTime(two.micros() - 1), two, wall("2026-10-04T02:15"), wall("2026-10-04T02:30")]
  expect lord_howe.to_universal(times, strict) fails :skipped(1)

  (skipped, first) = each((Choice.earlier, jump - 30m), (Choice.later, jump))
  universal = lord_howe.to_universal(times, Policy { ..strict, skipped })
  expect universal.moments == [jump - 1us, first, first + 15m, jump]
  expect universal.statuses == [:ordinary, :skipped, :skipped, :ordinary]
}
