import localtime { LocalTime, Occurrence, Status, UniversalTimes, Zone }
import random
import ./generated { any_moments, any_table }
import ./samples { new_york_2027, nine_to_five, utc, wall }

test "the marker says which of a repeated time's moments is meant" {
  twice = wall("2027-11-07T01:30")
  universal = new_york_2027().restore([twice, twice], [:second, :first])
  expect universal.moments == [utc("2027-11-07T06:30"), utc("2027-11-07T05:30")]
  expect universal.statuses == [:repeated, :repeated]
}

test "a marker that doesn't fit its time is refused" {
  zone = new_york_2027()
  expect zone.restore([wall("2027-11-07T01:30")], [:once]) fails :repeated(0)
  expect zone.restore([wall("2027-03-14T02:30")], [each(Occurrence.all)]) fails :skipped(0)
  marker = each(Occurrence.first, Occurrence.second)
  expect zone.restore([wall("2027-11-07T02:00")], [marker]) fails :not_repeated(0)
}

test "a list of markers that was cut off is an error" {
  times = List.filled(3, wall("2027-01-07T12:00"))
  markers = "once once".words().filter_map(name => Occurrence.from_name(name))
  expect new_york_2027().restore(times, markers) fails :counts_differ(3, 2)
}

test "counts that differ come ahead of a skipped time, and leave reused lists empty" {
  (time_count, marker_count) = each((3, 2), (2, 3), (0, 1), (1, 0), (64, 63), (131_073, 131_072))
  times = List.filled(time_count, wall(each("2027-01-07T12:00", "2027-03-14T02:30")))
  markers = List.filled(marker_count, Occurrence.once)
  zone = new_york_2027()
  expect zone.restore(times, markers) fails :counts_differ(time_count, marker_count)

  var universal = zone.restore([wall("2027-01-07T12:00")], [:once])
  expect zone.restore_into(times, markers, edit universal) fails :counts_differ(
    time_count, marker_count,
  )
  expect universal == UniversalTimes {}
}

fn expect_round_trip(zone: Zone, moments: [Moment]) {
  local = zone.to_local(moments, nine_to_five())
  universal = zone.restore(local.times, local.occurrences)
  expect universal.moments == moments
  for i, occurrence in local.occurrences {
    expect universal.statuses[i] == if occurrence is :once { Status.ordinary } else { :repeated }
  }
}

test "every moment is restored exactly, sorted or shuffled" (seed: Int, anywhere: List<Moment>) {
  var rng = random.new(seed)
  rules = any_table(edit rng)
  zone = Zone.new(rules.first_offset_seconds, rules.changes)
  var moments = any_moments(edit rng, rules)
  expect_round_trip(zone, moments)
  moments.extend(anywhere)
  rng.shuffle(edit moments)
  expect_round_trip(zone, moments)
}

test "the earliest and the latest moments are restored, even if the clocks go back just then" {
  ends = [-(1 << 59), 1 << 59].filter_map(micros => Moment.checked_from_micros(micros))
  changes = [
    localtime.Change { at: ends[0], offset_seconds: 0 },
    localtime.Change { at: ends[1], offset_seconds: -26 * 3600 },
  ]

  expect_round_trip(Zone.new(26 * 3600, changes), [ends[0], ends[1] - 1us, ends[1]])
}

test "a wrong marker is found wherever it is, in a list of any length" {
  size = each(1, 63, 64, 65, 130, 16_385, 16_450, 131_073)
  index = each(0, size / 2, size - 1)
  var markers = List.filled(size, Occurrence.once)
  markers[index] = :second
  times = List.filled(size, wall("2027-01-07T12:00"))
  expect new_york_2027().restore(times, markers) fails :not_repeated(index)
}

test "a date that stands for \"no end\" is restored from its local time's text" {
  paris = Zone.new(3600, [])
  no_end = [utc("9999-12-31T23:59")]
  local = paris.to_local(no_end, nine_to_five())
  saved = "{local.times[0]}"
  expect saved == "+010000-01-01T00:59:00.000"
  expect LocalTime.parse(saved) is some(time)
    and paris.restore([time], local.occurrences).moments == no_end
}
