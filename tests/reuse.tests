import localtime { BusinessHours, LocalTimes, Policy, UniversalTimes, Zone }
import random
import ./generated { any_moments, any_openings, any_table }
import ./samples { new_york_2027, nine_to_five, utc, wall }

test "reused lists keep nothing from the batch before" (seed: Int) {
  var rng = random.new(seed), local = LocalTimes {}, universal = UniversalTimes {}
  for _ in 0..4 {
    rules = any_table(edit rng)
    zone = Zone.new(rules.first_offset_seconds, rules.changes)
    business = BusinessHours.new(any_openings(edit rng))
    moments = any_moments(edit rng, rules)
    zone.to_local_into(moments, business, edit local)
    expect local == zone.to_local(moments, business)
    zone.restore_into(local.times, local.occurrences, edit universal)
    expect universal == zone.restore(local.times, local.occurrences)
  }
}

test "a rejection leaves no guess behind" {
  var universal = UniversalTimes {}
  zone = new_york_2027()
  times = [wall("2027-01-07T12:00"), wall("2027-03-14T02:30")]
  zone.to_universal_into(times, Policy { repeated: :later, skipped: :later }, edit universal)
  expect universal.statuses == [:ordinary, :skipped]

  strict = Policy { repeated: :reject, skipped: :reject }
  expect zone.to_universal_into(times, strict, edit universal) fails :skipped(1)
  expect universal == UniversalTimes {}
}

test "reused lists may be longer or shorter than the next batch, or have to be emptied" {
  var local = LocalTimes {}, universal = UniversalTimes {}
  (zone, business) = (new_york_2027(), nine_to_five())
  for size in [3, 140_000, 100, 0, 131_073, 63, 64, 0] {
    moments = List.filled_by(size, i => utc("2027-11-07T05:00") + (size + i) * 1s)
    zone.to_local_into(moments, business, edit local)
    expect local == zone.to_local(moments, business)
    expect [local.occurrences.size, local.weekdays.size, local.hours.size] == [size; 3]
    zone.restore_into(local.times, local.occurrences, edit universal)
    expect universal.moments == moments
    expect local.in_business_hours.size == size and universal.statuses.size == size
  }
}
