// Compares the package with the plain version.

import localtime { BusinessHours, ConversionError, Policy, UniversalTimes, Zone }
import random
import ./generated { any_local_times, any_moments, any_openings, any_table }
import ./plain

test "sorted and shuffled moments get the plain version's local times" (seed: Int) {
  var rng = random.new(seed)
  rules = any_table(edit rng)
  openings = any_openings(edit rng)
  zone = Zone.new(rules.first_offset_seconds, rules.changes)
  var moments = any_moments(edit rng, rules)
  for _ in ["sorted", "shuffled"] {
    local = zone.to_local(moments, BusinessHours.new(openings))
    times = moments.map(moment => rules.local_at(moment.micros()))
    expect local.times.map(time => time.micros()) == times
    expect local.occurrences == moments.map(moment => rules.occurrence_at(moment.micros()))
    expect local.weekdays == times.map(time => plain.weekday(time))
    expect local.hours == times.map(time => u8(plain.hour_of_day(time)))
    expect local.in_business_hours == times.map(time => plain.is_open(openings, time))
    rng.shuffle(edit moments)
  }
}

type Outcome = converted(UniversalTimes) | failed(ConversionError)

fn outcome(convert: fn() -> UniversalTimes fails ConversionError) -> Outcome {
  :converted(convert() catch error { return :failed(error) })
}

test "sorted and shuffled local times get the plain version's moments" (seed: Int, policy: Policy) {
  var rng = random.new(seed)
  rules = any_table(edit rng)
  zone = Zone.new(rules.first_offset_seconds, rules.changes)
  var times = any_local_times(edit rng, rules)
  for _ in ["sorted", "shuffled"] {
    expected = outcome(() => rules.to_universal(times.map(time => time.micros()), policy))
    expect outcome(() => zone.to_universal(times, policy)) == expected
    rng.shuffle(edit times)
  }
}
