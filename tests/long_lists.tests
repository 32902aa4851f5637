// Compares lists that the cores share with the plain version, on generated tables. That's too slow
// to run on a long list, so each is made of picks from a short one whose answers are known.

import localtime { BusinessHours, ConversionError, LocalTime, Policy, Status, UniversalTimes, Zone }
import random { Rng }
import ./generated { any_local_times, any_moments, any_openings, any_table, one_of }
import ./outcomes { outcome }
import ./plain

// Returns enough indexes below `count` for the cores to share. They're sorted, shuffled, or sorted
// with some out of place. The parts may be whole blocks, or end in one that overlaps.
fn any_picks(edit rng: Rng, count: Int) -> List<Int> {
  size = one_of(edit rng, [131_073, 132_096, rng.between(131_073, 140_000)])
  var picks = List.filled_by(size, i => i * count / size)
  for _ in 0..one_of(edit rng, [0, 500, size]) { picks.swap(rng.below(size), rng.below(size)) }
  picks
}

test "a long list gets the plain version's local times, and is restored" (seed: Int) {
  set_time_limit(120s)
  var rng = random.new(seed)
  rules = any_table(edit rng)
  openings = any_openings(edit rng)
  zone = Zone.new(rules.first_offset_seconds, rules.changes)
  pool = any_moments(edit rng, rules)
  times = pool.map(moment => rules.local_at(moment.micros()))
  occurrences = pool.map(moment => rules.occurrence_at(moment.micros()))
  is_open = times.map(time => plain.is_open(openings, time))

  picks = any_picks(edit rng, pool.size)
  moments = picks.map(k => pool[k])
  local = zone.to_local(moments, BusinessHours.new(openings))
  expect local.times == picks.map(k => LocalTime(times[k]))
  expect local.occurrences == picks.map(k => occurrences[k])
  expect local.weekdays == picks.map(k => plain.weekday(times[k]))
  expect local.hours == picks.map(k => u8(plain.hour_of_day(times[k])))
  expect local.in_business_hours == picks.map(k => is_open[k])

  statuses = picks.map(k => if occurrences[k] is :once { Status.ordinary } else { :repeated })
  expect zone.restore(local.times, local.occurrences) == UniversalTimes { moments, statuses }
}

test "a long list gets the plain version's moments, or its first failure" (
  seed: Int,
  policy: Policy,
) {
  set_time_limit(120s)
  var rng = random.new(seed)
  rules = any_table(edit rng)
  zone = Zone.new(rules.first_offset_seconds, rules.changes)
  var accepted = List<LocalTime>(), refused = List<LocalTime>()
  for time in any_local_times(edit rng, rules) {
    is_refused = outcome(() => rules.to_universal([time.micros()], policy)) is :failed(_)
    if is_refused { refused.push(time) } else { accepted.push(time) }
  }

  if accepted.is_empty() { return }
  answers = rules.to_universal(accepted.map(time => time.micros()), policy)
  picks = any_picks(edit rng, accepted.size)
  var times = picks.map(k => accepted[k])
  expect zone.to_universal(times, policy) == UniversalTimes {
    moments: picks.map(k => answers.moments[k]),
    statuses: picks.map(k => answers.statuses[k]),
  }

  // Several parts fail at once.
  if refused.is_empty() { return }
  places = List.filled_by(3, _ => rng.below(times.size)).sorted()
  for at in places { times[at] = refused[rng.below(refused.size)] }
  expected = match rules.readings(times[places[0]].micros()).0 {
    :repeated if policy.repeated is :reject => ConversionError.repeated(places[0])
    :skipped if policy.skipped is :reject => :skipped(places[0])
    else => :out_of_range(places[0])
  }

  expect outcome(() => zone.to_universal(times, policy)) == :failed(expected)
}
