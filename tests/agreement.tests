// Compares the package with the plain version.

import localtime { BusinessHours, LocalTime, Occurrence, Policy, Zone }
import random
import ./generated { any_local_times, any_moments, any_openings, any_span, any_table, one_of }
import ./outcomes { outcome }
import ./plain
import ./samples { nine_to_five }

test "sorted and shuffled moments get the plain version's local times" (seed: Int) {
  var rng = random.new(seed)
  rules = any_table(edit rng)
  openings = any_openings(edit rng)
  zone = Zone.new(rules.first_offset_seconds, rules.changes)
  var moments = any_moments(edit rng, rules)
  for _ in ["sorted", "shuffled"] {
    local = zone.to_local(moments, BusinessHours.new(openings))
    times = moments.map(moment => rules.local_at(moment.micros()))
    expect local.times.map(time => time.micros()) == times
    expect local.occurrences == moments.map(moment => rules.occurrence_at(moment.micros()))
    expect local.weekdays == times.map(time => plain.weekday(time))
    expect local.hours == times.map(time => u8(plain.hour_of_day(time)))
    expect local.in_business_hours == times.map(time => plain.is_open(openings, time))
    rng.shuffle(edit moments)
  }
}

test "a busy log's hours and business hours change at the right microsecond" (seed: Int) {
  var rng = random.new(seed)
  openings = any_openings(edit rng)

  // The log crosses an opening time, a closing time or an hour, and a few events are out of place.
  edges = openings.flat_map(opening => [opening.opens, opening.closes]) + [rng.below(24) * 1h]
  edge = Moment.epoch() + rng.between(-9, 9) * 24h + edges[rng.below(edges.size)]
  gap = one_of(edit rng, [1, 1_000_000, 20_000_000]) * 1us
  before = rng.between(100, 300)
  var moments = List.filled_by(400, i => edge + gap * (i - before))
  for _ in 0..rng.below(3) {
    moments[rng.below(400)] = edge + [-1us, 0us, 2h][rng.below(3)]
  }

  if rng.chance(0.5) { moments.reverse() }

  local = Zone.new(0, []).to_local(moments, BusinessHours.new(openings))
  times = moments.map(moment => moment.micros())
  expect local.weekdays == times.map(time => plain.weekday(time))
  expect local.hours == times.map(time => u8(plain.hour_of_day(time)))
  expect local.in_business_hours == times.map(time => plain.is_open(openings, time))
}

test "sorted and shuffled local times get the plain version's moments" (seed: Int, policy: Policy) {
  var rng = random.new(seed)
  rules = any_table(edit rng)
  zone = Zone.new(rules.first_offset_seconds, rules.changes)
  var times = any_local_times(edit rng, rules)
  for _ in ["sorted", "shuffled"] {
    expected = outcome(() => rules.to_universal(times.map(time => time.micros()), policy))
    expect outcome(() => zone.to_universal(times, policy)) == expected
    rng.shuffle(edit times)
  }
}

// The lists above straddle changes. These have whole blocks inside one skipped or repeated stretch.
test "a burst of times in the middle of a change is flagged" (seed: Int, policy: Policy) {
  var rng = random.new(seed)
  rules = any_table(edit rng)
  zone = Zone.new(rules.first_offset_seconds, rules.changes)
  for change in rules.changes.first_items(5) {
    at = change.at.micros()
    middle = (rules.local_at(at - 1) + rules.local_at(at)) / 2
    burst = List.filled_by(one_of(edit rng, [1, 64, 70]), _ => middle - rng.below(1000))
    expect outcome(() => zone.to_universal(burst.map(micros => LocalTime(micros)), policy))
      == outcome(() => rules.to_universal(burst, policy))
  }
}

test "a span refuses the first moment outside it, and those inside come back exactly" (seed: Int) {
  var rng = random.new(seed)
  rules = any_table(edit rng)
  var moments = any_moments(edit rng, rules)
  span = any_span(edit rng, moments)
  zone = Zone.new(rules.first_offset_seconds, rules.changes, span)
  unlimited = Zone.new(rules.first_offset_seconds, rules.changes)
  office = nine_to_five()
  for _ in ["sorted", "shuffled"] {
    if moments.find_where(moment => plain.is_outside(span, moment)) is some(first) {
      expect zone.to_local(moments, office) fails :outside_span(first)
    } else {
      expect zone.to_local(moments, office) succeeds
    }

    inside = moments.filter(moment => not plain.is_outside(span, moment))
    local = zone.to_local(inside, office)
    expect local == unlimited.to_local(inside, office)
    expect zone.restore(local.times, local.occurrences).moments == inside
    rng.shuffle(edit moments)
  }
}

test "saved lists, whole or damaged, get the plain version's outcome under a span" (
  seed: Int,
  policy: Policy,
  marker: Occurrence,
) {
  var rng = random.new(seed)
  rules = any_table(edit rng)
  var moments = any_moments(edit rng, rules)
  span = any_span(edit rng, moments)
  if rng.chance(0.5) { rng.shuffle(edit moments) }

  var saved = Zone.new(rules.first_offset_seconds, rules.changes).to_local(moments, nine_to_five())
  at = rng.below(moments.size)
  others = any_local_times(edit rng, rules)
  match rng.below(8) {
    0 => saved.occurrences.truncate(at)
    1 => saved.times.truncate(at)
    2 => saved.occurrences[at] = marker
    3 => saved.times[at] = others[rng.below(others.size)]
    else => {}
  }

  zone = Zone.new(rules.first_offset_seconds, rules.changes, span)
  micros = saved.times.map(time => time.micros())
  expect outcome(() => zone.restore(saved.times, saved.occurrences))
    == outcome(() => rules.restore(micros, saved.occurrences, span))
  expect outcome(() => zone.to_universal(saved.times, policy))
    == outcome(() => rules.to_universal(micros, policy, span))
}
