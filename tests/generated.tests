// Makes tables, hours and times that are much stranger than real ones.

import localtime { Change, LocalTime, Opening, Span, Weekday }
import random { Rng }
import ./plain { Table }

const second = 1_000_000
const max_offset = 26 * 3600
const max_micros = 1 << 59

// Returns a valid table, in no order. Its changes may be back to back or ages apart, and may be at
// either end of time.
pub fn any_table(edit rng: Rng) -> Table {
  // Offsets in quarters of an hour have a faster path than the others.
  unit = one_of(edit rng, [1, 900, 900])
  first_offset_seconds = rng.between(-max_offset / unit, max_offset / unit) * unit
  var changes = List<Change>(), offset = first_offset_seconds
  var window_end = one_of(edit rng, [-max_micros, 0, 1 << 50, max_micros - (1 << 42)])
  longest_pause = 1 << one_of(edit rng, [20, 38, 45, 45, 54])
  for _ in 0..one_of(edit rng, [0, 1, 2, 5, 30, 60]) {
    jump = one_of(edit rng, [3600, 1800, unit, 86_400, 2 * max_offset]) * one_of(edit rng, [-1, 1])
    next = (offset + jump).clamp(-max_offset, max_offset)
    pause = if rng.chance(0.2) { 0 } else { rng.below(longest_pause) }
    at = Moment.checked_from_micros(window_end - min(offset, next) * second + pause) else continue
    if changes.last()?.at == at { continue }

    changes.push(Change { at, offset_seconds: next })
    window_end = at.micros() + max(offset, next) * second
    offset = next
  }

  rng.shuffle(edit changes)
  Table { first_offset_seconds, changes }
}

pub fn any_openings(edit rng: Rng) -> List<Opening> {
  // Many long openings would merge into one, while brief ones put several edges in an hour.
  are_brief = rng.chance(0.3)
  var openings = List<Opening>()
  for _ in 0..one_of(edit rng, [0, 1, 2, 3, 10, 150]) {
    days = rng.sample(Weekday.all, Size(rng.below(8)))
    opens = rng.below(24 * 60) * 1m
    brief = min(opens + rng.between(1, 5) * 1m, 24h)
    closes = if are_brief { brief } else { rng.between(0, 24 * 60) * 1m }
    if opens != closes { openings.push(Opening { days, opens, closes }) }
  }

  openings
}

// Returns from one moment to many blocks of them, in order. Many are on an edge: that of a change,
// of the times that it repeats, or of a block.
pub fn any_moments(edit rng: Rng, rules: Table) -> List<Moment> {
  count = one_of(edit rng, [1, 31, 63, 64, 65, 100, 511, 512, 513, 1100])
  reach = 1 << one_of(edit rng, [1, 32, 37, 41, 46, 60])
  on_edges = [0.5, 0.5, 0.01][rng.below(3)]
  var moments = List<Moment>()
  while moments.size < count {
    at = rng.choice(rules.changes)?.at.micros() else 0
    jump = rules.local_at(at) - rules.local_at(at - 1) - 1
    edge = at + jump * rng.between(-1, 1)
    micros = edge
      + if rng.chance(on_edges) { rng.between(-1, 1) } else { rng.between(-reach, reach) }
    if Moment.checked_from_micros(micros) is some(moment) { moments.push(moment) }
  }

  moments.sorted()
}

// Returns local times in order. Those read with the offset from before a change may be skipped.
pub fn any_local_times(edit rng: Rng, rules: Table) -> List<LocalTime> {
  var times = List<LocalTime>()
  for moment in any_moments(edit rng, rules) {
    back = one_of(edit rng, [0, 2, 3600 * second])
    times.push(LocalTime(rules.local_at(moment.micros() - back) + back))
  }

  times.sorted()
}

// Returns a valid span for some sorted moments. Each side is left out, or is on or next to one of
// them, which is often the outermost.
pub fn any_span(edit rng: Rng, moments: [Moment]) -> Span {
  last = moments.size - 1
  start = moments[one_of(edit rng, [0, 0, rng.between(0, last)])] + rng.between(-1, 1) * 1us
  end = moments[one_of(edit rng, [last, last, rng.between(0, last)])] + rng.between(0, 2) * 1us
  if start < end and rng.chance(0.6) { return Span { start, end } }
  if rng.chance(0.5) { Span { start } } else { Span { end } }
}

pub fn one_of(edit rng: Rng, choices: [Int]) -> Int { choices[rng.below(choices.size)] }
