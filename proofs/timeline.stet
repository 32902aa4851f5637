// Lemmas about a timeline and its buckets.

part of timeline

proof fn count_has_passed(starts: [Int], micros: Int) {
  require is_ascending(starts)
  claim has_passed(starts, starts.count(start => start <= micros), micros)

  if starts.size > 0 { count_has_passed(starts[..starts.size - 1], micros) }
}

proof fn code_between(timeline: Timeline, passed: Int, micros: Int) {
  about has_passed(timeline.starts, passed, micros), timeline.code_at(micros)
  claim if has_passed(timeline.starts, passed, micros) {
    timeline.code_at(micros) == timeline.codes[passed]
  }

  count_has_passed(timeline.starts, micros)
}

proof fn last_started(first: Code, steps: [Step], passed: Int, micros: Int) {
  require 0 <= passed <= steps.size
  require passed == 0 or steps[passed - 1].start <= micros
  require every i in passed..steps.size { micros < steps[i].start }
  claim code_after(first, steps, micros) == if passed == 0 { first } else { steps[passed - 1].code }

  if passed < steps.size { last_started(first, steps[..steps.size - 1], passed, micros) }
}

proof fn shift_keeps_order(a: Int, b: Int, shift: Shift) {
  claim if a <= b { a >> shift <= b >> shift }
}

proof fn place_keeps_order(buckets: Buckets, a: Int, b: Int) {
  claim if a <= b { buckets.place(a) <= buckets.place(b) }

  shift_keeps_order(a >> 32, b >> 32, buckets.shift)
}

// The steps that come before a time's group have all started by that time.
proof fn group_has_started(timeline: Timeline, micros: Int) {
  spec buckets = timeline.buckets
  spec group = buckets.place(micros) >> buckets.group_shift
  claim 0 <= group < buckets.passed.size and buckets.passed[group] <= timeline.starts.size
  claim buckets.passed[group] == 0 or timeline.starts[buckets.passed[group] - 1] <= micros

  shift_keeps_order(
    buckets.place(micros),
    Int(buckets.last) - Int(buckets.first),
    buckets.group_shift,
  )
  prove 0 <= group < buckets.passed.size and buckets.passed[group] <= timeline.starts.size
  if buckets.passed[group] > 0 {
    start = timeline.starts[buckets.passed[group] - 1]
    place_keeps_order(buckets, micros, start)
    shift_keeps_order(buckets.place(micros), buckets.place(start), buckets.group_shift)
  }
}

// If a time's bucket knows its place, it gives that time's code.
proof fn bucket_agrees(timeline: Timeline, micros: Int) {
  spec place = timeline.buckets.place(micros)
  claim timeline.buckets.all[place / places_per_bucket].agrees(
    place % places_per_bucket,
    timeline.code_at(micros),
  )

  (buckets, starts) = (timeline.buckets, timeline.starts)
  places = starts.map(start => buckets.place(start))
  passed = starts.count(start => start <= micros)
  count_has_passed(starts, micros)
  if passed > 0 { place_keeps_order(buckets, starts[passed - 1], micros) }
  if passed < starts.size { place_keeps_order(buckets, micros, starts[passed]) }
  prove may_pass(places, passed, place)
  prove timeline.code_at(micros) == timeline.codes[passed]
  prove buckets.all[place / places_per_bucket].is_right(
    place / places_per_bucket,
    places,
    timeline.codes,
  )
}

// Adding a row's bits to a mask keeps those that it had.
proof fn row_of_bits(mask: u64, a: u16, b: u16, row: Int) {
  require 0 <= row < 4

  spec joined = mask | (u64(a & b) <<% (row * 16))
  claim every i in 0..64 {
    if has_bit(mask, i) { has_bit(joined, i) }
  } by bits

  claim every k in 0..16 {
    if has_bit(a, k) and has_bit(b, k) { has_bit(joined, row * 16 + k) }
  } by bits
}
