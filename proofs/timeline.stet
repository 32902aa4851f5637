// Lemmas about a timeline and its buckets.

part of timeline

proof fn count_has_passed(starts: [Int], micros: Int) {
  require is_ascending(starts)
  claim has_passed(starts, starts.count(start => start <= micros), micros)

  if starts.size > 0 { count_has_passed(starts[..starts.size - 1], micros) }
}

proof fn code_between(timeline: Timeline, passed: Int, micros: Int) {
  about has_passed(timeline.starts, passed, micros), timeline.code_at(micros)
  claim if has_passed(timeline.starts, passed, micros) {
    timeline.code_at(micros) == timeline.codes[passed]
  }

  count_has_passed(timeline.starts, micros)
}

proof fn last_started(first: Code, steps: [Step], passed: Int, micros: Int) {
  require 0 <= passed <= steps.size
  require passed == 0 or steps[passed - 1].start <= micros
  require every i in passed..steps.size { micros < steps[i].start }
  claim code_after(first, steps, micros) == if passed == 0 { first } else { steps[passed - 1].code }

  if passed < steps.size { last_started(first, steps[..steps.size - 1], passed, micros) }
}

// The steps that come before a time's group have all started by that time.
proof fn group_has_started(timeline: Timeline, micros: Int) {
  spec buckets = timeline.buckets
  spec group = buckets.cell(micros) >> buckets.group_shift
  claim 0 <= group < buckets.passed.size and buckets.passed[group] <= timeline.starts.size
  claim buckets.passed[group] == 0 or timeline.starts[buckets.passed[group] - 1] <= micros
}

// If a time's bucket knows its cell, it gives that time's code.
proof fn bucket_agrees(timeline: Timeline, micros: Int) {
  spec cell = timeline.buckets.cell(micros)
  claim timeline.buckets.all[cell / cells_per_bucket].agrees(
    cell % cells_per_bucket,
    timeline.code_at(micros),
  )

  count_has_passed(timeline.starts, micros)
}
