// Builds a Zone's timelines from its jumps, and says what their codes mean.

part of localtime

// Says that all three timelines describe the same jumps. Only proofs keep those.
spec fn are_made_from(
  by_moment: Timeline,
  earlier_by_local: Timeline,
  later_by_local: Timeline,
  first_offset: OffsetSeconds,
  jumps: [Jump],
) -> Bool {
  opaque

  are_in_sequence(first_offset, jumps)
    and (every moment: Int {
      is_universal_code(by_moment.code_at(moment), first_offset, jumps, moment)
    })
    and every local: Int {
      sides = sides_among(first_offset, jumps, local)
      status_of(earlier_by_local.code_at(local)) == sides.status()
        and offset_of(earlier_by_local.code_at(local)) == max(sides.before, sides.after)
        and offset_of(later_by_local.code_at(local)) == min(sides.before, sides.after)
    }
}

// Its times are universal, and its tags are Occurrences.
fn universal_timeline(first_offset: OffsetSeconds, jumps: [Jump]) -> Timeline {
  proved require are_in_sequence(first_offset, jumps)
  claim every moment: Int {
    is_universal_code(result.code_at(moment), first_offset, jumps, moment)
  }

  first = Occurrence.once.code(first_offset)
  var steps = List<Step>()
  for done, jump in jumps {
    invariant steps.is_sorted_by(step => step.start) and steps.size <= 3 * done
    invariant done == 0
      or steps[steps.size - 1].start
        == jumps[done - 1].window_end() - jumps[done - 1].after * micros_per_second
    invariant every moment: Int {
      is_universal_code(code_after(first, steps, moment), first_offset, jumps[..done], moment)
    }

    at = jump.at.micros()
    repeated = max(jump.before - jump.after, 0) * micros_per_second
    if repeated > 0 {
      steps.push(Step { start: at - repeated, code: Occurrence.first.code(jump.before) })
      steps.push(Step { start: at, code: Occurrence.second.code(jump.after) })
    }

    steps.push(Step { start: at + repeated, code: Occurrence.once.code(jump.after) })
  }

  Timeline.new(first, steps)
}

spec fn is_universal_code(
  code: Code,
  first_offset: OffsetSeconds,
  jumps: [Jump],
  moment: Int,
) -> Bool {
  offset_of(code) == offset_among(first_offset, jumps, moment)
    and occurrence_of(code) == marker_among(jumps, moment)
}

spec fn marker_among(jumps: [Jump], moment: Int) -> Occurrence {
  last = jumps.last() else return :once
  if last.at.micros() <= moment {
    return if moment + last.after * micros_per_second < last.window_end()
        and last.after < last.before {
      :second
    } else {
      :once
    }
  }

  if moment + last.before * micros_per_second >= last.window_start() { return :first }
  marker_among(jumps[..jumps.size - 1], moment)
}

fn Occurrence.code(self, offset: OffsetSeconds) -> Code {
  claim offset_of(result) == offset and occurrence_of(result) == self

  encode(offset, i32(Int(self)))
}

inline fn occurrence_of(code: Code) -> Occurrence {
  tag = u8(tag_of(code))
  if tag == 0 { :once } else if tag == 1 { :first } else { :second }
}

// Its times are local, and its tags are Statuses. `pick` says which of a jump's two offsets applies
// in its window.
fn local_timeline(
  first_offset: OffsetSeconds,
  jumps: [Jump],
  pick: fn(OffsetSeconds, OffsetSeconds) -> OffsetSeconds,
) -> Timeline {
  proved require are_in_sequence(first_offset, jumps)
  claim every local: Int {
    sides = sides_among(first_offset, jumps, local)
    status_of(result.code_at(local)) == sides.status()
      and offset_of(result.code_at(local)) == pick(sides.before, sides.after)
  }

  first = Status.ordinary.code(first_offset)
  var steps = List<Step>()
  for done, jump in jumps {
    invariant done == 0 or steps[steps.size - 1].start == jumps[done - 1].window_end()
    invariant every local: Int {
      sides = sides_among(first_offset, jumps[..done], local)
      status_of(code_after(first, steps, local)) == sides.status()
        and offset_of(code_after(first, steps, local)) == pick(sides.before, sides.after)
    }

    status: Status = if jump.after < jump.before { :repeated } else { :skipped }
    in_window = status.code(pick(jump.before, jump.after))
    steps.push(Step { start: jump.window_start(), code: in_window })
    steps.push(Step { start: jump.window_end(), code: Status.ordinary.code(jump.after) })
  }

  Timeline.new(first, steps)
}

// The two offsets that a local time can be read with. They're equal unless it's in a jump's window.
spec data Sides { before: OffsetSeconds, after: OffsetSeconds }

spec fn Sides.status(self) -> Status {
  if @after == @before { :ordinary } else if @after < @before { :repeated } else { :skipped }
}

spec fn sides_among(first_offset: OffsetSeconds, jumps: [Jump], local: Int) -> Sides {
  last = jumps.last() else return Sides { before: first_offset, after: first_offset }
  if last.window_end() <= local { return Sides { before: last.after, after: last.after } }
  if last.window_start() <= local { return Sides { before: last.before, after: last.after } }
  sides_among(first_offset, jumps[..jumps.size - 1], local)
}

fn Status.code(self, offset: OffsetSeconds) -> Code {
  claim offset_of(result) == offset and status_of(result) == self

  encode(offset, i32(Int(self)))
}

inline fn status_of(code: Code) -> Status {
  tag = u8(tag_of(code))
  if tag == 0 { :ordinary } else if tag == 1 { :repeated } else { :skipped }
}

inline fn offset_micros(code: Code) -> Int { offset_of(code) * micros_per_second }

inline fn local_time_of(moment: Moment, code: Code) -> LocalTime {
  LocalTime(moment.micros() + offset_micros(code))
}
