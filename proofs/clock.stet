// Lemmas about the clock that a list of jumps describes. Each is an induction on the last jump.

part of localtime

spec fn clock_among(first_offset: OffsetSeconds, jumps: [Jump], moment: Int) -> Int {
  moment + offset_among(first_offset, jumps, moment) * micros_per_second
}

proof fn shown_by_sides(first_offset: OffsetSeconds, jumps: [Jump], local: Int, moment: Int) {
  require are_in_sequence(first_offset, jumps)

  spec sides = sides_among(first_offset, jumps, local)
  claim (clock_among(first_offset, jumps, moment) == local)
    == (sides.after <= sides.before
      and (moment == local - sides.before * micros_per_second
        or moment == local - sides.after * micros_per_second))

  if jumps.size > 0 {
    shown_by_sides(first_offset, jumps[..jumps.size - 1], local, moment)
  }
}

proof fn marked_by_sides(first_offset: OffsetSeconds, jumps: [Jump], moment: Int) {
  require are_in_sequence(first_offset, jumps)

  spec offset = offset_among(first_offset, jumps, moment)
  spec sides = sides_among(first_offset, jumps, clock_among(first_offset, jumps, moment))
  claim match marker_among(jumps, moment) {
    :once => sides.after == offset and sides.before == offset
    :first => sides.after < offset and sides.before == offset
    :second => sides.after == offset and sides.before > offset
  }

  if jumps.size > 0 {
    marked_by_sides(first_offset, jumps[..jumps.size - 1], moment)
  }
}

// The jump whose window has a skipped or repeated time.
spec fn jump_over(first_offset: OffsetSeconds, jumps: [Jump], local: Int) -> Jump {
  require are_in_sequence(first_offset, jumps)

  spec sides = sides_among(first_offset, jumps, local)

  require sides.before != sides.after

  claim result.before == sides.before and result.after == sides.after
  claim result.window_start() <= local < result.window_end()
    and result.at <= jumps[jumps.size - 1].at
  claim offset_among(first_offset, jumps, result.at.micros() - 1) == result.before
  claim offset_among(first_offset, jumps, result.at.micros()) == result.after

  last = jumps[jumps.size - 1]
  if last.window_start() <= local { return last }
  jump_over(first_offset, jumps[..jumps.size - 1], local)
}
