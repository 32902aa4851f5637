// The moments that the caller's table covers.

part of localtime

// From `start` until just before `end`. A side that's left out has no limit.
pub data Span { start: Moment? = none, end: Moment? = none }

// Says that a moment, in microseconds, is in the span.
pub spec fn Span.includes(self, moment: Int) -> Bool {
  (if @start is some(start) { start.micros() <= moment } else { true })
    and (if @end is some(end) { moment < end.micros() } else { true })
}

inline fn Span.has(self, moment: Moment) -> Bool {
  claim result == @includes(moment.micros())

  (@start?.micros() else Int.min_value()) <= moment.micros() < (@end?.micros() else Int.max_value())
}

// Says whether a whole block is in the span. With no limits, it doesn't read the block.
inline fn Span.covers(self, moments: [Moment]) -> Bool {
  require moments.size == block_size
  claim result == every moment in moments { @includes(moment.micros()) }

  if @start is none and @end is none { return true }
  masks.bitmask_x64(i => not @has(moments[i])) == 0
}
