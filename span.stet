// The moments that the caller's table covers.

part of localtime

// From `start` until just before `end`. A side that's left out has no limit.
pub data Span { start: Moment? = none, end: Moment? = none }

// Says that a moment, in microseconds, is in the span.
pub spec fn Span.includes(self, moment: Int) -> Bool {
  (if @start is some(start) { start.micros() <= moment } else { true })
    and (if @end is some(end) { moment < end.micros() } else { true })
}

inline fn Span.has(self, moment: Moment) -> Bool {
  claim result == @includes(moment.micros())

  (@start?.micros() else Int.min_value()) <= moment.micros() < (@end?.micros() else Int.max_value())
}

// Finds the first of a block's moments that isn't in the span. With no limits, it doesn't read
// them.
inline fn Span.first_outside(self, moments: [Moment]) -> masks.Lane64? {
  require moments.size == block_size
  claim every i in 0..(result else block_size) { @includes(moments[i].micros()) }
  claim if result is some(i) { not @includes(moments[i].micros()) }

  if @start is none and @end is none { return none }
  outside = masks.bitmask_x64(i => not @has(moments[i]))
  if outside == 0 { none } else { masks.first_set_bit(outside) }
}

// Finds the first of any number of moments that isn't in the span.
fn Span.find_outside(self, moments: [Moment]) -> Int? {
  claim result == moments.find_where(moment => not @includes(moment.micros()))

  if @start is none and @end is none { return none }
  has_all = if moments.size <= max_short_size {
    @has_all(moments)
  } else {
    parallel
      .filled_by(share_count, share => {
        @has_all(moments[share_start(share, moments.size)..share_start(share + 1, moments.size)])
      })
      .all(has_share => has_share)
  }

  if has_all { none } else { moments.find_where(moment => not @has(moment)) }
}

simd fn Span.has_all(self, moments: [Moment]) -> Bool {
  claim if result {
    every moment in moments { @includes(moment.micros()) }
  }

  simd512.enable()
  if moments.is_empty() { return true }
  var earliest = moments[0], latest = earliest
  for moment in moments {
    (earliest, latest) = (min(earliest, moment), max(latest, moment))
  }

  @has(earliest) and @has(latest)
}
