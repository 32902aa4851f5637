// The caller's table of when a region's clocks change.

part of localtime

// How far local time is ahead of universal time, up to 26 hours either way.
pub type OffsetSeconds = timeline.OffsetSeconds

// From the moment `at`, the region's offset is `offset_seconds`.
pub data Change { at: Moment, offset_seconds: OffsetSeconds }

// Each case holds the time of the change that's at fault.
pub type TableError = two_offsets(Moment) | too_close(Moment)

pub TableError is Shown {
  fn text(self) -> Text {
    match self {
      :two_offsets(at) => "the table has two offsets for {at}"
      :too_close(at) =>
        "the change at {at} skips or repeats times that the one before hasn't finished with"
    }
  }
}

// A change that moves the clocks.
data Jump { at: Moment, before: OffsetSeconds, after: OffsetSeconds }

// The local times from `window_start` until just before `window_end` are skipped or repeated. Both
// are in microseconds.
fn Jump.window_start(self) -> Int { @at.micros() + min(@before, @after) * micros_per_second }
fn Jump.window_end(self) -> Int { @at.micros() + max(@before, @after) * micros_per_second }

// Returns the jumps in order. It leaves out a change that keeps the offset, as real tables have
// where only the zone's name changed.
fn checked_jumps(first_offset: OffsetSeconds, changes: [Change]) -> List<Jump> fails TableError {
  var jumps = List<Jump>(), offset = first_offset
  in_order = changes.sorted_by(change => change.at)
  for index, change in in_order {
    if change.offset_seconds == offset { continue }
    if index > 0 and in_order[index - 1].at == change.at { fail :two_offsets(change.at) }

    // If windows could overlap, a local time might happen three times, and no marker would say
    // which was meant.
    jump = Jump { at: change.at, before: offset, after: change.offset_seconds }
    if jumps.last() is some(previous) and jump.window_start() < previous.window_end() {
      fail :too_close(change.at)
    }

    jumps.push(jump)
    offset = jump.after
  }

  jumps
}
