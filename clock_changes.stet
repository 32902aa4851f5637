// The caller's table of when a region's clocks change.

part of localtime

// How far local time is ahead of universal time, up to 26 hours either way.
pub type OffsetSeconds = timeline.OffsetSeconds

// From the moment `at`, the region's offset is `offset_seconds`.
pub data Change { at: Moment, offset_seconds: OffsetSeconds }

// Says that a table gives this offset at a moment: that of its latest change so far, or the first
// offset if there's been none. In claims, moments and local times are counted in microseconds.
pub spec fn table_gives(first_offset: Int, changes: [Change], moment: Int, offset: Int) -> Bool {
  (offset == first_offset or any change in changes { change.at.micros() <= moment })
    and every change in changes {
      if is_latest(change, changes, moment) { offset == change.offset_seconds }
    }
}

spec fn is_latest(change: Change, changes: [Change], moment: Int) -> Bool {
  change.at.micros() <= moment
    and every other in changes { other.at <= change.at or moment < other.at.micros() }
}

// A case's Moment is the time of the change that's at fault.
pub type TableError = two_offsets(Moment) | too_close(Moment) | empty_span

// Says that a table has the fault that an error names. Changes that are 52 hours apart are never
// too close, since no offset is over 26 hours.
pub spec fn TableError.is_in(self, changes: [Change]) -> Bool {
  any one in changes {
    any other in changes {
      match self {
        :two_offsets(at) =>
          one.at == at and other.at == at and one.offset_seconds != other.offset_seconds
        :too_close(at) => one.at == at and 0 < at.micros() - other.at.micros() < 52 * 3_600_000_000
        :empty_span => false
      }
    }
  }
}

pub TableError is Shown {
  fn text(self) -> Text {
    match self {
      :two_offsets(at) => "the table has two offsets for {at}"
      :too_close(at) =>
        "the change at {at} skips or repeats times that the one before hasn't finished with"
      :empty_span => "the span's start isn't before its end"
    }
  }
}

// A change that moves the clocks.
data Jump { at: Moment, before: OffsetSeconds, after: OffsetSeconds }

// The local times from `window_start` until just before `window_end` are skipped or repeated. Both
// are in microseconds.
fn Jump.window_start(self) -> Int { @at.micros() + min(@before, @after) * micros_per_second }
fn Jump.window_end(self) -> Int { @at.micros() + max(@before, @after) * micros_per_second }

// Each jump starts from the offset that the one before left, and after that one's window.
spec fn are_in_sequence(first_offset: OffsetSeconds, jumps: [Jump]) -> Bool {
  every j, jump in jumps {
    jump.before == (if j == 0 { first_offset } else { jumps[j - 1].after })
      and jump.after != jump.before
      and every i in 0..j {
        jumps[i].at < jump.at and jumps[i].window_end() <= jump.window_start()
      }
  }
}

spec fn offset_among(first_offset: OffsetSeconds, jumps: [Jump], moment: Int) -> OffsetSeconds {
  last = jumps.last() else return first_offset
  if last.at.micros() <= moment { return last.after }
  offset_among(first_offset, jumps[..jumps.size - 1], moment)
}

// Returns the jumps in order. It leaves out a change that keeps the offset, as real tables have
// where only the zone's name changed.
fn checked_jumps(first_offset: OffsetSeconds, changes: [Change]) -> List<Jump> fails TableError {
  claim if fails error { error.is_in(changes) }
  claim if succeeds { are_in_sequence(first_offset, result) }
  claim if succeeds {
    every moment: Int {
      table_gives(first_offset, changes, moment, offset_among(first_offset, result, moment))
    }
  }

  var jumps = List<Jump>(), offset = first_offset
  in_order = changes.sorted_by(change => change.at)
  for index, change in in_order {
    invariant are_in_sequence(first_offset, jumps) and jumps.size <= index
    invariant offset == (jumps.last()?.after else first_offset)
    invariant every jump in jumps { jump.at <= in_order[index - 1].at }

    // The jumps so far give the same offsets as the changes so far.
    invariant every moment: Int {
      offset_then = offset_among(first_offset, jumps, moment)
      table_gives(first_offset, in_order[..index], moment, offset_then)
    }

    if change.offset_seconds == offset { continue }
    if index > 0 and in_order[index - 1].at == change.at { fail :two_offsets(change.at) }

    // If windows could overlap, a local time might happen three times, and no marker would say
    // which was meant.
    jump = Jump { at: change.at, before: offset, after: change.offset_seconds }
    if jumps.last() is some(previous) and jump.window_start() < previous.window_end() {
      fail :too_close(change.at)
    }

    jumps.push(jump)
    offset = jump.after
  }

  prove every moment: Int {
    table_gives(first_offset, changes, moment, offset_among(first_offset, jumps, moment))
  } by {
    order_is_ignored(
      first_offset,
      in_order,
      changes,
      moment,
      offset_among(first_offset, jumps, moment),
    )
  }

  jumps
}
