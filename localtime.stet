// Converts lists of timestamps between universal and local time.

pub module

part business_hours, clock_changes, to_local, to_universal, wall_clock

import parallel
import time
import ./timeline { Code, Step, Timeline, block_size, encode, offset_of, tag_of }

// A region's clock changes, checked and prepared for converting. Make it once, and reuse it.
pub type Zone { by_moment: Timeline, earlier_by_local: Timeline, later_by_local: Timeline }

// `first_offset_seconds` applies before the earliest change, and the latest change's offset applies
// forever after it. The changes may be in any order.
pub fn Zone.new(first_offset_seconds: OffsetSeconds, changes: [Change]) -> Zone fails TableError {
  jumps = checked_jumps(first_offset_seconds, changes)
  Zone {
    by_moment: universal_timeline(first_offset_seconds, jumps),

    // The larger offset gives the earlier moment.
    earlier_by_local: local_timeline(first_offset_seconds, jumps, (a, b) => max(a, b)),
    later_by_local: local_timeline(first_offset_seconds, jumps, (a, b) => min(a, b)),
  }
}

// The cores share a list in parts of this size. A shorter list stays on the caller's core, since
// moving its results between caches would take longer than working them out.
const part_size = 16_384

// Gives a list its size before every item is overwritten. A new list of zeros isn't written to
// here, so the cores that fill it also share the cost of its fresh pages.
fn resize<T: Plain>(edit list: List<T>, size: Size, zero: T) {
  claim list.size == size

  if list.is_empty() {
    list = List.filled(size, zero)
  } else {
    list.truncate(size)
    list.grow_to(size, zero)
  }
}

// Starts loading a block of times, eight to a cache line, while the one before it is worked on. A
// block past the end is ignored.
inline fn prefetch_block<T>(times: [T], start: Size) {
  for at in 0..block_size by 8 { times.prefetch(start + at) }
}
