// Converts lists of timestamps between universal and local time.

pub module

part business_hours, clock_changes, lists, to_local, to_universal, wall_clock, week
part proofs/clock_changes, proofs/week

import masks
import parallel
import time
import cpu/simd
import cpu/simd512
import ./timeline {
  Code, Quarters, code_after, Step, Stretch, Timeline, block_size, encode, micros_in, offset_of,
  tag_of,
}

// A region's clock changes, checked and prepared for converting. Make it once, and reuse it.
pub type Zone { by_moment: Timeline, earlier_by_local: Timeline, later_by_local: Timeline }

// The region's offset at a moment, in seconds. `Zone.new` claims that it's the table's.
pub spec fn Zone.offset_at(self, moment: Int) -> Int { offset_of(@by_moment.code_at(moment)) }

// What the region's clocks show at a moment.
pub spec fn Zone.clock_at(self, moment: Int) -> Int { moment + @offset_at(moment) * 1_000_000 }

// `first_offset_seconds` applies before the earliest change, and the latest change's offset applies
// forever after it. The changes may be in any order.
pub fn Zone.new(first_offset_seconds: OffsetSeconds, changes: [Change]) -> Zone fails TableError {
  claim if fails error { error.is_in(changes) }
  claim if succeeds {
    every moment: Int {
      table_gives(first_offset_seconds, changes, moment, result.offset_at(moment))
    }
  }

  jumps = checked_jumps(first_offset_seconds, changes)
  Zone {
    by_moment: universal_timeline(first_offset_seconds, jumps),

    // The larger offset gives the earlier moment.
    earlier_by_local: local_timeline(first_offset_seconds, jumps, (a, b) => max(a, b)),
    later_by_local: local_timeline(first_offset_seconds, jumps, (a, b) => min(a, b)),
  }
}

inline fn offset_micros(code: Code) -> Int { offset_of(code) * micros_per_second }
