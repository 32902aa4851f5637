// Converts lists of timestamps between universal and local time.

pub module

// Rule 7 in NOTES.md: no input that meets a call's types can reach a guard that fails.
must not panic
must terminate

part bins
part business_hours
part clock
part clock_changes
part conversion_error
part counting
part late_events
part layout
part lists
part moves
part open_time
part periods
part rows
part span
part tallies, tallies/blocks, tallies/shares
part tiles
part to_local, to_local/lists, to_local/blocks, to_local/terms
part to_universal, to_universal/lists, to_universal/blocks, to_universal/terms
part to_universal/resolver
part totals
part wall_clock
part week
part zone_timelines
part proofs/bins, proofs/clock, proofs/clock_changes, proofs/moves, proofs/open_time
part proofs/periods, proofs/tallies, proofs/week

import masks
import parallel
import time
import cpu/simd
import cpu/simd512
import ./timeline {
  Code, Quarters, Step, Stretch, Timeline, block_size, code_after, encode, micros_in, offset_of,
  tag_of,
}

// A region's clock changes, checked and prepared for converting. Make it once, and reuse it.
pub type Zone {
  by_moment: Timeline,
  earlier_by_local: Timeline,
  later_by_local: Timeline,
  span: Span,
  first_offset: ProofOnly<OffsetSeconds>,
  jumps: ProofOnly<List<Jump>>,
}
  claim are_made_from(@by_moment, @earlier_by_local, @later_by_local, @first_offset, @jumps)

// `first_offset_seconds` applies before the earliest change, and the latest change's offset applies
// after it. The changes may be in any order. Only moments in `span` are converted, but changes
// outside it still count.
pub fn Zone.new(
  first_offset_seconds: OffsetSeconds,
  changes: [Change],
  span: Span = Span {},
) -> Zone fails TableError {
  spec is_empty = span.start is some(start) and span.end is some(end) and not (start < end)
  claim if is_empty { fails }
  claim if fails error {
    if error is :empty_span { is_empty } else { error.is_in(changes) }
  }

  claim if succeeds {
    every moment: Int { result.covers(moment) == span.includes(moment) }
  }

  claim if succeeds {
    every moment: Int {
      table_gives(first_offset_seconds, changes, moment, result.offset_at(moment))
    }
  }

  // Nothing else about a Zone depends on its span.
  claim if succeeds {
    identical(result, Zone { ..Zone.without_span(first_offset_seconds, changes), span })
  }

  zone = Zone.without_span(first_offset_seconds, changes)
  if span.start is some(start) and span.end is some(end) and end <= start { fail :empty_span }
  Zone { ..zone, span }
}

fn Zone.without_span(first_offset_seconds: OffsetSeconds, changes: [Change]) -> Zone
    fails TableError {
  jumps = checked_jumps(first_offset_seconds, changes)
  Zone {
    by_moment: universal_timeline(first_offset_seconds, jumps),

    // The larger offset gives the earlier moment.
    earlier_by_local: local_timeline(first_offset_seconds, jumps, (a, b) => max(a, b)),
    later_by_local: local_timeline(first_offset_seconds, jumps, (a, b) => min(a, b)),
    span: Span {},
    first_offset: proof_only(first_offset_seconds),
    jumps: proof_only(jumps),
  }
}
