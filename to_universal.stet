// The calls from local time back to universal time. Their work is done in to_universal/.

part of localtime

// Whether the clocks showed a local time once, twice or never.
pub type Status = ordinary | repeated | skipped

// A repeated or skipped time can be read with the offset from either side of the change, which
// gives two moments. If 02:00 jumps to 03:00, `earlier` takes 02:30 as 01:30, and `later` as 03:30.
pub type Choice = earlier | later | reject

pub data Policy { repeated: Choice, skipped: Choice }

// Item i of each list is about local time i.
pub data UniversalTimes { moments: List<Moment> = [], statuses: List<Status> = [] }

fn UniversalTimes.truncate(edit self, size: Size) {
  @moments.truncate(size)
  @statuses.truncate(size)
}

// Returns the moment of each local time, and flags those that the policy had to resolve. The times
// may be in any order.
pub fn Zone.to_universal(self, times: [LocalTime], policy: Policy) -> UniversalTimes
    fails ConversionError {
  claim if succeeds { @are_moments(times, :policy(policy), result) }
  claim if fails error { @is_first_fault(times, :policy(policy), 0, error) }

  var universal = UniversalTimes {}
  @to_universal_into(times, policy, edit universal)
  universal
}

// Like `to_universal`, but replaces what's in `universal`, and reuses its memory. If it fails, it
// leaves that empty.
pub fn Zone.to_universal_into(
  self,
  times: [LocalTime],
  policy: Policy,
  edit universal: UniversalTimes,
) fails ConversionError {
  claim if succeeds { @are_moments(times, :policy(policy), universal) }
  claim if fails error { @is_first_fault(times, :policy(policy), 0, error) }
  claim if fails {
    universal.moments.is_empty() and universal.statuses.is_empty()
  }

  @list_to_universal(times, :policy(policy), edit universal)
}

// Undoes `to_local`, given its `times` and `occurrences`. It refuses times and markers that
// `to_local` couldn't have given, since they must come from another table or have been damaged.
pub fn Zone.restore(self, times: [LocalTime], occurrences: [Occurrence]) -> UniversalTimes
    fails ConversionError {
  claim if succeeds { @are_moments(times, :markers(occurrences), result) }
  claim if fails error { @is_restore_fault(times, occurrences, error) }

  var universal = UniversalTimes {}
  @restore_into(times, occurrences, edit universal)
  universal
}

// Like `restore`, but replaces what's in `universal`, and reuses its memory. If it fails, it leaves
// that empty.
pub fn Zone.restore_into(
  self,
  times: [LocalTime],
  occurrences: [Occurrence],
  edit universal: UniversalTimes,
) fails ConversionError {
  claim if succeeds { @are_moments(times, :markers(occurrences), universal) }
  claim if fails error { @is_restore_fault(times, occurrences, error) }
  claim if fails {
    universal.moments.is_empty() and universal.statuses.is_empty()
  }

  if occurrences.size != times.size {
    universal.truncate(0)
    fail :counts_differ(times: times.size, markers: occurrences.size)
  }

  @list_to_universal(times, :markers(occurrences), edit universal)
}
