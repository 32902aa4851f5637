// Chooses between a local time's two readings, by a policy or by its marker.

part of localtime

// What decides between a time's two readings. There's a marker for each time.
type Resolver = policy(Policy) | markers([Occurrence])

fn Resolver.part(self, part: Size, part_size: Size) -> Resolver {
  proved require if self is :markers(all) { 0 < part_size and part * part_size <= all.size }
  claim every i in 0..part_size {
    every status: Status {
      result.choice_for(i, status) == @choice_for(part * part_size + i, status)
    }
  }

  if self is :markers(all) { :markers(all.chunk_up_to(part, part_size)) } else { self }
}

// Says whether no time in the block at `at` is marked as repeated.
inline fn Resolver.has_no_marks(self, at: Size) -> Bool {
  proved require if self is :markers(all) { at + block_size <= all.size }
  claim if result {
    every i in 0..block_size { @choice_for(at + i, :ordinary) is :earlier }
  }

  :markers(all) = self else return true
  markers = all[at..at + block_size]
  masks.bitmask_x64(i => markers[i] is not :once) == 0
}

// Chooses for each time in the block at `at`. An ordinary time has only one moment, which counts as
// the earlier.
inline fn Resolver.choose(self, at: Size, statuses: [Status], edit choices: [Choice; block_size]) {
  require statuses.size == block_size
  proved require if self is :markers(all) { at + block_size <= all.size }
  claim every i in 0..block_size { choices[i] == @choice_for(at + i, statuses[i]) }

  match self {
    :policy(policy) => for i in 0..block_size { choices[i] = policy.choose(statuses[i]) }
    :markers(all) => {
      markers = all[at..at + block_size]
      for i in 0..block_size { choices[i] = markers[i].choose(statuses[i]) }
    }
  }
}

inline fn Policy.choose(self, status: Status) -> Choice {
  if status is :repeated { @repeated } else if status is :skipped { @skipped } else { :earlier }
}

inline fn Occurrence.choose(self, status: Status) -> Choice {
  fits = if self is :once { status is :ordinary } else { status is :repeated }
  if not fits { :reject } else if self is :second { :later } else { :earlier }
}
