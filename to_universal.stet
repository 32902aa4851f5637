// From local time back to universal time.

part of localtime

// Whether the clocks showed a local time once, twice or never.
pub type Status = ordinary | repeated | skipped

// A repeated or skipped time can be read with the offset from either side of the change, which
// gives two moments. If 02:00 jumps to 03:00, `earlier` takes 02:30 as 01:30, and `later` as 03:30.
pub type Choice = earlier | later | reject

pub data Policy { repeated: Choice, skipped: Choice }

// Item i of each list is about local time i.
pub data UniversalTimes { moments: List<Moment> = [], statuses: List<Status> = [] }

// Each case holds the index of the first local time that couldn't be converted.
pub type ConversionError = repeated(Int) | skipped(Int) | not_repeated(Int) | out_of_range(Int)

pub ConversionError is Shown {
  fn text(self) -> Text {
    match self {
      :repeated(index) => "local time {index} happened twice"
      :skipped(index) => "local time {index} never happened"
      :not_repeated(index) => "local time {index} is marked as repeated, but happened once"
      :out_of_range(index) => "local time {index} is too far from 1970 to be a Moment"
    }
  }
}

// Returns the moment of each local time, and flags those that the policy had to resolve. The times
// may be in any order.
pub fn Zone.to_universal(self, times: [LocalTime], policy: Policy) -> UniversalTimes
    fails ConversionError {
  var universal = UniversalTimes {}
  @to_universal_into(times, policy, edit universal)
  universal
}

// Like `to_universal`, but replaces what's in `universal`, and reuses its memory. If it fails, it
// leaves that empty.
pub fn Zone.to_universal_into(
  self,
  times: [LocalTime],
  policy: Policy,
  edit universal: UniversalTimes,
) fails ConversionError {
  @resolve(times, :policy(policy), edit universal)
}

// Undoes `to_local`, given its `times` and `occurrences`. It refuses a time and a marker that
// `to_local` couldn't have given, since they must come from another table or have been damaged.
pub fn Zone.restore(self, times: [LocalTime], occurrences: [Occurrence]) -> UniversalTimes
    fails ConversionError {
  require occurrences.size == times.size

  var universal = UniversalTimes {}
  @restore_into(times, occurrences, edit universal)
  universal
}

// Like `restore`, but replaces what's in `universal`, and reuses its memory. If it fails, it leaves
// that empty.
pub fn Zone.restore_into(
  self,
  times: [LocalTime],
  occurrences: [Occurrence],
  edit universal: UniversalTimes,
) fails ConversionError {
  require occurrences.size == times.size

  @resolve(times, :markers(occurrences), edit universal)
}

// What decides between a time's two readings. The markers are those of the caller's whole list.
type Resolver = policy(Policy) | markers([Occurrence])

fn Zone.resolve(self, times: [LocalTime], resolver: Resolver, edit universal: UniversalTimes)
    fails ConversionError {
  resize(edit universal.moments, times.size, Moment.epoch())
  resize(edit universal.statuses, times.size, Status.ordinary)

  // If several parts fail, the loop fails as the first of them did.
  edit moments = universal.moments[..]
  edit statuses = universal.statuses[..]
  parallel.each_index(times.size.ceil_div(part_size), part => {
    @part_to_universal(
      part * part_size,
      times.chunk_up_to(part, part_size),
      resolver,
      edit moments.chunk_up_to(part, part_size),
      edit statuses.chunk_up_to(part, part_size),
    )
  }) catch error {
    // Some of these are guesses, and some are left from an earlier call.
    universal.moments.clear()
    universal.statuses.clear()
    fail error
  }
}

// Converts one part, which is at `start` in the caller's list.
fn Zone.part_to_universal(
  self,
  start: Size,
  times: [LocalTime],
  resolver: Resolver,
  edit moments: [Moment],
  edit statuses: [Status],
) fails ConversionError {
  require moments.size == times.size, statuses.size == times.size

  for at in 0..times.size by block_size {
    end = min(at + block_size, times.size)
    prefetch_block(times, end)
    @remove_offsets(
      start + at,
      times[at..end],
      resolver,
      edit moments[at..end],
      edit statuses[at..end],
    )
  }
}

// Chooses for each time in the block at `start`. An ordinary time has only one moment, which counts
// as the earlier.
inline fn Resolver.choose(self, start: Size, statuses: [Status], edit choices: [Choice]) {
  require choices.size == statuses.size

  match self {
    :policy(policy) => for i, status in statuses { choices[i] = policy.choose(status) }
    :markers(all) => for i, marker in all[start..start + statuses.size] {
      choices[i] = marker.choose(statuses[i])
    }
  }
}

inline fn Policy.choose(self, status: Status) -> Choice {
  if status is :repeated { @repeated } else if status is :skipped { @skipped } else { :earlier }
}

inline fn Occurrence.choose(self, status: Status) -> Choice {
  fits = if self is :once { status is :ordinary } else { status is :repeated }
  if not fits { :reject } else if self is :second { :later } else { :earlier }
}

// Its times are local, and its tags are Statuses. `pick` says which of a jump's two offsets applies
// in its window.
fn local_timeline(
  first_offset: OffsetSeconds,
  jumps: [Jump],
  pick: fn(OffsetSeconds, OffsetSeconds) -> OffsetSeconds,
) -> Timeline {
  var steps = List<Step>()
  for jump in jumps {
    status: Status = if jump.after < jump.before { :repeated } else { :skipped }
    in_window = status.code(pick(jump.before, jump.after))
    steps.push(Step { start: jump.window_start(), code: in_window })
    steps.push(Step { start: jump.window_end(), code: Status.ordinary.code(jump.after) })
  }

  Timeline.new(Status.ordinary.code(first_offset), steps)
}

fn Status.code(self, offset: OffsetSeconds) -> Code {
  claim offset_of(result) == offset and status_of(result) == self

  encode(offset, i32(Int(self)))
}

inline fn status_of(code: Code) -> Status {
  tag = u8(tag_of(code))
  if tag == 0 { :ordinary } else if tag == 1 { :repeated } else { :skipped }
}

// Converts one block, which is at `start` in the caller's list.
simd fn Zone.remove_offsets(
  self,
  start: Size,
  times: [LocalTime],
  resolver: Resolver,
  edit moments: [Moment],
  edit statuses: [Status],
) fails ConversionError {
  require times.size <= block_size, moments.size == times.size, statuses.size == times.size

  var codes: [Code; block_size] = [0; block_size]
  @earlier_by_local.look_up(times, local => local.micros(), edit codes[..times.size])
  for i in 0..times.size { statuses[i] = status_of(codes[i]) }

  var choices = [Choice.earlier; block_size], needs_later = false, has_problem = false
  resolver.choose(start, statuses, edit choices[..times.size])
  for i in 0..times.size {
    needs_later |= choices[i] is :later
    has_problem |= choices[i] is :reject
  }

  if needs_later {
    var later: [Code; block_size] = [0; block_size]
    @later_by_local.look_up(times, local => local.micros(), edit later[..times.size])
    for i in 0..times.size {
      codes[i] = if choices[i] is :later { later[i] } else { codes[i] }
    }
  }

  // Leaving the loop at a problem would keep it from being vectorized, so that's found afterward.
  for i, local in times {
    moment = moment_of(local, codes[i])
    has_problem |= moment is none
    moments[i] = moment else Moment.epoch()
  }

  if not has_problem { return }
  for i, local in times {
    if choices[i] is :reject { fail rejection(statuses[i], start + i) }
    if moment_of(local, codes[i]) is none { fail :out_of_range(start + i) }
  }
}

inline fn moment_of(local: LocalTime, code: Code) -> Moment? {
  Moment.checked_from_micros(local.micros() - offset_of(code) * micros_per_second)
}

fn rejection(status: Status, index: Int) -> ConversionError {
  match status {
    :ordinary => :not_repeated(index)
    :repeated => :repeated(index)
    :skipped => :skipped(index)
  }
}
