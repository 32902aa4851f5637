// From local time back to universal time.

part of localtime

// Whether the clocks showed a local time once, twice or never.
pub type Status = ordinary | repeated | skipped

// A repeated or skipped time can be read with the offset from either side of the change, which
// gives two moments. If 02:00 jumps to 03:00, `earlier` takes 02:30 as 01:30, and `later` as 03:30.
pub type Choice = earlier | later | reject

pub data Policy { repeated: Choice, skipped: Choice }

// Item i of each list is about local time i.
pub data UniversalTimes { moments: List<Moment> = [], statuses: List<Status> = [] }

fn UniversalTimes.clear(edit self) {
  @moments.clear()
  @statuses.clear()
}

// Returns the moment of each local time, and flags those that the policy had to resolve. The times
// may be in any order.
pub fn Zone.to_universal(self, times: [LocalTime], policy: Policy) -> UniversalTimes
    fails ConversionError {
  claim if succeeds { @are_moments(times, :policy(policy), result) }
  claim if fails error { @is_first_fault(times, :policy(policy), 0, error) }

  var universal = UniversalTimes {}
  @to_universal_into(times, policy, edit universal)
  universal
}

// Like `to_universal`, but replaces what's in `universal`, and reuses its memory. If it fails, it
// leaves that empty.
pub fn Zone.to_universal_into(
  self,
  times: [LocalTime],
  policy: Policy,
  edit universal: UniversalTimes,
) fails ConversionError {
  claim if succeeds { @are_moments(times, :policy(policy), universal) }
  claim if fails error { @is_first_fault(times, :policy(policy), 0, error) }
  claim if fails {
    universal.moments.is_empty() and universal.statuses.is_empty()
  }

  @resolve(times, :policy(policy), edit universal)
}

// Undoes `to_local`, given its `times` and `occurrences`. It refuses times and markers that
// `to_local` couldn't have given, since they must come from another table or have been damaged.
pub fn Zone.restore(self, times: [LocalTime], occurrences: [Occurrence]) -> UniversalTimes
    fails ConversionError {
  claim if succeeds { @are_moments(times, :markers(occurrences), result) }
  claim if fails error { @is_restore_fault(times, occurrences, error) }

  var universal = UniversalTimes {}
  @restore_into(times, occurrences, edit universal)
  universal
}

// Like `restore`, but replaces what's in `universal`, and reuses its memory. If it fails, it leaves
// that empty.
pub fn Zone.restore_into(
  self,
  times: [LocalTime],
  occurrences: [Occurrence],
  edit universal: UniversalTimes,
) fails ConversionError {
  claim if succeeds { @are_moments(times, :markers(occurrences), universal) }
  claim if fails error { @is_restore_fault(times, occurrences, error) }
  claim if fails {
    universal.moments.is_empty() and universal.statuses.is_empty()
  }

  if occurrences.size != times.size {
    universal.clear()
    fail :counts_differ(times: times.size, markers: occurrences.size)
  }

  @resolve(times, :markers(occurrences), edit universal)
}

// What decides between a time's two readings. There's a marker for each time.
type Resolver = policy(Policy) | markers([Occurrence])

fn Zone.resolve(self, times: [LocalTime], resolver: Resolver, edit universal: UniversalTimes)
    fails ConversionError {
  proved require resolver.fits(times)
  claim if succeeds { @are_moments(times, resolver, universal) }
  claim if fails error { @is_first_fault(times, resolver, 0, error) }
  claim if fails {
    universal.moments.is_empty() and universal.statuses.is_empty()
  }

  {
    if times.size >= block_size { return @fill_universal(times, resolver, edit universal) }
    if times.size > 0 { @fill_from_padded(times, resolver, edit universal) }
  } catch error {
    // Some of these are guesses, and some are left from an earlier call.
    universal.clear()
    fail error
  }

  universal.moments.truncate(times.size)
  universal.statuses.truncate(times.size)
}

// The padding repeats the last time and its marker, so it's never the first to fail.
fn Zone.fill_from_padded(
  self,
  times: [LocalTime],
  resolver: Resolver,
  edit universal: UniversalTimes,
) fails ConversionError {
  require 1 <= times.size <= block_size
  proved require resolver.fits(times)
  claim if succeeds {
    universal.moments.size == block_size and universal.statuses.size == block_size
  }

  claim if succeeds {
    every i, local in times {
      @converts(local, @choice_for(resolver, i, local), universal.moments[i], universal.statuses[i])
    }
  }

  claim if fails error { @is_first_fault(times, resolver, 0, error) }

  match resolver {
    :policy(_) => @fill_universal(padded(times), resolver, edit universal)
    :markers(all) => @fill_universal(padded(times), :markers(padded(all)), edit universal)
  }
}

fn Zone.fill_universal(self, times: [LocalTime], resolver: Resolver, edit universal: UniversalTimes)
    fails ConversionError {
  require times.size >= block_size
  proved require resolver.fits(times)
  claim if succeeds { @are_moments(times, resolver, universal) }
  claim if fails error { @is_first_fault(times, resolver, 0, error) }

  resize(edit universal.statuses, times.size, Status.ordinary)
  edit statuses = universal.statuses[..]
  if times.size <= max_short_size {
    universal.moments.clear()
    universal.moments.reserve_exact(times.size)
    return @blocks_to_universal(0, times, resolver, (at, block) => {
      invariant every i, moment in universal.moments {
        moment.micros() == @reading(times[i], @choice_for(resolver, i, times[i]))
      }

      append_at(edit universal.moments, at, block)
    }, edit statuses)
  }

  resize(edit universal.moments, times.size, Moment.epoch())
  @parts_to_universal(times, resolver, edit universal.moments, edit statuses)
}

// Shares a long list among the cores. If several parts fail, it fails as the first of them did.
fn Zone.parts_to_universal(
  self,
  times: [LocalTime],
  resolver: Resolver,
  edit moments: [Moment],
  edit statuses: [Status],
) fails ConversionError {
  require times.size > max_short_size, moments.size == times.size, statuses.size == times.size
  proved require resolver.fits(times)
  claim if succeeds {
    every i, local in times {
      @converts(local, @choice_for(resolver, i, local), moments[i], statuses[i])
    }
  }

  claim if fails error { @is_first_fault(times, resolver, 0, error) }

  // Each part keeps its own failure, since a parallel loop that can fail can't have an invariant.
  part_size = part_size_for(times.size)
  var errors = List<ConversionError?>.filled(times.size.ceil_div(part_size), none)
  parallel.each_index(errors.size, part => {
    invariant every later in part..errors.size { errors[later] is none }
    invariant if have_succeeded(errors, part) {
      every i in 0..min(part * part_size, times.size) {
        @converts(times[i], @choice_for(resolver, i, times[i]), moments[i], statuses[i])
      }
    }

    invariant every done in 0..part {
      if errors[done] is some(error) and have_succeeded(errors, done) {
        @is_first_fault(times, resolver, 0, error)
      }
    }

    @part_to_universal(
      part * part_size,
      times.chunk_up_to(part, part_size),
      resolver.part(part, part_size),
      edit moments.chunk_up_to(part, part_size),
      edit statuses.chunk_up_to(part, part_size),
    ) catch error {
      errors[part] = error
    }
  })

  for done, outcome in errors {
    invariant have_succeeded(errors, done)

    if outcome is some(error) { fail error }
  }
}

// Converts one core's part of a long list, which is at `start` in that list.
fn Zone.part_to_universal(
  self,
  start: Size,
  times: [LocalTime],
  resolver: Resolver,
  edit moments: [Moment],
  edit statuses: [Status],
) fails ConversionError {
  require times.size >= block_size, moments.size == times.size, statuses.size == times.size
  proved require resolver.fits(times)
  claim if succeeds {
    every i, local in times {
      @converts(local, @choice_for(resolver, i, local), moments[i], statuses[i])
    }
  }

  claim if fails error { @is_first_fault(times, resolver, start, error) }

  @blocks_to_universal(start, times, resolver, (at, block) => {
    invariant every i in 0..at {
      moments[i].micros() == @reading(times[i], @choice_for(resolver, i, times[i]))
    }

    store_at(edit moments, at, block)
  }, edit statuses)
}

// `put_moments` is given each block's moments in turn, and their index.
simd fn Zone.blocks_to_universal(
  self,
  start: Size,
  times: [LocalTime],
  resolver: Resolver,
  put_moments: fn(Int, [Moment; block_size]),
  edit statuses: [Status],
) fails ConversionError {
  require times.size >= block_size, statuses.size == times.size
  proved require resolver.fits(times)
  claim if succeeds {
    every i, local in times {
      @accepts(local, @choice_for(resolver, i, local)) and statuses[i] == @status_at(Int(local))
    }
  }

  claim if fails error { @is_first_fault(times, resolver, start, error) }

  simd512.enable()
  simd.enable_gathers()
  stretch = @earlier_by_local.stretch_around(times[0].micros())
  var moments = [Moment.epoch(); block_size]
  for next in 0..times.size by block_size {
    invariant every i in 0..min(next, times.size) {
      @accepts(times[i], @choice_for(resolver, i, times[i]))
        and statuses[i] == @status_at(Int(times[i]))
    }

    // The last block may overlap the one before it.
    at = min(next, times.size - block_size)
    end = at + block_size
    prefetch_ahead(times, at)
    if resolver.has_no_marks(at) and @try_ordinary(stretch, times[at..end], edit moments) {
      for i in 0..block_size { statuses[at + i] = :ordinary }
    } else {
      @resolve_block(start, at, times[at..end], resolver, edit moments, edit statuses[at..end])
    }

    put_moments(at, moments)
  }
}

// Converts a block, if all its times are ordinary, in range and in the span. If not, it returns
// false, and the moments mean nothing.
inline fn Zone.try_ordinary(
  self,
  stretch: Stretch,
  times: [LocalTime],
  edit moments: [Moment],
) -> Bool {
  require times.size == block_size, moments.size == block_size
  proved require @earlier_by_local.has_stretch(stretch)
  claim if result {
    every i, local in times { @converts(local, :earlier, moments[i], :ordinary) }
  }

  if status_of(stretch.code) is :ordinary and stretch.covers(times, local => local.micros()) {
    return remove_offsets(times, _ => offset_micros(stretch.code), edit moments)
      and @span.first_outside(moments) is none
  }

  var offsets: [Quarters; block_size] = [0; block_size]
  @earlier_by_local.known_offsets(times, local => local.micros(), edit offsets) == 0
    and remove_offsets(times, i => micros_in(offsets[i]), edit moments)
    and @span.first_outside(moments) is none
}

// Returns whether every moment is in range. Leaving the loop at the first that isn't would keep it
// from being vectorized.
inline fn remove_offsets(
  times: [LocalTime],
  offset: fn(masks.Lane64) -> Int,
  edit moments: [Moment],
) -> Bool {
  require times.size == block_size, moments.size == block_size
  claim result == every i in 0..block_size { moments[i].micros() == times[i].micros() - offset(i) }
  claim every i in 0..block_size {
    moments[i] == (Moment.checked_from_micros(times[i].micros() - offset(i)) else Moment.epoch())
  }

  var lost_bits = [0; 8]
  spec var are_kept = true
  for row in 0..8 {
    for k in 0..8 {
      invariant are_kept == every j in 0..8 { lost_bits[j] == 0 }
      invariant are_kept
        == every i in 0..row * 8 + k { moments[i].micros() == times[i].micros() - offset(i) }

      i = row * 8 + k
      micros = times[i].micros() - offset(i)
      moment = Moment.checked_from_micros(micros) else Moment.epoch()
      proof differences_add_up(lost_bits[k], moment.micros(), micros)
      lost_bits[k] |= moment.micros() ^ micros
      moments[i] = moment
      spec are_kept = are_kept and moment.micros() == micros
    }
  }

  var all = 0
  for k in 0..8 {
    invariant (all == 0) == every j in 0..k { lost_bits[j] == 0 }

    all |= lost_bits[k]
  }

  all == 0
}

// The gathered bits stay zero just as long as every pair of numbers is equal.
proof fn differences_add_up(bits: Int, a: Int, b: Int) {
  require Int.min_value() <= min(bits, min(a, b)), max(bits, max(a, b)) <= Int.max_value()
  claim (bits | (a ^ b) == 0) == (bits == 0 and a == b) by bits
}

fn Resolver.part(self, part: Size, part_size: Size) -> Resolver {
  proved require if self is :markers(all) { 0 < part_size and part * part_size <= all.size }
  claim every i in 0..part_size {
    every status: Status {
      result.choice_for(i, status) == @choice_for(part * part_size + i, status)
    }
  }

  if self is :markers(all) { :markers(all.chunk_up_to(part, part_size)) } else { self }
}

// Says whether no time in the block at `at` is marked as repeated.
inline fn Resolver.has_no_marks(self, at: Size) -> Bool {
  proved require if self is :markers(all) { at + block_size <= all.size }
  claim if result {
    every i in 0..block_size { @choice_for(at + i, :ordinary) is :earlier }
  }

  :markers(all) = self else return true
  markers = all[at..at + block_size]
  masks.bitmask_x64(i => markers[i] is not :once) == 0
}

// Chooses for each time in the block at `at`. An ordinary time has only one moment, which counts as
// the earlier.
inline fn Resolver.choose(self, at: Size, statuses: [Status], edit choices: [Choice; block_size]) {
  require statuses.size == block_size
  proved require if self is :markers(all) { at + block_size <= all.size }
  claim every i in 0..block_size { choices[i] == @choice_for(at + i, statuses[i]) }

  match self {
    :policy(policy) => for i in 0..block_size { choices[i] = policy.choose(statuses[i]) }
    :markers(all) => {
      markers = all[at..at + block_size]
      for i in 0..block_size { choices[i] = markers[i].choose(statuses[i]) }
    }
  }
}

inline fn Policy.choose(self, status: Status) -> Choice {
  if status is :repeated { @repeated } else if status is :skipped { @skipped } else { :earlier }
}

inline fn Occurrence.choose(self, status: Status) -> Choice {
  fits = if self is :once { status is :ordinary } else { status is :repeated }
  if not fits { :reject } else if self is :second { :later } else { :earlier }
}

// Converts any block. It's at `at` in a part, which is at `start` in the caller's list.
simd fn Zone.resolve_block(
  self,
  start: Size,
  at: Size,
  times: [LocalTime],
  resolver: Resolver,
  edit moments: [Moment],
  edit statuses: [Status],
) fails ConversionError {
  require times.size == block_size, moments.size == block_size, statuses.size == block_size
  proved require if resolver is :markers(all) { at + block_size <= all.size }
  claim if succeeds {
    every i, local in times {
      @converts(local, @choice_for(resolver, at + i, local), moments[i], statuses[i])
    }
  }

  claim if fails error {
    index = error.index() - start - at
    0 <= index < block_size
      and @is_fault(times[index], @choice_for(resolver, at + index, times[index]), error)
      and every i in 0..index { @accepts(times[i], @choice_for(resolver, at + i, times[i])) }
  }

  simd512.enable()
  simd.enable_gathers()
  var codes = @earlier_by_local.look_up(times, local => local.micros())
  var choices = [Choice.earlier; block_size]
  for i in 0..block_size { statuses[i] = status_of(codes[i]) }
  resolver.choose(at, statuses, edit choices)

  later = masks.bitmask_x64(i => choices[i] is :later)
  @later_by_local.replace_codes(times, local => local.micros(), later, edit codes)

  is_in_range = remove_offsets(times, i => offset_micros(codes[i]), edit moments)
  rejected = masks.bitmask_x64(i => choices[i] is :reject)
  if is_in_range and rejected == 0 and @span.first_outside(moments) is none { return }
  for i, local in times {
    invariant every j in 0..i { @converts(times[j], choices[j], moments[j], statuses[j]) }

    if choices[i] is :reject { fail rejection(statuses[i], start + at + i) }
    if moments[i].micros() != local.micros() - offset_micros(codes[i]) {
      fail :out_of_range(start + at + i)
    }

    if not @span.has(moments[i]) { fail :outside_span(start + at + i) }
  }
}

fn rejection(status: Status, index: Int) -> ConversionError {
  match status {
    :ordinary => :not_repeated(index)
    :repeated => :repeated(index)
    :skipped => :skipped(index)
  }
}
