// Takes blocks of local times to universal time. to_local/blocks.stet has the same steps.

part of localtime

// `put_moments` is given each block's moments in turn, and their index.
simd fn Zone.blocks_to_universal(
  self,
  start: Size,
  times: [LocalTime],
  resolver: Resolver,
  put_moments: fn(Int, [Moment; block_size]),
  edit statuses: [Status],
) fails ConversionError {
  require times.size >= block_size, statuses.size == times.size
  proved require resolver.fits(times)
  claim if succeeds {
    every i, local in times {
      @accepts(local, @choice_for(resolver, i, local)) and statuses[i] == @status_at(Int(local))
    }
  }

  claim if fails error { @is_first_fault(times, resolver, start, error) }

  simd512.enable()
  simd.enable_gathers()
  stretch = @earlier_by_local.stretch_around(times[0].micros())
  var moments = [Moment.epoch(); block_size]
  for next in 0..times.size by block_size {
    invariant every i in 0..min(next, times.size) {
      @accepts(times[i], @choice_for(resolver, i, times[i]))
        and statuses[i] == @status_at(Int(times[i]))
    }

    // The last block may overlap the one before it.
    at = min(next, times.size - block_size)
    end = at + block_size
    prefetch_ahead(times, at)
    if resolver.has_no_marks(at)
        and @try_block_to_universal(stretch, times[at..end], edit moments) {
      for i in 0..block_size { statuses[at + i] = :ordinary }
    } else {
      @any_block_to_universal(
        start,
        at,
        times[at..end],
        resolver,
        edit moments,
        edit statuses[at..end],
      )
    }

    put_moments(at, moments)
  }
}

// Converts a block, if all its times are ordinary, in range and in the span. If not, it returns
// false, and the moments mean nothing.
inline fn Zone.try_block_to_universal(
  self,
  stretch: Stretch,
  times: [LocalTime],
  edit moments: [Moment],
) -> Bool {
  require times.size == block_size, moments.size == block_size
  proved require @earlier_by_local.has_stretch(stretch)
  claim if result {
    every i, local in times { @converts(local, :earlier, moments[i], :ordinary) }
  }

  if status_of(stretch.code) is :ordinary and stretch.covers(times, local => local.micros()) {
    return remove_offsets(times, _ => offset_micros(stretch.code), edit moments)
      and @span.first_outside(moments) is none
  }

  var offsets: [Quarters; block_size] = [0; block_size]
  @earlier_by_local.known_offsets(times, local => local.micros(), edit offsets) == 0
    and remove_offsets(times, i => micros_in(offsets[i]), edit moments)
    and @span.first_outside(moments) is none
}

// Converts any block. It's rarely needed, so it's kept out of the loop over blocks. The block is at
// `at` in a part, which is at `start` in the caller's list.
simd fn Zone.any_block_to_universal(
  self,
  start: Size,
  at: Size,
  times: [LocalTime],
  resolver: Resolver,
  edit moments: [Moment],
  edit statuses: [Status],
) fails ConversionError {
  require times.size == block_size, moments.size == block_size, statuses.size == block_size
  proved require if resolver is :markers(all) { at + block_size <= all.size }
  claim if succeeds {
    every i, local in times {
      @converts(local, @choice_for(resolver, at + i, local), moments[i], statuses[i])
    }
  }

  claim if fails error {
    index = error.index() - start - at
    0 <= index < block_size
      and @is_fault(times[index], @choice_for(resolver, at + index, times[index]), error)
      and every i in 0..index { @accepts(times[i], @choice_for(resolver, at + i, times[i])) }
  }

  simd512.enable()
  simd.enable_gathers()
  var codes = @earlier_by_local.look_up(times, local => local.micros())
  var choices = [Choice.earlier; block_size]
  for i in 0..block_size { statuses[i] = status_of(codes[i]) }
  resolver.choose(at, statuses, edit choices)

  later = masks.bitmask_x64(i => choices[i] is :later)
  @later_by_local.replace_codes(times, local => local.micros(), later, edit codes)

  is_in_range = remove_offsets(times, i => offset_micros(codes[i]), edit moments)
  rejected = masks.bitmask_x64(i => choices[i] is :reject)
  if is_in_range and rejected == 0 and @span.first_outside(moments) is none { return }
  for i, local in times {
    invariant every j in 0..i { @converts(times[j], choices[j], moments[j], statuses[j]) }

    if choices[i] is :reject { fail rejection(statuses[i], start + at + i) }
    if moments[i].micros() != local.micros() - offset_micros(codes[i]) {
      fail :out_of_range(start + at + i)
    }

    if not @span.has(moments[i]) { fail :outside_span(start + at + i) }
  }
}

fn rejection(status: Status, index: Int) -> ConversionError {
  match status {
    :ordinary => :not_repeated(index)
    :repeated => :repeated(index)
    :skipped => :skipped(index)
  }
}

// Returns whether every moment is in range. Leaving the loop at the first that isn't would keep it
// from being vectorized.
inline fn remove_offsets(
  times: [LocalTime],
  offset: fn(masks.Lane64) -> Int,
  edit moments: [Moment],
) -> Bool {
  require times.size == block_size, moments.size == block_size
  claim result == every i in 0..block_size { moments[i].micros() == times[i].micros() - offset(i) }
  claim every i in 0..block_size {
    moments[i] == (Moment.checked_from_micros(times[i].micros() - offset(i)) else Moment.epoch())
  }

  var lost_bits = [0; 8]
  spec var are_kept = true
  for row in 0..8 {
    for k in 0..8 {
      invariant are_kept == every j in 0..8 { lost_bits[j] == 0 }
      invariant are_kept
        == every i in 0..row * 8 + k { moments[i].micros() == times[i].micros() - offset(i) }

      i = row * 8 + k
      micros = times[i].micros() - offset(i)
      moment = Moment.checked_from_micros(micros) else Moment.epoch()
      proof differences_add_up(lost_bits[k], moment.micros(), micros)
      lost_bits[k] |= moment.micros() ^ micros
      moments[i] = moment
      spec are_kept = are_kept and moment.micros() == micros
    }
  }

  var all = 0
  for k in 0..8 {
    invariant (all == 0) == every j in 0..k { lost_bits[j] == 0 }

    all |= lost_bits[k]
  }

  all == 0
}

// The gathered bits stay zero just as long as every pair of numbers is equal.
proof fn differences_add_up(bits: Int, a: Int, b: Int) {
  require Int.min_value() <= min(bits, min(a, b)), max(bits, max(a, b)) <= Int.max_value()
  claim (bits | (a ^ b) == 0) == (bits == 0 and a == b) by bits
}
