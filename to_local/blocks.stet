// Takes blocks of moments to local time. to_universal/blocks.stet has the same steps.

part of localtime

// `put_times` is given each block's local times in turn, and their index. That's an Int, since a
// closure's invariant can't name a Size.
simd fn Zone.blocks_to_local(
  self,
  start: Size,
  moments: [Moment],
  business: BusinessHours,
  put_times: fn(Int, [LocalTime; block_size]),
  edit occurrences: [Occurrence],
  edit weekdays: [Weekday],
  edit hours: [u8],
  edit is_open: [Bool],
) fails ConversionError {
  require moments.size >= block_size, occurrences.size == moments.size
  require weekdays.size == moments.size, hours.size == moments.size, is_open.size == moments.size
  claim if succeeds {
    every i, moment in moments {
      @covers(moment.micros())
        and @describes(moment, business, occurrences[i], weekdays[i], hours[i], is_open[i])
    }
  }

  claim if fails error { @is_first_outside(moments, start, error) }

  simd512.enable()
  simd.enable_gathers()
  stretch = @by_moment.stretch_around(moments[0].micros())
  var times = [LocalTime(0); block_size], slot = Slot {}
  for next in 0..moments.size by block_size {
    invariant slot.is_right(business)
    invariant every i in 0..min(next, moments.size) {
      @covers(moments[i].micros())
        and @describes(moments[i], business, occurrences[i], weekdays[i], hours[i], is_open[i])
    }

    // The last block may overlap the one before it.
    at = min(next, moments.size - block_size)
    end = at + block_size
    prefetch_ahead(moments, at)
    if @span.first_outside(moments[at..end]) is some(i) { fail :outside_span(start + at + i) }

    if not @try_block_to_local(stretch, moments[at..end], edit times, edit occurrences[at..end]) {
      @any_block_to_local(moments[at..end], edit times, edit occurrences[at..end])
    }

    put_times(at, times)

    // In a busy, sorted log, a block is usually in the same slot as the one before. This tests the
    // moments, because reading one of the local times back would wait for all of them to be stored.
    is_brief = (moments[end - 1] - moments[at]).abs() < 30m
    if is_brief and slot.covers(times) {
      slot.fill(edit weekdays[at..end], edit hours[at..end], edit is_open[at..end])
      continue
    }

    describe_times(
      times,
      business,
      edit weekdays[at..end],
      edit hours[at..end],
      edit is_open[at..end],
    )
    if is_brief and not slot.has(times[block_size - 1]) {
      slot = Slot.around(times[block_size - 1], business)
    }
  }
}

// Converts a block, if it's all in the stretch or the buckets know all its offsets. If not, it
// returns false, and the results mean nothing.
inline fn Zone.try_block_to_local(
  self,
  stretch: Stretch,
  moments: [Moment],
  edit times: [LocalTime],
  edit occurrences: [Occurrence],
) -> Bool {
  require moments.size == block_size, times.size == block_size, occurrences.size == block_size
  proved require @by_moment.has_stretch(stretch)
  claim if result {
    every i, moment in moments {
      times[i] == @time_at(moment) and occurrences[i] == @marker_at(moment.micros())
    }
  }

  if stretch.covers(moments, moment => moment.micros()) {
    for i in 0..block_size { times[i] = local_time_of(moments[i], stretch.code) }
    for i in 0..block_size { occurrences[i] = occurrence_of(stretch.code) }
    return true
  }

  var offsets: [Quarters; block_size] = [0; block_size]
  if @by_moment.known_offsets(moments, moment => moment.micros(), edit offsets) != 0 {
    return false
  }

  for i in 0..block_size {
    times[i] = LocalTime(moments[i].micros() + micros_in(offsets[i]))
  }

  for i in 0..block_size { occurrences[i] = :once }
  true
}

// Converts any block. It's rarely needed, so it's kept out of the loop over blocks.
simd fn Zone.any_block_to_local(
  self,
  moments: [Moment],
  edit times: [LocalTime],
  edit occurrences: [Occurrence],
) {
  require moments.size == block_size, times.size == block_size, occurrences.size == block_size
  claim every i, moment in moments {
    times[i] == @time_at(moment) and occurrences[i] == @marker_at(moment.micros())
  }

  simd512.enable()
  simd.enable_gathers()
  codes = @by_moment.look_up(moments, moment => moment.micros())
  for i in 0..block_size { times[i] = local_time_of(moments[i], codes[i]) }
  for i in 0..block_size { occurrences[i] = occurrence_of(codes[i]) }
}
