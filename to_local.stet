// From universal time to local time.

part of localtime

// The repeat marker. When clocks go back they show some times twice, and this says which of the two
// a moment is. For all other times it's `once`.
pub type Occurrence = once | first | second

// Item i of each list is about timestamp i. `hours` are from 0 to 23.
pub data LocalTimes {
  times: List<LocalTime> = [],
  occurrences: List<Occurrence> = [],
  weekdays: List<Weekday> = [],
  hours: List<u8> = [],
  in_business_hours: List<Bool> = [],
}

fn LocalTimes.truncate(edit self, size: Size) {
  @times.truncate(size)
  @occurrences.truncate(size)
  @weekdays.truncate(size)
  @hours.truncate(size)
  @in_business_hours.truncate(size)
}

// Says that `local` has the right answers for these moments, and nothing else.
pub spec fn Zone.are_local_times(
  self,
  moments: [Moment],
  business: BusinessHours,
  local: LocalTimes,
) -> Bool {
  local.times.size == moments.size
    and local.occurrences.size == moments.size
    and local.weekdays.size == moments.size
    and local.hours.size == moments.size
    and local.in_business_hours.size == moments.size
    and every i, moment in moments {
      @covers(moment.micros())
        and local.times[i] == @time_at(moment)
        and @describes(
          moment,
          business,
          local.occurrences[i],
          local.weekdays[i],
          local.hours[i],
          local.in_business_hours[i],
        )
    }
}

pub spec fn Zone.describes(
  self,
  moment: Moment,
  business: BusinessHours,
  occurrence: Occurrence,
  weekday: Weekday,
  hour: u8,
  is_open: Bool,
) -> Bool {
  opaque

  occurrence == @marker_at(moment.micros())
    and is_placed(@time_at(moment), business, weekday, hour, is_open)
}

// Says that an error is about the first moment that's outside the span. `moments` are at `start` in
// the caller's list.
spec fn Zone.is_first_outside(self, moments: [Moment], start: Int, error: ConversionError) -> Bool {
  index = error.index() - start
  error is :outside_span(_)
    and 0 <= index < moments.size
    and not @covers(moments[index].micros())
    and every i in 0..index { @covers(moments[i].micros()) }
}

// Returns the local time of each moment, and where it falls in the week. The moments may be in any
// order. It only fails if one is outside the span.
pub fn Zone.to_local(self, moments: [Moment], business: BusinessHours) -> LocalTimes
    fails ConversionError {
  claim if succeeds { @are_local_times(moments, business, result) }
  claim if fails error { @is_first_outside(moments, 0, error) }

  var local = LocalTimes {}
  @to_local_into(moments, business, edit local)
  local
}

// Like `to_local`, but replaces what's in `local`, and reuses its memory. If it fails, it leaves
// that empty.
pub fn Zone.to_local_into(self, moments: [Moment], business: BusinessHours, edit local: LocalTimes)
    fails ConversionError {
  claim if succeeds { @are_local_times(moments, business, local) }
  claim if fails error { @is_first_outside(moments, 0, error) }
  claim if fails { local == LocalTimes {} }

  {
    if moments.size >= block_size { return @fill_local(moments, business, edit local) }
    if moments.size > 0 { @fill_local(padded(moments), business, edit local) }
  } catch error {
    local.truncate(0)
    fail error
  }

  local.truncate(moments.size)
}

fn Zone.fill_local(self, moments: [Moment], business: BusinessHours, edit local: LocalTimes)
    fails ConversionError {
  require moments.size >= block_size
  claim if succeeds { @are_local_times(moments, business, local) }
  claim if fails error { @is_first_outside(moments, 0, error) }

  resize(edit local.occurrences, moments.size, Occurrence.once)
  resize(edit local.weekdays, moments.size, Weekday.monday)
  resize(edit local.hours, moments.size, u8(0))
  resize(edit local.in_business_hours, moments.size, false)

  edit occurrences = local.occurrences[..]
  edit weekdays = local.weekdays[..]
  edit hours = local.hours[..]
  edit is_open = local.in_business_hours[..]
  if moments.size <= max_short_size {
    local.times.clear()
    local.times.reserve_exact(moments.size)
    return @blocks_to_local(
      0,
      moments,
      business,
      (at, block) => {
        invariant every i, time in local.times { time == @time_at(moments[i]) }

        append_at(edit local.times, at, block)
      },
      edit occurrences,
      edit weekdays,
      edit hours,
      edit is_open,
    )
  }

  resize(edit local.times, moments.size, LocalTime(0))
  edit times = local.times[..]

  // Each part keeps its own failure, since a parallel loop that can fail can't have an invariant.
  part_size = part_size_for(moments.size)
  var errors = List<ConversionError?>.filled(moments.size.ceil_div(part_size), none)
  parallel.each_index(errors.size, part => {
    invariant if have_succeeded(errors, part) {
      every i in 0..min(part * part_size, moments.size) {
        @covers(moments[i].micros())
          and times[i] == @time_at(moments[i])
          and @describes(moments[i], business, occurrences[i], weekdays[i], hours[i], is_open[i])
      }
    }

    invariant every done in 0..part {
      if errors[done] is some(error) and have_succeeded(errors, done) {
        @is_first_outside(moments, 0, error)
      }
    }

    @part_to_local(
      part * part_size,
      moments.chunk_up_to(part, part_size),
      business,
      edit times.chunk_up_to(part, part_size),
      edit occurrences.chunk_up_to(part, part_size),
      edit weekdays.chunk_up_to(part, part_size),
      edit hours.chunk_up_to(part, part_size),
      edit is_open.chunk_up_to(part, part_size),
    ) catch error {
      errors[part] = error
    }
  })

  for outcome in errors {
    if outcome is some(error) { fail error }
  }
}

// Converts one core's part of a long list, which is at `start` in that list.
fn Zone.part_to_local(
  self,
  start: Size,
  moments: [Moment],
  business: BusinessHours,
  edit times: [LocalTime],
  edit occurrences: [Occurrence],
  edit weekdays: [Weekday],
  edit hours: [u8],
  edit is_open: [Bool],
) fails ConversionError {
  require moments.size >= block_size, times.size == moments.size, occurrences.size == moments.size
  require weekdays.size == moments.size, hours.size == moments.size, is_open.size == moments.size
  claim if succeeds {
    every i, moment in moments {
      @covers(moment.micros())
        and times[i] == @time_at(moment)
        and @describes(moment, business, occurrences[i], weekdays[i], hours[i], is_open[i])
    }
  }

  claim if fails error { @is_first_outside(moments, start, error) }

  @blocks_to_local(
    start,
    moments,
    business,
    (at, block) => {
      invariant every i in 0..at { times[i] == @time_at(moments[i]) }

      store_at(edit times, at, block)
    },
    edit occurrences,
    edit weekdays,
    edit hours,
    edit is_open,
  )
}

// `put_times` is given each block's local times in turn, and their index. That's an Int, since a
// closure's invariant can't name a Size.
simd fn Zone.blocks_to_local(
  self,
  start: Size,
  moments: [Moment],
  business: BusinessHours,
  put_times: fn(Int, [LocalTime; block_size]),
  edit occurrences: [Occurrence],
  edit weekdays: [Weekday],
  edit hours: [u8],
  edit is_open: [Bool],
) fails ConversionError {
  require moments.size >= block_size, occurrences.size == moments.size
  require weekdays.size == moments.size, hours.size == moments.size, is_open.size == moments.size
  claim if succeeds {
    every i, moment in moments {
      @covers(moment.micros())
        and @describes(moment, business, occurrences[i], weekdays[i], hours[i], is_open[i])
    }
  }

  claim if fails error { @is_first_outside(moments, start, error) }

  simd512.enable()
  simd.enable_gathers()
  stretch = @by_moment.stretch_around(moments[0].micros())
  var times = [LocalTime(0); block_size], slot = Slot {}
  for next in 0..moments.size by block_size {
    invariant slot.is_right(business)
    invariant every i in 0..min(next, moments.size) {
      @covers(moments[i].micros())
        and @describes(moments[i], business, occurrences[i], weekdays[i], hours[i], is_open[i])
    }

    // The last block may overlap the one before it.
    at = min(next, moments.size - block_size)
    end = at + block_size
    prefetch_ahead(moments, at)
    if @span.first_outside(moments[at..end]) is some(i) { fail :outside_span(start + at + i) }

    @apply_offsets(stretch, moments[at..end], edit times, edit occurrences[at..end])
    put_times(at, times)

    // In a busy, sorted log, a block is usually in the same slot as the one before. This tests the
    // moments, because reading one of the local times back would wait for all of them to be stored.
    is_brief = (moments[end - 1] - moments[at]).abs() < 30m
    if is_brief and slot.covers(times) {
      slot.fill(edit weekdays[at..end], edit hours[at..end], edit is_open[at..end])
      continue
    }

    place_in_week(
      times,
      business,
      edit weekdays[at..end],
      edit hours[at..end],
      edit is_open[at..end],
    )
    if is_brief and not slot.has(times[block_size - 1]) {
      slot = Slot.around(times[block_size - 1], business)
    }
  }
}

inline fn Zone.apply_offsets(
  self,
  stretch: Stretch,
  moments: [Moment],
  edit times: [LocalTime],
  edit occurrences: [Occurrence],
) {
  require moments.size == block_size, times.size == block_size, occurrences.size == block_size
  proved require @by_moment.has_stretch(stretch)
  claim every i, moment in moments {
    times[i] == @time_at(moment) and occurrences[i] == @marker_at(moment.micros())
  }

  if stretch.covers(moments, moment => moment.micros()) {
    for i in 0..block_size { times[i] = local_time_of(moments[i], stretch.code) }
    for i in 0..block_size { occurrences[i] = occurrence_of(stretch.code) }
    return
  }

  var offsets: [Quarters; block_size] = [0; block_size]
  if @by_moment.known_offsets(moments, moment => moment.micros(), edit offsets) != 0 {
    return @apply_near_change(moments, edit times, edit occurrences)
  }

  for i in 0..block_size {
    times[i] = LocalTime(moments[i].micros() + micros_in(offsets[i]))
  }

  for i in 0..block_size { occurrences[i] = :once }
}

// Takes any block. It's rarely needed, so it's kept out of the loop over blocks.
simd fn Zone.apply_near_change(
  self,
  moments: [Moment],
  edit times: [LocalTime],
  edit occurrences: [Occurrence],
) {
  require moments.size == block_size, times.size == block_size, occurrences.size == block_size
  claim every i, moment in moments {
    times[i] == @time_at(moment) and occurrences[i] == @marker_at(moment.micros())
  }

  simd512.enable()
  simd.enable_gathers()
  codes = @by_moment.look_up(moments, moment => moment.micros())
  for i in 0..block_size { times[i] = local_time_of(moments[i], codes[i]) }
  for i in 0..block_size { occurrences[i] = occurrence_of(codes[i]) }
}
