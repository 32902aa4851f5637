// Takes a list of moments of any length to local time, a block at a time. to_universal/lists.stet
// has the same steps.

part of localtime

// Converts a list of any length. One that's shorter than a block is padded.
fn Zone.list_to_local(self, moments: [Moment], business: BusinessHours, edit local: LocalTimes)
    fails ConversionError {
  claim if succeeds { @are_local_times(moments, business, local) }
  claim if fails error { @is_first_outside(moments, 0, error) }
  claim if fails { local == LocalTimes {} }

  {
    if moments.size >= block_size { return @fill_local(moments, business, edit local) }
    if moments.size > 0 { @padded_to_local(moments, business, edit local) }
  } catch error {
    // Some of these are new, and some are left from an earlier call.
    local.truncate(0)
    fail error
  }

  local.truncate(moments.size)
}

// The padding repeats the last moment, so it's never the first to fail.
fn Zone.padded_to_local(self, moments: [Moment], business: BusinessHours, edit local: LocalTimes)
    fails ConversionError {
  require 1 <= moments.size <= block_size
  claim if succeeds { @are_local_times(padded(moments), business, local) }
  claim if fails error { @is_first_outside(moments, 0, error) }

  @fill_local(padded(moments), business, edit local)
}

// Converts a list that holds a block. A short one stays on this core, and a long one is shared.
fn Zone.fill_local(self, moments: [Moment], business: BusinessHours, edit local: LocalTimes)
    fails ConversionError {
  require moments.size >= block_size
  claim if succeeds { @are_local_times(moments, business, local) }
  claim if fails error { @is_first_outside(moments, 0, error) }

  resize(edit local.occurrences, moments.size, Occurrence.once)
  resize(edit local.weekdays, moments.size, Weekday.monday)
  resize(edit local.hours, moments.size, u8(0))
  resize(edit local.in_business_hours, moments.size, false)

  edit occurrences = local.occurrences[..]
  edit weekdays = local.weekdays[..]
  edit hours = local.hours[..]
  edit is_open = local.in_business_hours[..]
  if moments.size <= max_short_size {
    local.times.clear()
    local.times.reserve_exact(moments.size)
    return @blocks_to_local(
      0,
      moments,
      business,
      (at, block) => {
        invariant every i, time in local.times { time == @time_at(moments[i]) }

        append_at(edit local.times, at, block)
      },
      edit occurrences,
      edit weekdays,
      edit hours,
      edit is_open,
    )
  }

  resize(edit local.times, moments.size, LocalTime(0))
  @parts_to_local(
    moments,
    business,
    edit local.times,
    edit occurrences,
    edit weekdays,
    edit hours,
    edit is_open,
  )
}

// Shares a long list among the cores. If several parts fail, it fails as the first of them did.
fn Zone.parts_to_local(
  self,
  moments: [Moment],
  business: BusinessHours,
  edit times: [LocalTime],
  edit occurrences: [Occurrence],
  edit weekdays: [Weekday],
  edit hours: [u8],
  edit is_open: [Bool],
) fails ConversionError {
  require moments.size > max_short_size,
    times.size == moments.size,
    occurrences.size == moments.size
  require weekdays.size == moments.size, hours.size == moments.size, is_open.size == moments.size
  claim if succeeds {
    every i, moment in moments {
      @covers(moment.micros())
        and times[i] == @time_at(moment)
        and @describes(moment, business, occurrences[i], weekdays[i], hours[i], is_open[i])
    }
  }

  claim if fails error { @is_first_outside(moments, 0, error) }

  // Each part keeps its own failure, since a parallel loop that can fail can't have an invariant.
  part_size = part_size_for(moments.size)
  var errors = List<ConversionError?>.filled(moments.size.ceil_div(part_size), none)
  parallel.each_index(errors.size, part => {
    invariant if have_succeeded(errors, part) {
      every i in 0..min(part * part_size, moments.size) {
        @covers(moments[i].micros())
          and times[i] == @time_at(moments[i])
          and @describes(moments[i], business, occurrences[i], weekdays[i], hours[i], is_open[i])
      }
    }

    invariant every done in 0..part {
      if errors[done] is some(error) and have_succeeded(errors, done) {
        @is_first_outside(moments, 0, error)
      }
    }

    @part_to_local(
      part * part_size,
      moments.chunk_up_to(part, part_size),
      business,
      edit times.chunk_up_to(part, part_size),
      edit occurrences.chunk_up_to(part, part_size),
      edit weekdays.chunk_up_to(part, part_size),
      edit hours.chunk_up_to(part, part_size),
      edit is_open.chunk_up_to(part, part_size),
    ) catch error {
      errors[part] = error
    }
  })

  fail_with_first(errors)
}

// Converts one core's part of a long list, which is at `start` in that list.
fn Zone.part_to_local(
  self,
  start: Size,
  moments: [Moment],
  business: BusinessHours,
  edit times: [LocalTime],
  edit occurrences: [Occurrence],
  edit weekdays: [Weekday],
  edit hours: [u8],
  edit is_open: [Bool],
) fails ConversionError {
  require moments.size >= block_size, times.size == moments.size, occurrences.size == moments.size
  require weekdays.size == moments.size, hours.size == moments.size, is_open.size == moments.size
  claim if succeeds {
    every i, moment in moments {
      @covers(moment.micros())
        and times[i] == @time_at(moment)
        and @describes(moment, business, occurrences[i], weekdays[i], hours[i], is_open[i])
    }
  }

  claim if fails error { @is_first_outside(moments, start, error) }

  @blocks_to_local(
    start,
    moments,
    business,
    (at, block) => {
      invariant every i in 0..at { times[i] == @time_at(moments[i]) }

      store_at(edit times, at, block)
    },
    edit occurrences,
    edit weekdays,
    edit hours,
    edit is_open,
  )
}
