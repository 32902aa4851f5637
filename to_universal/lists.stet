// Takes a list of local times of any length to universal time, a block at a time.
// to_local/lists.stet has the same steps.

part of localtime

// Converts a list of any length. One that's shorter than a block is padded.
fn Zone.list_to_universal(
  self,
  times: [LocalTime],
  resolver: Resolver,
  edit universal: UniversalTimes,
) fails ConversionError {
  proved require resolver.fits(times)
  claim if succeeds { @are_moments(times, resolver, universal) }
  claim if fails error { @is_first_fault(times, resolver, 0, error) }
  claim if fails {
    universal.moments.is_empty() and universal.statuses.is_empty()
  }

  {
    if times.size >= block_size { return @fill_universal(times, resolver, edit universal) }
    if times.size > 0 { @padded_to_universal(times, resolver, edit universal) }
  } catch error {
    // Some of these are guesses, and some are left from an earlier call.
    universal.truncate(0)
    fail error
  }

  universal.truncate(times.size)
}

// The padding repeats the last time and its marker, so it's never the first to fail.
fn Zone.padded_to_universal(
  self,
  times: [LocalTime],
  resolver: Resolver,
  edit universal: UniversalTimes,
) fails ConversionError {
  require 1 <= times.size <= block_size
  proved require resolver.fits(times)
  claim if succeeds {
    universal.moments.size == block_size and universal.statuses.size == block_size
  }

  claim if succeeds {
    every i, local in times {
      @converts(local, @choice_for(resolver, i, local), universal.moments[i], universal.statuses[i])
    }
  }

  claim if fails error { @is_first_fault(times, resolver, 0, error) }

  match resolver {
    :policy(_) => @fill_universal(padded(times), resolver, edit universal)
    :markers(all) => @fill_universal(padded(times), :markers(padded(all)), edit universal)
  }
}

// Converts a list that holds a block. A short one stays on this core, and a long one is shared.
fn Zone.fill_universal(self, times: [LocalTime], resolver: Resolver, edit universal: UniversalTimes)
    fails ConversionError {
  require times.size >= block_size
  proved require resolver.fits(times)
  claim if succeeds { @are_moments(times, resolver, universal) }
  claim if fails error { @is_first_fault(times, resolver, 0, error) }

  resize(edit universal.statuses, times.size, Status.ordinary)
  edit statuses = universal.statuses[..]
  if times.size <= max_short_size {
    universal.moments.clear()
    universal.moments.reserve_exact(times.size)
    return @blocks_to_universal(0, times, resolver, (at, block) => {
      invariant every i, moment in universal.moments {
        moment.micros() == @reading(times[i], @choice_for(resolver, i, times[i]))
      }

      append_at(edit universal.moments, at, block)
    }, edit statuses)
  }

  resize(edit universal.moments, times.size, Moment.epoch())
  @parts_to_universal(times, resolver, edit universal.moments, edit statuses)
}

// Shares a long list among the cores. If several parts fail, it fails as the first of them did.
fn Zone.parts_to_universal(
  self,
  times: [LocalTime],
  resolver: Resolver,
  edit moments: [Moment],
  edit statuses: [Status],
) fails ConversionError {
  require times.size > max_short_size, moments.size == times.size, statuses.size == times.size
  proved require resolver.fits(times)
  claim if succeeds {
    every i, local in times {
      @converts(local, @choice_for(resolver, i, local), moments[i], statuses[i])
    }
  }

  claim if fails error { @is_first_fault(times, resolver, 0, error) }

  // Each part keeps its own failure, since a parallel loop that can fail can't have an invariant.
  part_size = part_size_for(times.size)
  var errors = List<ConversionError?>.filled(times.size.ceil_div(part_size), none)
  parallel.each_index(errors.size, part => {
    invariant every later in part..errors.size { errors[later] is none }
    invariant if have_succeeded(errors, part) {
      every i in 0..min(part * part_size, times.size) {
        @converts(times[i], @choice_for(resolver, i, times[i]), moments[i], statuses[i])
      }
    }

    invariant every done in 0..part {
      if errors[done] is some(error) and have_succeeded(errors, done) {
        @is_first_fault(times, resolver, 0, error)
      }
    }

    @part_to_universal(
      part * part_size,
      times.chunk_up_to(part, part_size),
      resolver.part(part, part_size),
      edit moments.chunk_up_to(part, part_size),
      edit statuses.chunk_up_to(part, part_size),
    ) catch error {
      errors[part] = error
    }
  })

  fail_with_first(errors)
}

// Converts one core's part of a long list, which is at `start` in that list.
fn Zone.part_to_universal(
  self,
  start: Size,
  times: [LocalTime],
  resolver: Resolver,
  edit moments: [Moment],
  edit statuses: [Status],
) fails ConversionError {
  require times.size >= block_size, moments.size == times.size, statuses.size == times.size
  proved require resolver.fits(times)
  claim if succeeds {
    every i, local in times {
      @converts(local, @choice_for(resolver, i, local), moments[i], statuses[i])
    }
  }

  claim if fails error { @is_first_fault(times, resolver, start, error) }

  @blocks_to_universal(start, times, resolver, (at, block) => {
    invariant every i in 0..at {
      moments[i].micros() == @reading(times[i], @choice_for(resolver, i, times[i]))
    }

    store_at(edit moments, at, block)
  }, edit statuses)
}
