// The words in which the calls' claims say how local times are converted back. None of this is
// compiled.

part of localtime

// Says that `universal` has the right answers for these times, and nothing else.
spec fn Zone.are_moments(
  self,
  times: [LocalTime],
  resolver: Resolver,
  universal: UniversalTimes,
) -> Bool {
  resolver.fits(times)
    and universal.moments.size == times.size
    and universal.statuses.size == times.size
    and every i, local in times {
      @converts(local, @choice_for(resolver, i, local), universal.moments[i], universal.statuses[i])
    }
}

// Says that an error is about the first time that can't be converted. `times` are at `start` in the
// caller's list.
spec fn Zone.is_first_fault(
  self,
  times: [LocalTime],
  resolver: Resolver,
  start: Int,
  error: ConversionError,
) -> Bool {
  index = error.index() - start
  0 <= index < times.size
    and @is_fault(times[index], @choice_for(resolver, index, times[index]), error)
    and every i in 0..index { @accepts(times[i], @choice_for(resolver, i, times[i])) }
}

// Lists of different sizes are refused ahead of any fault in a single time.
spec fn Zone.is_restore_fault(
  self,
  times: [LocalTime],
  markers: [Occurrence],
  error: ConversionError,
) -> Bool {
  if markers.size == times.size { return @is_first_fault(times, :markers(markers), 0, error) }
  error is :counts_differ(time_count, marker_count)
    and time_count == times.size
    and marker_count == markers.size
}

spec fn Zone.converts(
  self,
  local: LocalTime,
  choice: Choice,
  moment: Moment,
  status: Status,
) -> Bool {
  @accepts(local, choice)
    and moment.micros() == @reading(local, choice)
    and status == @status_at(Int(local))
}

spec fn Zone.accepts(self, local: LocalTime, choice: Choice) -> Bool {
  opaque

  moment = @reading(local, choice)
  choice is not :reject and is_moment(moment) and @covers(moment)
}

spec fn is_moment(micros: Int) -> Bool { -(1 << 59) <= micros <= 1 << 59 }

spec fn Zone.reading(self, local: LocalTime, choice: Choice) -> Int {
  opaque

  if choice is :later { @later_at(Int(local)) } else { @earlier_at(Int(local)) }
}

spec fn Zone.is_fault(self, local: LocalTime, choice: Choice, error: ConversionError) -> Bool {
  opaque

  moment = @reading(local, choice)
  match error {
    :repeated(_) => choice is :reject and @status_at(Int(local)) is :repeated
    :skipped(_) => choice is :reject and @status_at(Int(local)) is :skipped
    :not_repeated(_) => choice is :reject and @status_at(Int(local)) is :ordinary
    :out_of_range(_) => choice is not :reject and not is_moment(moment)
    :outside_span(_) => choice is not :reject and is_moment(moment) and not @covers(moment)
    :counts_differ(_, _) => false
  }
}

// What the caller asked for, for the time at an index.
spec fn Zone.choice_for(self, resolver: Resolver, index: Int, local: LocalTime) -> Choice {
  resolver.choice_for(index, @status_at(Int(local)))
}

spec fn Resolver.choice_for(self, index: Int, status: Status) -> Choice {
  opaque

  match self {
    :policy(policy) => match status {
      :ordinary => :earlier
      :repeated => policy.repeated
      :skipped => policy.skipped
    }
    :markers(all) => match (all.get(index) else :once, status) {
      (:once, :ordinary) | (:first, :repeated) => :earlier
      (:second, :repeated) => :later
      else => :reject
    }
  }
}

spec fn Resolver.fits(self, times: [LocalTime]) -> Bool {
  if self is :markers(all) { all.size == times.size } else { true }
}
