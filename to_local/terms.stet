// The words in which the calls' claims say how moments are converted to local time. None of this is
// compiled.

part of localtime

// Says that `local` has the right answers for these moments, and nothing else.
pub spec fn Zone.are_local_times(
  self,
  moments: [Moment],
  business: BusinessHours,
  local: LocalTimes,
) -> Bool {
  local.times.size == moments.size
    and local.occurrences.size == moments.size
    and local.weekdays.size == moments.size
    and local.hours.size == moments.size
    and local.in_business_hours.size == moments.size
    and every i, moment in moments {
      @covers(moment.micros())
        and local.times[i] == @time_at(moment)
        and @describes(
          moment,
          business,
          local.occurrences[i],
          local.weekdays[i],
          local.hours[i],
          local.in_business_hours[i],
        )
    }
}

pub spec fn Zone.describes(
  self,
  moment: Moment,
  business: BusinessHours,
  occurrence: Occurrence,
  weekday: Weekday,
  hour: u8,
  is_open: Bool,
) -> Bool {
  opaque

  occurrence == @marker_at(moment.micros())
    and is_placed(@time_at(moment), business, weekday, hour, is_open)
}

// Says that an error is about the first moment that's outside the span. `moments` are at `start` in
// the caller's list.
spec fn Zone.is_first_outside(self, moments: [Moment], start: Int, error: ConversionError) -> Bool {
  index = error.index() - start
  error is :outside_span(_)
    and 0 <= index < moments.size
    and not @covers(moments[index].micros())
    and every i in 0..index { @covers(moments[i].micros()) }
}
