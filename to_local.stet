// The calls from universal time to local time. Their work is done in to_local/.

part of localtime

// The repeat marker. When clocks go back they show some times twice, and this says which of the two
// a moment is. For all other times it's `once`.
pub type Occurrence = once | first | second

// Item i of each list is about timestamp i. `hours` are from 0 to 23.
pub data LocalTimes {
  times: List<LocalTime> = [],
  occurrences: List<Occurrence> = [],
  weekdays: List<Weekday> = [],
  hours: List<u8> = [],
  in_business_hours: List<Bool> = [],
}

fn LocalTimes.truncate(edit self, size: Size) {
  @times.truncate(size)
  @occurrences.truncate(size)
  @weekdays.truncate(size)
  @hours.truncate(size)
  @in_business_hours.truncate(size)
}

// Returns the local time of each moment, and where it falls in the week. The moments may be in any
// order. It only fails if one is outside the span.
pub fn Zone.to_local(self, moments: [Moment], business: BusinessHours) -> LocalTimes
    fails ConversionError {
  claim if succeeds { @are_local_times(moments, business, result) }
  claim if fails error { @is_first_outside(moments, 0, error) }

  var local = LocalTimes {}
  @to_local_into(moments, business, edit local)
  local
}

// Like `to_local`, but replaces what's in `local`, and reuses its memory. If it fails, it leaves
// that empty.
pub fn Zone.to_local_into(self, moments: [Moment], business: BusinessHours, edit local: LocalTimes)
    fails ConversionError {
  claim if succeeds { @are_local_times(moments, business, local) }
  claim if fails error { @is_first_outside(moments, 0, error) }
  claim if fails { local == LocalTimes {} }

  @list_to_local(moments, business, edit local)
}
