// The plain version, which takes one time at a time and reads the whole table for each. It's
// written from SPEC.md, README.md and NOTES.md, and uses only the package's types. Times are in
// microseconds.

import localtime {
  Change, ConversionError, Occurrence, Opening, Policy, Span, Status, UniversalTimes, Weekday,
}

const second = 1_000_000
const hour = 3600 * second
const day = 24 * hour

pub data Table { first_offset_seconds: Int, changes: List<Change> }

pub fn Table.local_at(self, moment: Int) -> Int {
  var offset = @first_offset_seconds, latest = Int.min_value()
  for change in @changes {
    if latest <= change.at.micros() <= moment {
      (offset, latest) = (change.offset_seconds, change.at.micros())
    }
  }

  moment + offset * second
}

// Returns every moment at which the clocks show `local`, in order.
pub fn Table.moments_showing(self, local: Int) -> List<Int> {
  var offsets: List<Int> = [@first_offset_seconds]
  for change in @changes { offsets.push_unique(change.offset_seconds) }
  candidates = offsets.map(offset => local - offset * second)
  candidates.filter(moment => @local_at(moment) == local).sorted()
}

pub fn Table.occurrence_at(self, moment: Int) -> Occurrence {
  match @moments_showing(@local_at(moment)) {
    [_] => :once
    [earlier, _] => if moment == earlier { :first } else { :second }
    else => panic("a local time happens more than twice")
  }
}

// Returns a local time's status, and the earlier and the later of its readings.
pub fn Table.readings(self, local: Int) -> (Status, Int, Int) {
  match @moments_showing(local) {
    [only] => return (:ordinary, only, only)
    [earlier, later] => return (:repeated, earlier, later)
    else => {}
  }

  // Find the change that jumped over it, and run the clock from each side.
  for change in @changes {
    at = change.at.micros()
    (last_shown, next_shown) = (@local_at(at - 1), @local_at(at))
    if last_shown < local < next_shown {
      return (:skipped, at - (next_shown - local), at - 1 + (local - last_shown))
    }
  }

  panic("a local time happens once or twice, or is jumped over")
}

pub fn Table.to_universal(
  self,
  times: [Int],
  policy: Policy,
  span: Span = Span {},
) -> UniversalTimes fails ConversionError {
  var universal = UniversalTimes { moments: [], statuses: [] }
  for index, local in times {
    (status, earlier, later) = @readings(local)
    choice = if status is :repeated { policy.repeated } else { policy.skipped }
    if choice is :reject and status is :repeated { fail :repeated(index) }
    if choice is :reject and status is :skipped { fail :skipped(index) }

    micros = if choice is :later { later } else { earlier }
    universal.moments.push(checked_moment(micros, span, index))
    universal.statuses.push(status)
  }

  universal
}

pub fn Table.restore(self, times: [Int], markers: [Occurrence], span: Span) -> UniversalTimes
    fails ConversionError {
  if times.size != markers.size { fail :counts_differ(times.size, markers.size) }

  var universal = UniversalTimes { moments: [], statuses: [] }
  for index, local in times {
    (status, earlier, later) = @readings(local)
    micros = match (status, markers[index]) {
      (:ordinary, :once) | (:repeated, :first) => earlier
      (:repeated, :second) => later
      (:repeated, :once) => fail :repeated(index)
      (:ordinary, _) => fail :not_repeated(index)
      (:skipped, _) => fail :skipped(index)
    }

    universal.moments.push(checked_moment(micros, span, index))
    universal.statuses.push(status)
  }

  universal
}

fn checked_moment(micros: Int, span: Span, index: Int) -> Moment fails ConversionError {
  moment = Moment.checked_from_micros(micros) else fail :out_of_range(index)
  if is_outside(span, moment) { fail :outside_span(index) }
  moment
}

pub fn is_outside(span: Span, moment: Moment) -> Bool {
  (span.start is some(start) and moment < start) or (span.end is some(end) and moment >= end)
}

// 1970 began on a Thursday.
pub fn weekday(local: Int) -> Weekday { Weekday.all[(local.floor_div(day) + 3).floor_mod(7)] }

pub fn hour_of_day(local: Int) -> Int { local.floor_mod(day) / hour }

pub fn is_open(openings: [Opening], local: Int) -> Bool {
  clock = local.floor_mod(day)
  openings.any(opening => {
    has_opened = opening.days.has(weekday(local)) and clock >= opening.opens.micros()
    is_before_closing = clock < opening.closes.micros()
    if opening.opens < opening.closes { return has_opened and is_before_closing }
    has_opened or (opening.days.has(weekday(local - day)) and is_before_closing)
  })
}
