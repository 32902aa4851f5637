// The plain version, which takes one time at a time and reads the whole table for each. It's
// written from SPEC.md, and uses only the package's types. Times are in microseconds.

import localtime { Change, Occurrence, Opening, Weekday }

const second = 1_000_000
const hour = 3600 * second
const day = 24 * hour

pub data Table { first_offset_seconds: Int, changes: List<Change> }

pub fn Table.local_at(self, moment: Int) -> Int {
  var offset = @first_offset_seconds, latest = Int.min_value()
  for change in @changes {
    if latest <= change.at.micros() <= moment {
      (offset, latest) = (change.offset_seconds, change.at.micros())
    }
  }

  moment + offset * second
}

// Returns every moment at which the clocks show `local`, in order.
pub fn Table.moments_showing(self, local: Int) -> List<Int> {
  var offsets: List<Int> = [@first_offset_seconds]
  for change in @changes { offsets.push_unique(change.offset_seconds) }
  candidates = offsets.map(offset => local - offset * second)
  candidates.filter(moment => @local_at(moment) == local).sorted()
}

pub fn Table.occurrence_at(self, moment: Int) -> Occurrence {
  match @moments_showing(@local_at(moment)) {
    [_] => :once
    [earlier, _] => if moment == earlier { :first } else { :second }
    else => panic("a local time happens more than twice")
  }
}

// 1970 began on a Thursday.
pub fn weekday(local: Int) -> Weekday { Weekday.all[(local.floor_div(day) + 3).floor_mod(7)] }

pub fn hour_of_day(local: Int) -> Int { local.floor_mod(day) / hour }

pub fn is_open(openings: [Opening], local: Int) -> Bool {
  clock = local.floor_mod(day)
  openings.any(opening => {
    has_opened = opening.days.has(weekday(local)) and clock >= opening.opens.micros()
    is_before_closing = clock < opening.closes.micros()
    if opening.opens < opening.closes { return has_opened and is_before_closing }
    has_opened or (opening.days.has(weekday(local - day)) and is_before_closing)
  })
}
