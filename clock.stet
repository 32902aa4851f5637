// The words in which the calls' claims describe a region's clock. None of this is compiled. Moments
// and local times are in microseconds.

part of localtime

// The region's offset at a moment, in seconds. `Zone.new` claims that it's the table's.
pub spec fn Zone.offset_at(self, moment: Int) -> Int { offset_of(@by_moment.code_at(moment)) }

// Says that a moment is in the span that `Zone.new` was given.
pub spec fn Zone.covers(self, moment: Int) -> Bool { @span.includes(moment) }

// What the region's clocks show at a moment.
pub spec fn Zone.clock_at(self, moment: Int) -> Int { moment + @offset_at(moment) * 1_000_000 }

pub spec fn Zone.time_at(self, moment: Moment) -> LocalTime {
  opaque

  claim Int(result) == @clock_at(moment.micros())

  LocalTime(@clock_at(moment.micros()))
}

// These four read the Zone's timelines. The lemmas below say what they mean, by `clock_at` alone.
pub spec fn Zone.marker_at(self, moment: Int) -> Occurrence {
  occurrence_of(@by_moment.code_at(moment))
}

pub spec fn Zone.status_at(self, local: Int) -> Status {
  status_of(@earlier_by_local.code_at(local))
}

pub spec fn Zone.earlier_at(self, local: Int) -> Int {
  local - offset_of(@earlier_by_local.code_at(local)) * 1_000_000
}

pub spec fn Zone.later_at(self, local: Int) -> Int {
  local - offset_of(@later_by_local.code_at(local)) * 1_000_000
}

// The clocks show an ordinary time at one moment, a repeated time at two, and a skipped one at
// none.
pub proof fn statuses_are_true(zone: Zone, local: LocalTime) {
  spec micros = Int(local)
  spec status = zone.status_at(micros)
  spec earlier = zone.earlier_at(micros)
  spec later = zone.later_at(micros)
  claim if status is :ordinary { earlier == later } else { earlier < later }
  claim every moment: Int {
    (zone.clock_at(moment) == micros)
      == (status is not :skipped and (moment == earlier or moment == later))
  }

  prove every moment: Int {
    (zone.clock_at(moment) == micros)
      == (status is not :skipped and (moment == earlier or moment == later))
  } by {
    shown_by_sides(zone.first_offset, zone.jumps, micros, moment)
  }
}

// A skipped time is read with the offsets on each side of the change that jumped over it.
pub proof fn skipped_times_are_jumped_over(zone: Zone, local: LocalTime) {
  spec micros = Int(local)
  claim if zone.status_at(micros) is :skipped {
    any change: Moment {
      zone.jumps_over(change.micros(), micros, zone.earlier_at(micros), zone.later_at(micros))
    }
  }

  if zone.status_at(micros) is :skipped {
    jump = jump_over(zone.first_offset, zone.jumps, micros)
    prove zone.jumps_over(jump.at.micros(), micros, zone.earlier_at(micros), zone.later_at(micros))
  }
}

// Says that the clocks jump over a local time at `change`, and that these are its two readings.
pub spec fn Zone.jumps_over(self, change: Int, local: Int, earlier: Int, later: Int) -> Bool {
  @clock_at(change - 1) < local < @clock_at(change)
    and earlier == local - @offset_at(change) * 1_000_000
    and later == local - @offset_at(change - 1) * 1_000_000
}

// A moment's marker says which reading of its local time it is.
pub proof fn markers_are_true(zone: Zone, moment: Moment) {
  spec micros = moment.micros()
  spec local = zone.clock_at(micros)
  claim match zone.marker_at(micros) {
    :once => zone.status_at(local) is :ordinary and micros == zone.earlier_at(local)
    :first => zone.status_at(local) is :repeated and micros == zone.earlier_at(local)
    :second => zone.status_at(local) is :repeated and micros == zone.later_at(local)
  }

  marked_by_sides(zone.first_offset, zone.jumps, micros)
}
