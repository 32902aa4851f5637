// Finds the earliest event that comes after the range, which is as far as the end can move.

part of localtime

// Stands for the earliest of no events. It's the last moment that there is, so `min` prefers any
// other. A real event at that moment looks the same, and that's safe: an event only stops a move to
// an end that's after it, and no end can be.
const no_late_event = Moment.epoch() + (1 << 59) * 1us

claim every end: Moment { end <= no_late_event }

// Says that `found` is the earliest moment that isn't before `from`, or else `no_late_event`.
spec fn is_earliest_from(from: Moment, moments: [Moment], found: Moment) -> Bool {
  from <= found
    and (found == no_late_event or moments.has(found))
    and every moment in moments { moment < from or found <= moment }
}

inline fn earliest_from(from: Moment, moments: [Moment]) -> Moment {
  claim is_earliest_from(from, moments, result)

  var earliest = no_late_event
  for moment in moments {
    earliest = min(earliest, if moment < from { no_late_event } else { moment })
  }

  earliest
}
