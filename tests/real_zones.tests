// Compares the package with the zone library, which shares none of its code or its assumptions, on
// the real history of every region.

import localtime { Change, LocalTime, Policy, Status, Zone }
import tzdata
import zone as reference
import ./samples { nine_to_five, utc }

fn changes_of(region: reference.Zone) -> List<Change> {
  var changes = List<Change>(), after = utc("1800-01-01T00:00")
  while region.next_change(after) is some(at) and at < utc("2040-01-01T00:00") {
    changes.push(Change { at, offset_seconds: region.offset_at(at).seconds })
    after = at
  }

  changes
}

fn expect_same_answers(region: reference.Zone, zone: Zone, moments: [Moment]) {
  walls = moments.map(moment => region.to_local(moment))
  local = zone.to_local(moments, nine_to_five())
  expect local.times == walls.map(wall => LocalTime.at(wall.date, wall.time))
  expect local.weekdays.map(day => Int(day) + 1) == walls.map(wall => wall.date.weekday())
  expect zone.restore(local.times, local.occurrences).moments == moments

  // A second after the last time before a change, the clocks may have skipped.
  next_walls = walls.filter_map(wall => wall.plus(1s))
  times = next_walls.map(wall => LocalTime.at(wall.date, wall.time))
  earlier = zone.to_universal(times, Policy { repeated: :earlier, skipped: :earlier })
  later = zone.to_universal(times, Policy { repeated: :later, skipped: :later })
  for i, wall in next_walls {
    expect (earlier.statuses[i], earlier.moments[i], later.moments[i])
      == match region.to_moment(wall) {
        :unique(only) => (Status.ordinary, only, only)
        :ambiguous(first, second) => (Status.repeated, first, second)
        :skipped(first, second) => (Status.skipped, first, second)
      }
  }
}

test "every real region's table is accepted, and gives the zone library's answers" {
  set_time_limit(120s)
  expect tzdata.names().size > 400
  for name in tzdata.names() {
    region = tzdata.load(name) else panic("a listed zone loads")
    changes = changes_of(region)
    zone = Zone.new(region.offset_at(utc("1800-01-01T00:00")).seconds, changes)
    moments =
      changes.flat_map(change => [change.at - 1h, change.at - 1s, change.at, change.at + 1h])
    expect_same_answers(region, zone, moments)
  }
}
