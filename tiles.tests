// A search takes over ten times as long as reading a tile, so these tests count the searches.

// Adds moments from the range's start on, both in whole blocks and singly, and counts the searches.
// It moves the bounds that a search reads, so that what's searched for seems to be before the
// range.
fn count_searches(take totals: Totals, moments: [Moment]) -> Int {
  totals.tiles.bins.bounds = List.filled(totals.tiles.bins.bounds.size, last_moment)
  totals.add(moments)
  for moment in moments { totals.add([moment]) }
  totals.count_before()
}

const new_year = Moment.from_seconds(1_767_243_600)  // 2026-01-01T05:00:00Z

fn year_by_hour(openings: [Opening]) -> Totals {
  business = BusinessHours.new(openings)
  Totals.new(Zone.new(-5 * 3600, []), business, :hour, new_year, new_year + 8760h)
}

test "timestamps on the hour, or just before it, need no search" {
  totals = year_by_hour([Opening { days: monday_to_friday, opens: 9h, closes: 17h }])
  later = each(0s, 1h - 1s, 1h - 1us)
  expect count_searches(totals, List.filled_by(8760, i => new_year + i * 1h + later)) == 0
}
