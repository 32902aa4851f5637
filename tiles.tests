// A search takes over ten times as long as reading a tile, so these tests count the searches.

import random
import ./tests/generated { any_moments, any_openings, any_table, one_of }

const last_moment = Moment.epoch() + (1 << 59) * 1us

// Tallies moments from the range's start on, both in whole blocks and singly, and counts the
// searches. It moves the bounds that a search reads, so what's searched for lands before the range.
fn count_searches(totals: Totals, moments: [Moment]) -> Int {
  var tiles = copy totals.layout.tiles, tallies = copy totals.tallies
  size = tiles.bins.bounds.size
  tiles.bins.bounds = List.filled_by(size, i => last_moment - (size - i) * 1us)
  _ = tiles.tally(moments, [], edit tallies)
  for moment in moments { _ = tiles.tally([moment], [], edit tallies) }
  tallies[0].count
}

const new_year = Moment.from_seconds(1_767_243_600)  // 2026-01-01T05:00:00Z

fn year_by_hour(openings: [Opening]) -> Totals {
  business = BusinessHours.new(openings)
  Totals.new(Zone.new(-5 * 3600, []), business, :hour, new_year, new_year + 8760h)
}

test "timestamps on the hour, or just before it, need no search" {
  totals = year_by_hour([Opening { days: monday_to_friday, opens: 9h, closes: 17h }])
  later = each(0s, 1h - 1s, 1h - 1us)
  expect count_searches(totals, List.filled_by(8760, i => new_year + i * 1h + later)) == 0
}

test "a timestamp is searched for if the business closes every other minute" {
  totals = year_by_hour(List.filled_by(720, i => {
    Opening { days: Weekday.all, opens: i * 2m, closes: i * 2m + 1m }
  }))

  expect count_searches(totals, List.filled(block_size, new_year + 10m)) == 2 * block_size
}

test "in a whole year, an opening or closing next to the hour needs no search" {
  totals = year_by_hour(List.filled_by(24, i => {
    Opening { days: Weekday.all, opens: i * 1h + 5m, closes: i * 1h + 55m }
  }))

  later = each(0m, 5m, 55m)
  expect count_searches(totals, List.filled_by(8760, i => new_year + i * 1h + later)) == 0
}

// Returns, in order, each moment at which a row, a marker or the business's status may change.
fn sorted_edges(
  rows: [Row],
  changes: [Change],
  jumps: [Duration],
  openings: [Opening],
) -> List<Moment> {
  var edges = List<Moment>()
  for i, change in changes {
    edges.extend([change.at - jumps[i], change.at, change.at + jumps[i]])
  }

  for row in rows {
    edges.extend([row.start, row.end])
    for opening in openings {
      for clock in [opening.opens, opening.closes] {
        at = row.start + (clock.micros() - row.local_start.micros()).floor_mod((24h).micros()) * 1us
        if at < row.end { edges.push(at) }
      }
    }
  }

  edges.sort()
  edges.dedup()
  edges
}

// However timestamps are rounded, and wherever the range starts, they can all fall on one moment.
// So no moment may be slow, unless the business or the clocks are very busy around it.
test "by hour, no moment needs a search unless four edges are within 18 minutes of it" (seed: Int) {
  set_time_limit(120s)
  var rng = random.new(seed)
  rules = any_table(edit rng)
  openings = any_openings(edit rng)
  middle = any_moments(edit rng, rules)[0]
  reach = 1 << one_of(edit rng, [0, 27, 33, 37, 37])
  (start, end) = (middle - rng.between(1, reach) * 1us, middle + rng.between(1, reach) * 1us)
  zone = Zone.new(rules.first_offset_seconds, rules.changes)
  totals = Totals.new(zone, BusinessHours.new(openings), :hour, start, end)

  jumps = rules.changes.map(change => {
    (rules.local_at(change.at.micros()) - rules.local_at(change.at.micros() - 1) - 1) * 1us
  })

  edges = sorted_edges(totals.rows(), rules.changes, jumps, openings)
  var moments = List<Moment>()
  for edge in edges {
    for moment in [edge - 1us, edge, edge + 1us, edge + rng.below(1 << 32) * 1us] {
      nearby = edges.partition_point(other => other <= moment + 18m)
        - edges.partition_point(other => other < moment - 18m)
      if start <= moment and nearby < 4 { moments.push(moment) }
    }
  }

  expect count_searches(totals, moments) == 0
}
