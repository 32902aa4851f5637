// Totals a year of rounded timestamps by hour in built code, sorted and shuffled, whole and in
// batches. slow/rounded.stet times them.

import localtime { BusinessHours, Opening, Row, Span, Totals, Zone, monday_to_friday }
import random
import time
import ../bench/loads

const count = 8760 * 1200

fn utc(text: Str) -> Moment { time.parse(text) else panic("{text} isn't a timestamp") }

// Returns the rows, which have to be the same each way. Every amount is 5.
fn rows_for(opens: Duration, closes: Duration, step: Duration, later: Duration) -> List<Row> {
  (start, end) = (utc("2026-01-01T05:00:00Z"), utc("2027-01-01T05:00:00Z"))
  region = loads.new_york()
  zone = region.zone(Span { start, end })
  business = BusinessHours.new([Opening { days: monday_to_friday, opens, closes }])
  per_step = 1200 / (1h / step)
  var moments = List.filled_by(count, i => start + (i / per_step) * step + later)
  amounts = List.filled(count, 5)
  var readings = List<List<Row>>(), rng = random.new(1)
  for is_shuffled in [false, true] {
    if is_shuffled { rng.shuffle(edit moments) }
    for batch_size in [count, 4000] {
      var totals = Totals.new(zone, business, :hour, start, end)
      for at in 0..count by batch_size {
        totals.add(moments[at..at + batch_size], amounts[at..at + batch_size])
      }

      if totals.count_before() + totals.count_after() != 0 { panic("an event left the range") }
      readings.push(totals.rows())
    }
  }

  rows = readings[0]
  if readings.any(other => other != rows) { panic("the order or the batches changed the rows") }
  if rows.size != 8760 or rows.any(row => row.count != 1200 or row.sum != 6000) {
    panic("an hour doesn't have its 1,200 events")
  }

  rows
}

fn rows_with(rows: [Row], open_count: Int) -> List<Row> {
  rows.filter(row => row.open_count == open_count and row.open_sum == 5 * open_count)
}

fn main() {
  hourly = rows_for(9h, 17h, 1h, 0s)
  if (rows_with(hourly, 1200).size, rows_with(hourly, 0).size) != (2088, 6672) {
    panic("events on the hour have the wrong statuses")
  }

  for later in [1h - 1s, 1h - 1us] {
    if rows_for(9h, 17h, 1h, later) != hourly { panic("events {later} later change the rows") }
  }

  quarterly = rows_for(9h + 15m, 16h + 45m, 15m, 0s)
  partly_open = rows_with(quarterly, 900)
  sizes = (rows_with(quarterly, 1200).size, partly_open.size, rows_with(quarterly, 0).size)
  hours = partly_open.map(row => row.local_start.micros() / (1h).micros() % 24)
  if sizes != (1566, 522, 6672) or hours.any(hour => hour != 9 and hour != 16) {
    panic("events on the quarter hour have the wrong statuses")
  }
}
