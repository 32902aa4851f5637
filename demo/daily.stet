// Totals sales by local day, over the weekend on which New York's clocks went back.

import localtime { BusinessHours, Change, Opening, Span, Totals, Zone, monday_to_friday }
import time

fn utc(text: Str) -> Moment { time.parse(text) else panic("{text} isn't a timestamp") }

fn main() {
  changes = [
    Change { at: utc("2026-03-08T07:00:00Z"), offset_seconds: -4 * 3600 },
    Change { at: utc("2026-11-01T06:00:00Z"), offset_seconds: -5 * 3600 },
  ]

  year = Span { start: utc("2026-01-01T05:00:00Z"), end: utc("2027-01-01T05:00:00Z") }
  new_york = Zone.new(-5 * 3600, changes, year)
  office = BusinessHours.new([Opening { days: monday_to_friday, opens: 9h, closes: 17h }])
  (start, end) = (utc("2026-10-31T04:00:00Z"), utc("2026-11-03T05:00:00Z"))
  var totals = Totals.new(new_york, office, :day, start, end)

  // There's a sale of 250 cents every half hour.
  totals.add(List.filled_by(150, i => start + i * 30m), List.filled(150, 250))
  for row in totals.rows() {
    date = row.local_start.date() else panic("it's in 2026")
    all = "{(row.end - row.start) / 1h} hours, {row.count} sales, {row.sum} cents"
    open = "{row.open_time / 1h} hours, {row.open_count} sales, {row.open_sum} cents"
    Console.print("{date}: {all} (open: {open})")
  }

  Console.print("{totals.count_before()} sales came earlier, and {totals.count_after()} later")
}
