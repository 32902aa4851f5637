// Events that are on an edge, or a microsecond from one. test/rounded.stet has a year of them.

import localtime { BusinessHours, Change, MoveError, Opening, Totals, Zone, monday_to_friday }
import random
import ./samples { new_york_2026, nine_to_five, times_and_figures, utc, wall }

// Adds 100 of each event, sorted or shuffled, and whole or in batches.
fn add_hundreds(edit totals: Totals, events: [(Moment, Int)], has_amounts: Bool = true) {
  var all = events.flat_map(event => List.filled(100, event)), rng = random.new(1)
  if each(false, true) { rng.shuffle(edit all) }
  for batch in all.chunks(each(4000, 63)) {
    (moments, amounts) = (batch.map(event => event.0), batch.map(event => event.1))
    if has_amounts { totals.add(moments, amounts) } else { totals.add(moments) }
  }
}

test "an event on a row's start is in that row, and one a microsecond earlier isn't" {
  five = utc("2026-11-01T05:00")
  var totals = Totals.new(new_york_2026(), nine_to_five(), :hour, five + 1us, five + 2h)
  add_hundreds(edit totals, [
    (five, 1),
    (five + 1us, 10),
    (five + 1h - 1us, 100),
    (five + 1h, 1000),
    (five + 2h - 1us, 10_000),
    (five + 2h, 100_000),
  ])

  expect (totals.count_before(), totals.count_after()) == (100, 100)
  expect totals.rows().map(row => (row.occurrence, row.count, row.sum))
    == [(:first, 200, 11_000), (:second, 200, 1_100_000)]
  expect totals.move_end(five + 3h) fails MoveError.passes_event(five + 2h)
}

test "quarter hours fall in the local hours of an offset of 5:45" {
  start = utc("2026-07-01T03:00")
  var totals = Totals.new(Zone.new(345 * 60, []), nine_to_five(), :hour, start, start + 90m)
  add_hundreds(edit totals, List.filled_by(6, i => (start + i * 15m, 0)), has_amounts: false)
  rows = totals.rows()
  expect rows.map(row => row.local_start)
    == ["08:45", "09:00", "10:00"].map(clock => wall("2026-07-01T{clock}"))
  expect rows.map(row => (row.count, row.open_count)) == [(100, 0), (400, 400), (100, 100)]
}

test "an event at an opening or a closing is on its later side, wherever the range starts" {
  nine = utc("2026-07-01T13:00")
  brief = BusinessHours.new([Opening { days: monday_to_friday, opens: 9h + 1m, closes: 9h + 2m }])
  start = nine - each(2us, 1m, 16m, 17m, 1h)
  var totals = Totals.new(new_york_2026(), brief, :hour, start, nine + each(3m, 1h))
  add_hundreds(edit totals, [
    (nine - 1us, 1),
    (nine, 2),
    (nine + 1m - 1us, 4),
    (nine + 1m, 8),
    (nine + 2m - 1us, 16),
    (nine + 2m, 32),
  ])

  expect totals.rows().map(row => (row.sum, row.open_sum)) == [(100, 0), (6200, 2400)]
}

test "a change from an offset with odd seconds cuts rows and events at its microsecond" {
  (start, end) = (utc("1972-01-06T23:00"), utc("1972-01-07T02:00"))
  change = utc("1972-01-07T00:44") + 30s
  monrovia = Zone.new(-(44 * 60 + 30), [Change { at: change, offset_seconds: 0 }])
  var totals = Totals.new(monrovia, nine_to_five(), :hour, start, end)
  totals.add([change - 1us, change], [1, 10])
  expect totals.rows().map(row => ("{row.local_start}", row.end - row.start, row.sum)) == [
    ("1972-01-06T22:15:30.000", 44m + 30s, 0),
    ("1972-01-06T23:00:00.000", 1h, 1),
    ("1972-01-07T00:44:30.000", 15m + 30s, 10),
    ("1972-01-07T01:00:00.000", 1h, 0),
  ]
}

test "events get their statuses among openings that are a minute apart" {
  fitful = BusinessHours.new([1m, 3m, 5m].map(past => {
    Opening { days: monday_to_friday, opens: 9h + past, closes: 9h + past + 1m }
  }))

  nine = utc("2026-07-01T09:00")
  var totals = Totals.new(Zone.new(0, []), fitful, :hour, nine, nine + 1h)
  add_hundreds(edit totals, List.filled_by(8, i => (nine + i * 1m, 1 << i)))
  expect totals.rows().map(times_and_figures) == [(1h, 3m, (800, 25_500, 300, 4200))]
}

test "Sunday's night shift is shared between two weeks" {
  night = BusinessHours.new([Opening { days: [:sunday], opens: 22h, closes: 6h }])
  monday = utc("2026-12-28T00:00")
  var totals = Totals.new(Zone.new(0, []), night, :week, monday - 24h, utc("2027-01-04T03:00"))
  totals.add([monday - 1us, monday, monday + 6h], [1, 10, 100])
  expect totals.rows().map(times_and_figures)
    == [(24h, 2h, (1, 1, 1, 1)), (168h, 8h, (2, 110, 1, 10)), (3h, 3h, (0, 0, 0, 0))]
}
