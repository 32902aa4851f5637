// How the end of totals moves later.

import localtime { MoveError, SumOverflow, Totals, Unit, Zone }
import ./outcomes { outcome, reading }
import ./samples { new_york_2026, nine_to_five, times_and_figures, utc, wall }

fn in_2026(text: Str) -> Moment { utc("2026-{text}") }

fn totals_by(unit: Unit, start: Str, end: Str) -> Totals {
  Totals.new(new_york_2026(), nine_to_five(), unit, in_2026(start), in_2026(end))
}

fn march_so_far() -> Totals {
  var totals = totals_by(:month, "03-01T05:00", "03-11T04:00")
  totals.add([in_2026("03-10T14:00")], [250])
  totals
}

test "old rows keep their events, and later batches may be anywhere in the longer range" {
  var totals = totals_by(:day, "03-06T05:00", "03-08T05:00")
  totals.add(["03-06T15:00", "03-07T15:00", "03-06T04:59"].map(in_2026), [100, 20, 7])
  totals.move_end(in_2026("03-10T04:00"))
  totals.add(["03-09T13:00", "03-06T22:00", "03-10T04:00"].map(in_2026), [5, 3, 9])
  expect (totals.count_before(), totals.count_after()) == (1, 1)
  expect totals.rows().map(times_and_figures) == [
    (24h, 8h, (2, 103, 1, 100)),
    (24h, 0h, (1, 20, 0, 0)),
    (23h, 0h, (0, 0, 0, 0)),
    (24h, 8h, (1, 5, 1, 5)),
  ]
}

test "a last row that was cut short grows" {
  var totals = march_so_far()
  expect totals.rows().map(times_and_figures) == [(239h, 56h, (1, 250, 1, 250))]
  totals.move_end(in_2026("03-12T04:00"))
  expect totals.rows().map(times_and_figures) == [(263h, 64h, (1, 250, 1, 250))]
  totals.move_end(in_2026("04-02T04:00"))
  expect totals.rows().map(times_and_figures)
    == [(743h, 176h, (1, 250, 1, 250)), (24h, 8h, (0, 0, 0, 0))]
}

test "a move through a repeated hour gives each pass its own row" {
  var totals = totals_by(:hour, "11-01T04:00", "11-01T05:30")
  totals.add([in_2026("11-01T05:15")], [20])
  totals.move_end(in_2026("11-01T06:00"))
  expect totals.rows().size == 2

  totals.move_end(in_2026("11-01T07:00"))
  totals.add(["11-01T06:15", "11-01T05:45"].map(in_2026), [100, 3])
  expect totals.rows().all(row => row.end - row.start == 1h)
  expect totals.rows().map(row => (row.local_start, row.occurrence, row.count, row.sum)) == [
    (wall("2026-11-01T00:00"), :once, 0, 0),
    (wall("2026-11-01T01:00"), :first, 2, 23),
    (wall("2026-11-01T01:00"), :second, 1, 100),
  ]
}

test "the same end and a refused one change nothing, and the end can still move" {
  (end, span_end) = (in_2026("04-02T04:00"), utc("2027-01-01T05:00"))
  var totals = march_so_far()
  totals.move_end(in_2026("03-12T04:00"))
  totals.move_end(end)
  before = reading(totals)

  totals.move_end(end)
  expect reading(totals) == before
  for (refused, error) in [
    (end - 1us, MoveError.earlier_end),
    (utc("2025-06-01T00:00"), MoveError.earlier_end),
    (span_end + 1us, MoveError.outside_span),
  ] {
    expect outcome(() => totals.move_end(refused)) == :failed(error)
    expect reading(totals) == before
  }

  totals.move_end(span_end)
  expect totals.rows().size == 10
  expect times_and_figures(totals.rows()[8]) == (721h, 168h, (0, 0, 0, 0))
}

test "a move may reach a million rows, and no more" {
  set_time_limit(120s)
  (start, end) = (Moment.epoch(), Moment.epoch() + 1_000_000h)
  var totals = Totals.new(Zone.new(0, []), nine_to_five(), :hour, start, end - 30m)
  totals.move_end(end)
  expect totals.rows().size == 1_000_000

  // The range's own fault comes ahead of an event that it would pass.
  expect totals.move_end(end + 1us) fails MoveError.too_many_rows
  totals.add([end])
  expect totals.move_end(end + 1us) fails MoveError.too_many_rows
  rows = totals.rows()
  expect rows.size == 1_000_000 and rows[999_999].end - rows[999_999].start == 1h
}

test "a range that's outside the span is refused for that, whatever else is wrong" {
  var totals = totals_by(:hour, "03-06T05:00", "03-08T05:00")
  totals.add([in_2026("03-09T05:00")])
  expect totals.move_end(in_2026("03-06T05:00") + 2_000_000h) fails MoveError.outside_span
}

test "a sum that doesn't fit doesn't stop a move, and is still exact" {
  var totals = totals_by(:month, "07-01T04:00", "07-02T04:00")
  totals.add(List.filled(2, in_2026("07-01T13:30")), [Int.max_value(), 1])
  expect totals.rows() fails SumOverflow { row: 0 }
  totals.move_end(in_2026("08-01T04:00"))
  expect totals.rows() fails SumOverflow { row: 0 }

  totals.add([in_2026("07-15T13:30")], [-2])
  sum = Int.max_value() - 1
  expect totals.rows().map(times_and_figures) == [(744h, 184h, (3, sum, 3, sum))]
}

test "the end can move up to an event that was counted after the range, but not past it" {
  late = in_2026("03-12T15:00")
  var totals = march_so_far()
  totals.add([late + 48h, late, late], [1, 2, 3])
  before = reading(totals)
  expect totals.move_end(late + each(1us, 100h)) fails :passes_event(late)
  expect reading(totals) == before

  totals.move_end(late - 1h)
  totals.move_end(late)
  totals.move_end(late)
  expect totals.move_end(late + 1us) fails :passes_event(late)
  totals.add([late - 1us], [4])
  expect totals.rows().map(times_and_figures) == [(274h, 66h, (2, 254, 2, 254))]
  expect totals.count_after() == 3
}

test "an event in a batch that failed doesn't stop a move" {
  var totals = march_so_far()
  expect totals.add([in_2026("03-11T15:00"), utc("2028-01-01T00:00")]) fails :outside_span(1)
  totals.move_end(in_2026("03-12T04:00"))
  expect totals.rows().map(times_and_figures) == [(263h, 64h, (1, 250, 1, 250))]
}

test "the end can move to the last moment that there is" {
  last = Moment.epoch() + (1 << 59) * 1us
  var totals = Totals.new(Zone.new(0, []), nine_to_five(), each(Unit.all), last - 99h, last - 50h)
  added = each(0, 1)
  totals.add(List.filled(added, last))
  totals.move_end(last)
  expect totals.rows().last()?.end == last and totals.count_after() == added
}

test "a move gives February its leap day" {
  (start, end) = (utc("2028-02-01T00:00"), utc("2028-02-29T00:00"))
  var totals = Totals.new(Zone.new(0, []), nine_to_five(), :month, start, end)
  totals.add([utc("2028-02-28T10:00")], [7])
  totals.move_end(utc("2028-03-01T12:00"))
  expect totals.rows().map(times_and_figures)
    == [(696h, 168h, (1, 7, 1, 7)), (12h, 3h, (0, 0, 0, 0))]
}
