// How totals count events.

import localtime { BatchError, BusinessHours, Opening, SumOverflow, Totals }
import random
import ./samples { figures, new_york_2026, nine_to_five, utc }

fn months_of_2026() -> Totals {
  Totals.new(
    new_york_2026(),
    nine_to_five(),
    :month,
    utc("2026-01-01T05:00"),
    utc("2027-01-01T05:00"),
  )
}

fn steady_year() -> List<Moment> {
  start = utc("2026-01-01T05:00")
  List.filled_by(1_051_200, i => start + i * 30s)
}

test "each pass through a repeated hour has its own events" {
  bar = BusinessHours.new([Opening { days: [:saturday], opens: 22h, closes: 90m }])
  day = utc("2026-11-01T00:00")
  var totals = Totals.new(new_york_2026(), bar, :hour, day + 4h, day + 8h)
  times = [6h + 15m, 5h + 15m, 6h - 1us, 6h, 8h, 4h - 1us, 6h + 30m]
  totals.add(times.map(time => day + time), [100, 20, 3, -40, 5, 6, 7])
  expect totals.rows().map(figures) == [(0, 0, 0, 0), (2, 23, 1, 20), (3, 67, 2, 60), (0, 0, 0, 0)]
  expect (totals.count_before(), totals.count_after()) == (1, 1)
}

test "steady traffic follows each month's length and open time, in any order and any batches" {
  set_time_limit(120s)
  var totals = months_of_2026(), moments = steady_year(), rng = random.new(1)
  if each(false, true) { rng.shuffle(edit moments) }
  for batch in moments.chunks(each(moments.size, 4000)) { totals.add(batch) }

  rows = totals.rows()
  expect rows.size == 12 and rows.all(row => row.sum == 0 and row.open_sum == 0)
  months = rows.map(row => (row.end - row.start, row.open_time, row.count, row.open_count))
  expect months[1] == (672h, 160h, 80_640, 19_200)
  expect months[2] == (743h, 176h, 89_160, 21_120)
  expect months[10] == (721h, 168h, 86_520, 20_160)
}

test "a batch that fails says why, and changes nothing" {
  set_time_limit(120s)
  var totals = months_of_2026(), moments = steady_year()
  totals.add(moments)
  before = (totals.rows(), 0, 0)

  late = utc("2027-07-01T13:30")
  (moments[700_001], moments[900_000]) = (late, late)
  three = moments[700_001..700_004]
  match each(0..5) {
    0 => expect totals.add(moments) fails BatchError.outside_span(700_001)
    1 => expect totals.add(three, [1, 2, 3]) fails BatchError.outside_span(0)
    2 => expect totals.add(three, [1, 2]) fails BatchError.counts_differ(3, 2)
    3 => expect totals.add(three, []) fails BatchError.counts_differ(3, 0)
    else => expect totals.add([], [1]) fails BatchError.counts_differ(0, 1)
  }

  expect (totals.rows(), totals.count_before(), totals.count_after()) == before
}

test "a sum is exact even if it passes 64 bits on the way" {
  var totals = months_of_2026(), amounts = [Int.max_value(), 1, -2]
  amounts.swap(0, each(0..3))
  amounts.swap(1, each(1..3))
  for batch in amounts.chunks(each(1, 3)) {
    totals.add(List.filled(batch.size, utc("2026-07-01T13:30")), batch)
  }

  expect figures(totals.rows()[6]) == (3, Int.max_value() - 1, 3, Int.max_value() - 1)
}

test "reading fails just while one of a row's two sums doesn't fit" {
  (open, closed) = (utc("2026-07-01T13:30"), utc("2026-07-01T12:00"))
  var totals = months_of_2026()
  totals.add([open, open], [Int.max_value(), 1])
  expect totals.rows() fails SumOverflow { row: 6 }

  var mended = copy totals
  mended.add([open], [-2])
  expect mended.rows()[6].sum == Int.max_value() - 1
  mended.add([closed], [2])
  expect mended.rows() fails SumOverflow { row: 6 }

  totals.add([closed], [-2])
  expect totals.rows() fails SumOverflow { row: 6 }
}

test "the sum while closed needn't fit, and the first row whose own sums don't is named" {
  (open, closed) = (utc("2026-07-01T13:30"), utc("2026-07-01T12:00"))
  var totals = months_of_2026()
  totals.add([closed, closed, open], [Int.min_value(), -5, 5])
  expect figures(totals.rows()[6]) == (3, Int.min_value(), 1, 5)

  march = utc("2026-03-10T00:00")
  totals.add([closed, march, march], [-1, Int.min_value(), -1])
  expect totals.rows() fails SumOverflow { row: 2 }
}
