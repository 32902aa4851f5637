// Totals millions of events in built code, and compares every row with an ordinary loop's.

import localtime { BusinessHours, Totals, Unit, Zone }
import random
import ../bench/loads
import ../bench/ordinary { Converter }
import ../tests/outcomes { Reading, outcome, reading }

fn count_singly(empty: Totals, moments: [Moment], amounts: [Int], is_open: [Bool]) -> Reading {
  var rows = empty.rows(), before = 0, after = 0
  for i, moment in moments {
    index = rows.partition_point(row => row.end <= moment)
    if moment < rows[0].start {
      before += 1
    } else if index == rows.size {
      after += 1
    } else {
      edit row = rows[index]
      row.count += 1
      row.sum += amounts[i]
      if is_open[i] {
        row.open_count += 1
        row.open_sum += amounts[i]
      }
    }
  }

  Reading { rows: :succeeded(rows), before, after }
}

// Adds the events in three turns, and moves the end ahead of each but the first.
fn count_with_moves(
  take totals: Totals,
  end: Moment,
  moments: [Moment],
  amounts: [Int],
) -> Reading {
  first_end = totals.rows().last()?.end else panic("there's always a row")
  middle = first_end + (end - first_end) / 2
  turns = moments.map(moment => Int(first_end <= moment < end) + Int(middle <= moment < end))
  for turn, limit in [first_end, middle, end] {
    totals.move_end(limit)
    var batch = List<Moment>(), batch_amounts = List<Int>()
    for i, moment in moments {
      if turns[i] != turn { continue }
      batch.push(moment)
      batch_amounts.push(amounts[i])
    }

    totals.add(batch, batch_amounts)
  }

  reading(totals)
}

fn main() {
  region = loads.new_york()
  zone = region.zone(loads.span())
  (office, ordinary) = (BusinessHours.new(loads.office), Converter.new(region, loads.office))
  var rng = random.new(1)
  amounts = List.filled_by(3_000_001, _ => rng.between(-(1 << 50), 1 << 50))

  // By hour, the longer range has the most rows that are allowed.
  for (years, length) in [(1, 8000h), (120, 1_000_000h)] {
    var moments = loads.sorted_moments(amounts.size, years)
    start = moments[0] + 100h
    for order in ["sorted", "shuffled"] {
      is_open = ordinary.to_local(moments).in_business_hours
      spoiled = copy moments + [start + 2_000_000h]
      for unit in Unit.all {
        load = "{years} years, {order}, by {unit.name}"
        var whole = Totals.new(zone, office, unit, start, start + length), batched = copy whole
        expected = count_singly(whole, moments, amounts, is_open)
        whole.add(moments, amounts)
        if outcome(() => whole.add(spoiled)) != :failed(:outside_span(moments.size)) {
          panic("the last timestamp isn't refused: {load}")
        }

        if reading(whole) != expected { panic("the whole list differs: {load}") }

        for at in 0..moments.size by 3999 {
          end = min(at + 3999, moments.size)
          batched.add(moments[at..end], amounts[at..end])
        }

        if reading(batched) != expected { panic("the batches differ: {load}") }

        var short = Totals.new(zone, office, unit, start, start + length / 3)
        if count_with_moves(short, start + length, moments, amounts) != expected {
          panic("the moved totals differ: {load}")
        }

        short.add(moments)
        passed =
          moments.filter(moment => moment >= start + length / 3).min() else panic("some are later")
        if outcome(() => short.move_end(start + length)) != :failed(:passes_event(passed)) {
          panic("a move past an event isn't refused: {load}")
        }
      }

      rng.shuffle(edit moments)
    }
  }
}
