// The plain version of totals. It's written from README.md and NOTES.md, and uses only the
// package's types. Times are in microseconds.

import localtime { LocalTime, MoveError, Opening, Row, Span, SumOverflow, Unit }
import time
import ./plain { Table }

const hour = 3_600_000_000
const day = 24 * hour

pub data Event { at: Moment, amount: Int }

pub data Report { rules: Table, openings: List<Opening>, unit: Unit, start: Moment, end: Moment }

pub fn Report.rows(self, events: [Event]) -> List<Row> fails SumOverflow {
  ticks = @cuts(@start.micros(), @end.micros(), if @unit is :hour { hour } else { day }, [0])
  bounds = ticks.filter(at => at == @start.micros() or at == @end.micros() or @is_break(at))
  var rows = List<Row>()
  for index in 0..bounds.size - 1 {
    (from, until) = (bounds[index], bounds[index + 1])
    all = events.filter(event => from <= event.at.micros() < until)
    open = all.filter(event => @is_open(event.at.micros()))
    rows.push(Row {
      start: Moment.epoch() + from * 1us,
      end: Moment.epoch() + until * 1us,
      local_start: LocalTime(@rules.local_at(from)),
      occurrence: @rules.occurrence_at(from),
      open_time: @open_time(from, until),
      count: all.size,
      sum: exact_sum(all) else fail SumOverflow { row: index },
      open_count: open.size,
      open_sum: exact_sum(open) else fail SumOverflow { row: index },
    })
  }

  rows
}

// Moves the end, once these events have been added. No report here has too many rows.
pub fn Report.move_end(edit self, span: Span, events: [Event], end: Moment) fails MoveError {
  if end < @end { fail :earlier_end }
  if plain.is_outside(span, end - 1us) { fail :outside_span }
  passed = events.map(event => event.at).filter(at => @end <= at < end)
  if passed.min() is some(earliest) { fail :passes_event(earliest) }
  @end = end
}

fn exact_sum(events: [Event]) -> Int? { Int.of(events.map(event => i128(event.amount)).sum()) }

fn Report.is_open(self, moment: Int) -> Bool { plain.is_open(@openings, @rules.local_at(moment)) }

// Says whether a moment has to be in another row than the microsecond before it.
fn Report.is_break(self, moment: Int) -> Bool {
  (before, now) = (@rules.local_at(moment - 1), @rules.local_at(moment))
  period_of(@unit, before) != period_of(@unit, now) or (@unit is :hour and now != before + 1)
}

// Names a local time's period by its first hour or day.
fn period_of(unit: Unit, local: Int) -> Int {
  today = local.floor_div(day)
  match unit {
    :hour => local.floor_div(hour)
    :day => today
    :week => today - Int(plain.weekday(local))

    // The calendar repeats every 146,097 days.
    :month => today + 1 - time.Date.from_day_number(today.floor_mod(146_097)).day
  }
}

fn Report.open_time(self, from: Int, until: Int) -> Duration {
  edges = @openings.flat_map(opening => [opening.opens.micros(), opening.closes.micros()])
  cuts = @cuts(from, until, day, edges)
  var total = 0s
  for i in 1..cuts.size {
    if @is_open(cuts[i - 1]) { total += (cuts[i] - cuts[i - 1]) * 1us }
  }

  total
}

// Returns `from`, `until`, the changes between them, and each moment between them at which the
// clock is one of `marks` past a whole `cycle`. They're in order.
fn Report.cuts(self, from: Int, until: Int, cycle: Int, marks: [Int]) -> List<Int> {
  changes = @rules.changes.map(change => change.at.micros()).filter(at => from < at < until)
  steady = (changes + [from, until]).sorted()
  var cuts = copy steady
  for i in 1..steady.size {
    for mark in marks {
      first = steady[i - 1] + (mark - @rules.local_at(steady[i - 1])).floor_mod(cycle)
      for at in first..steady[i] by cycle { cuts.push(at) }
    }
  }

  cuts.sort()
  cuts.dedup()
  cuts
}
