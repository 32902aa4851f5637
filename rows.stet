// Cuts a range of moments into the rows of a report.

part of localtime

// The moments from `start` until just before `end`. `local_start` and `occurrence` are the local
// time and the repeat marker of its start. `open_time` is the real time for which the business is
// open, and `open_count` and `open_sum` are for just the events in that time.
pub data Row {
  start: Moment,
  end: Moment,
  local_start: LocalTime,
  occurrence: Occurrence,
  open_time: Duration,
  count: Int = 0,
  sum: Int = 0,
  open_count: Int = 0,
  open_sum: Int = 0,
}

// Says that the clock is in the same period at two moments, and for an hour, has the same offset.
pub spec fn Zone.joins(self, unit: Unit, a: Int, b: Int) -> Bool {
  opaque

  unit.joins(@clock_at(a), @clock_at(b)) and (unit is not :hour or @offset_at(a) == @offset_at(b))
}

// Says that a row lasts for just as long as the clock stays in its period, or else until `limit`,
// and that it has the right local start, marker and open time.
pub spec fn Zone.is_row(
  self,
  business: BusinessHours,
  unit: Unit,
  row: Row,
  limit: Moment,
) -> Bool {
  opaque

  (start, end) = (row.start.micros(), row.end.micros())
  (every moment in start..end { @joins(unit, start, moment) })
    and (row.end == limit or not @joins(unit, start, end))
    and row.local_start == @time_at(row.start)
    and row.occurrence == @marker_at(start)
    and row.open_time.micros() == @open_time(business, row.start, row.end)
}

// Says that rows go from `start` to `end`, with no gap, no overlap and none of zero length.
pub spec fn cover(rows: [Row], start: Moment, end: Moment) -> Bool {
  end == (rows.last()?.end else start) and every i, row in rows {
    row.start == (if i == 0 { start } else { rows[i - 1].end })
      and row.start < row.end
      and every earlier in 0..i { rows[earlier].end <= row.start }
  }
}

// Says that a range is allowed, and that these are its rows.
pub spec fn Zone.are_rows(
  self,
  business: BusinessHours,
  unit: Unit,
  rows: [Row],
  start: Moment,
  end: Moment,
) -> Bool {
  1 <= rows.size <= 1_000_000
    and @covers_range(start, end)
    and cover(rows, start, end)
    and every row in rows { @is_row(business, unit, row, end) }
}

// Says that these are a range's first million rows, and that some of it is left.
pub spec fn Zone.are_too_many(
  self,
  business: BusinessHours,
  unit: Unit,
  rows: [Row],
  start: Moment,
  end: Moment,
) -> Bool {
  opaque

  reached = rows.last()?.end else start
  rows.size == 1_000_000
    and cover(rows, start, reached)
    and reached < end
    and every row in rows { @is_row(business, unit, row, end) }
}

// Says that a range has the fault that an error names, and no earlier one.
pub spec fn Zone.is_range_fault(
  self,
  business: BusinessHours,
  unit: Unit,
  start: Moment,
  end: Moment,
  error: RangeError,
) -> Bool {
  match error {
    :empty_range => end <= start
    :outside_span => start < end and not @covers_range(start, end)
    :too_many_rows => start < end
      and @covers_range(start, end)
      and any rows: List<Row> { @are_too_many(business, unit, rows, start, end) }
  }
}

pub spec fn Zone.covers_range(self, start: Moment, end: Moment) -> Bool {
  every moment in start.micros()..end.micros() { @covers(moment) }
}

const max_rows = 1_000_000

pub type RangeError = empty_range | outside_span | too_many_rows

pub RangeError is Shown {
  fn text(self) -> Text {
    match self {
      :empty_range => "the range's start isn't before its end"
      :outside_span => "some of the range is outside the table's span"
      :too_many_rows => "the range has more than {max_rows.with_commas()} rows"
    }
  }
}

fn Zone.rows_between(self, week: OpenWeek, unit: Unit, start: Moment, end: Moment) -> List<Row>
    fails RangeError {
  claim if fails error { @is_range_fault(week.business, unit, start, end, error) }
  claim if succeeds { @are_rows(week.business, unit, result, start, end) }

  if end <= start { fail :empty_range }
  if not @span.has(start) or not @span.has(end - 1us) { fail :outside_span }

  var rows = List<Row>(), at = start
  while at < end {
    invariant at <= end and rows.size <= max_rows and cover(rows, start, at)
    invariant every row in rows { @is_row(week.business, unit, row, end) }
    decreases end.micros() - at.micros()

    if rows.size == max_rows { fail :too_many_rows }
    row = @row_from(week, unit, at, end)
    rows.push(row)
    at = row.end
  }

  rows
}

// Returns the longest row that begins at `start`, and ends by `limit`.
fn Zone.row_from(self, week: OpenWeek, unit: Unit, start: Moment, limit: Moment) -> Row {
  proved require start < limit
  claim result.start == start
    and start < result.end <= limit
    and @is_row(week.business, unit, result, limit)

  (first_code, _) = @by_moment.code_from(start.micros())
  local_start = local_time_of(start, first_code)
  period = unit.period_around(local_start)

  // Reaching the period's end needn't end the row, since the clocks may go back just then.
  var end = start, open_time = 0s
  while end < limit {
    // The clock has stayed in the row's period so far.
    invariant every moment in start.micros()..end.micros() { @joins(unit, start.micros(), moment) }
    invariant open_time.micros() == @open_time(week.business, start, end)
    decreases limit.micros() - end.micros()

    (code, next_step) = @by_moment.code_from(end.micros())
    local = local_time_of(end, code).micros()
    has_moved = offset_of(code) != offset_of(first_code)
    if not (period.start <= local < period.end) or (unit is :hour and has_moved) { break }

    length = min(period.end - local, min(next_step, limit.micros()) - end.micros())
    proof open_clock_measures(self, week, start, end, end + length * 1us)
    open_time += (week.open_clock(local + length) - week.open_clock(local)) * 1us
    end += length * 1us
  }

  Row { start, end, local_start, occurrence: occurrence_of(first_code), open_time }
}
