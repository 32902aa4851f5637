// Cuts a range of moments into the rows of a report.

part of localtime

// The moments from `start` until just before `end`. `local_start` and `occurrence` are the local
// time and the repeat marker of its start. `open_time` is the real time for which the business is
// open, and `open_count` and `open_sum` are for just the events in that time.
pub data Row {
  start: Moment,
  end: Moment,
  local_start: LocalTime,
  occurrence: Occurrence,
  open_time: Duration,
  count: Int = 0,
  sum: Int = 0,
  open_count: Int = 0,
  open_sum: Int = 0,
}

const max_rows = 1_000_000

pub type RangeError = empty_range | outside_span | too_many_rows

pub RangeError is Shown {
  fn text(self) -> Text {
    match self {
      :empty_range => "the range's start isn't before its end"
      :outside_span => "some of the range is outside the table's span"
      :too_many_rows => "the range has more than {max_rows.with_commas()} rows"
    }
  }
}

fn Zone.rows_between(self, week: OpenWeek, unit: Unit, start: Moment, end: Moment) -> List<Row>
    fails RangeError {
  if end <= start { fail :empty_range }
  if not @span.has(start) or not @span.has(end - 1us) { fail :outside_span }

  var rows = List<Row>(), at = start
  while at < end {
    if rows.size == max_rows { fail :too_many_rows }
    row = @row_from(week, unit, at, end)
    rows.push(row)
    at = row.end
  }

  rows
}

// Returns the longest row that begins at `start`, and ends by `limit`.
fn Zone.row_from(self, week: OpenWeek, unit: Unit, start: Moment, limit: Moment) -> Row {
  (first_code, _) = @by_moment.code_from(start.micros())
  local_start = local_time_of(start, first_code)
  period = unit.period_around(local_start)

  // Reaching the period's end needn't end the row, since the clocks may go back just then.
  var end = start, open_time = 0s
  while end < limit {
    (code, next_step) = @by_moment.code_from(end.micros())
    local = local_time_of(end, code).micros()
    has_moved = offset_of(code) != offset_of(first_code)
    if not (period.start <= local < period.end) or (unit is :hour and has_moved) { break }

    length = min(period.end - local, min(next_step, limit.micros()) - end.micros())
    open_time += (week.open_clock(local + length) - week.open_clock(local)) * 1us
    end += length * 1us
  }

  Row { start, end, local_start, occurrence: occurrence_of(first_code), open_time }
}
