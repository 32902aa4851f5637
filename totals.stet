// Totals events by local hour, day, week or month.

part of localtime

pub type Totals { empty_rows: List<Row> }

// Sets up a row for each local hour, day, week or month, from `start` until just before `end`.
pub fn Totals.new(
  zone: Zone,
  business: BusinessHours,
  unit: Unit,
  start: Moment,
  end: Moment,
) -> Totals fails RangeError {
  Totals { empty_rows: zone.rows_between(OpenWeek.new(business), unit, start, end) }
}

// Returns every row, in order of moment.
pub fn Totals.rows(self) -> List<Row> { @empty_rows }
