// All that totals know apart from their events.

part of localtime

// A range's rows, and the tiles that say in which of them a moment is counted.
type Layout { unit: Unit, empty_rows: List<Row>, tiles: Tiles }
  claim are_bounds(@tiles.bins.bounds, @empty_rows)
  claim @tiles.bins.has_rows(@unit, @empty_rows)

spec fn are_bounds(bounds: [Moment], rows: [Row]) -> Bool {
  bounds.size == rows.size + 1
    and every i, row in rows { row.start == bounds[i] and row.end == bounds[i + 1] }
}

spec fn Bins.has_rows(self, unit: Unit, rows: [Row]) -> Bool {
  opaque

  @zone.are_rows(@week.business, unit, rows, @bounds[0], @end())
}

// Lays out the rows that `rows_between` found.
fn Layout.new(zone: Zone, take week: OpenWeek, unit: Unit, take empty_rows: List<Row>) -> Layout {
  require not empty_rows.is_empty()
  proved require zone.are_rows(
    week.business,
    unit,
    empty_rows,
    empty_rows[0].start,
    empty_rows[empty_rows.size - 1].end,
  )
  claim identical(result.zone(), zone) and identical(result.week(), old week)
  claim result.unit == unit and result.empty_rows == old empty_rows

  end = empty_rows[empty_rows.size - 1].end
  bins = Bins { zone, week, bounds: empty_rows.map(row => row.start) + [end] }
  Layout { unit, empty_rows, tiles: Tiles.new(bins) }
}

inline fn Layout.zone(self) -> read Zone { @tiles.bins.zone }

inline fn Layout.week(self) -> read OpenWeek { @tiles.bins.week }

fn Layout.start(self) -> Moment { @tiles.bins.bounds[0] }

fn Layout.end(self) -> Moment { @tiles.bins.end() }

fn Layout.bin_count(self) -> Size { @tiles.bins.count() }
