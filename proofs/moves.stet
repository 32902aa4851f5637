// Lemmas about giving a range a later end.

part of localtime

// Two rows that start together end together, unless the shorter range cuts its own short.
proof fn rows_start_alike(
  zone: Zone,
  business: BusinessHours,
  unit: Unit,
  rows: [Row],
  longer: [Row],
  start: Moment,
  end: Moment,
  later_end: Moment,
  i: Int,
) {
  require zone.are_rows(business, unit, rows, start, end), end <= later_end
  require zone.are_rows(business, unit, longer, start, later_end), 0 <= i < rows.size
  decreases i
  claim i < longer.size and rows[i].start == longer[i].start
  claim rows[i].end == min(longer[i].end, end)

  if i > 0 {
    rows_start_alike(zone, business, unit, rows, longer, start, end, later_end, i - 1)
  }
}

// A longer range's rows begin with a shorter one's, whose last may have been cut short.
pub proof fn longer_range_has_the_same_starts(
  zone: Zone,
  business: BusinessHours,
  unit: Unit,
  rows: [Row],
  longer: [Row],
  start: Moment,
  end: Moment,
  later_end: Moment,
) {
  require zone.are_rows(business, unit, rows, start, end), end <= later_end
  require zone.are_rows(business, unit, longer, start, later_end)
  claim rows.size <= longer.size
  claim every i, row in rows {
    row.start == longer[i].start and row.end == min(longer[i].end, end)
  }

  rows_start_alike(zone, business, unit, rows, longer, start, end, later_end, rows.size - 1)
}

// Says that `longer` has the same sections until this range's end.
spec fn Bins.is_extended_by(self, longer: Bins) -> Bool {
  identical(@zone, longer.zone)
    and identical(@week.business, longer.week.business)
    and @bounds.size <= longer.bounds.size
    and (every i in 0..@bounds.size - 1 { @bounds[i] == longer.bounds[i] })
    and @end() <= longer.bounds[@bounds.size - 1]
}

proof fn bin_after_move(bins: Bins, longer: Bins, moment: Moment) {
  require bins.is_extended_by(longer)
  claim if moment < bins.end() {
    longer.bin_at(moment) == bins.bin_at(moment) and bins.bin_at(moment) < bins.count() - 2
  }

  claim if moment >= longer.end() {
    bins.bin_at(moment) == bins.count() - 2 and longer.bin_at(moment) == longer.count() - 2
  }
}

proof fn bin_keeps_its_events(bins: Bins, longer: Bins, events: [Event], bin: Int) {
  require bins.is_extended_by(longer), 0 <= bin < longer.count()
  require every event in events { event.at < bins.end() or longer.end() <= event.at }

  spec was = if bin < bins.count() - 2 { bin } else { bin - longer.count() + bins.count() }
  spec is_new = bins.count() - 2 <= bin < longer.count() - 2
  claim longer.count_in(bin, events) == if is_new { 0 } else { bins.count_in(was, events) }
  claim longer.sum_in(bin, events) == if is_new { 0 } else { bins.sum_in(was, events) }

  if events.last() is some(last) {
    bin_after_move(bins, longer, last.at)
    bin_keeps_its_events(bins, longer, events[..events.size - 1], bin)
  }
}

proof fn widened_tallies_are_right(
  bins: Bins,
  longer: Bins,
  events: [Event],
  tallies: [Tally],
  wider: [Tally],
) {
  require bins.is_extended_by(longer), bins.are_tallies(events, tallies)
  require every event in events { event.at < bins.end() or longer.end() <= event.at }
  require wider.size == longer.count(), is_widened(tallies, wider)
  claim longer.are_tallies(events, wider)

  prove every bin, tally in wider {
    tally.count == longer.count_in(bin, events) and tally.sum == longer.sum_in(bin, events)
  } by {
    bin_keeps_its_events(bins, longer, events, bin)
  }
}

// Says that two totals' rows only differ in their events.
pub spec fn have_same_rows(a: Totals, b: Totals) -> Bool {
  a.outline().size == b.outline().size and every i, row in a.outline() {
    other = b.outline()[i]
    row.start == other.start
      and row.end == other.end
      and row.local_start == other.local_start
      and row.occurrence == other.occurrence
      and row.open_time == other.open_time
  }
}

pub proof fn rows_are_unique(a: Totals, b: Totals) {
  require a.is_for(b.zone(), b.business(), b.start(), b.end()), a.period() == b.period()
  claim have_same_rows(a, b)

  (zone, business, start, end) = (a.zone(), a.business(), a.start(), a.end())
  longer_range_has_the_same_starts(
    zone,
    business,
    a.period(),
    a.outline(),
    b.outline(),
    start,
    end,
    end,
  )
}

// No range both has its rows and has too many.
pub proof fn rows_are_not_too_many(
  zone: Zone,
  business: BusinessHours,
  unit: Unit,
  start: Moment,
  end: Moment,
) {
  claim every rows: List<Row> {
    every first: List<Row> {
      not (zone.are_rows(business, unit, rows, start, end)
        and zone.are_too_many(business, unit, first, start, end))
    }
  } by {
    first_rows_reach_the_end(zone, business, unit, rows, first, start, end)
  }
}

proof fn first_rows_reach_the_end(
  zone: Zone,
  business: BusinessHours,
  unit: Unit,
  rows: [Row],
  first: [Row],
  start: Moment,
  end: Moment,
) {
  claim not (zone.are_rows(business, unit, rows, start, end)
    and zone.are_too_many(business, unit, first, start, end))

  if zone.are_rows(business, unit, rows, start, end)
      and zone.are_too_many(business, unit, first, start, end) {
    reached = first[first.size - 1].end
    longer_range_has_the_same_starts(zone, business, unit, first, rows, start, reached, end)
  }
}
