// The words in which the claims of Totals say how events are counted. None of this is compiled.

part of localtime

pub spec data Event { at: Moment, amount: Int }

// A batch's events. If `amounts` is empty, each is 0.
pub spec fn events_of(moments: [Moment], amounts: [Int]) -> [Event] {
  opaque

  claim result.size == moments.size
  claim every i, event in result {
    event.at == moments[i] and event.amount == (amounts.get(i) else 0)
  }

  at = moments.last() else return []
  last = moments.size - 1
  events_of(moments[..last], amounts) + [Event { at, amount: amounts.get(last) else 0 }]
}

// The events of every batch that was accepted.
pub spec fn Totals.events(self) -> [Event] { @history }

// The rows, without their events.
pub spec fn Totals.outline(self) -> [Row] { @layout.empty_rows }

pub spec fn Totals.zone(self) -> Zone { @layout.tiles.bins.zone }

pub spec fn Totals.business(self) -> BusinessHours { @layout.tiles.bins.week.business }

pub spec fn Totals.period(self) -> Unit { @layout.unit }

pub spec fn Totals.start(self) -> Moment { @layout.tiles.bins.bounds[0] }

pub spec fn Totals.end(self) -> Moment {
  bounds = @layout.tiles.bins.bounds
  bounds[bounds.size - 1]
}

pub spec fn Totals.is_open_at(self, moment: Moment) -> Bool {
  @zone().is_open_at(@business(), moment)
}

pub spec fn Totals.is_for(
  self,
  zone: Zone,
  business: BusinessHours,
  start: Moment,
  end: Moment,
) -> Bool {
  identical(@zone(), zone)
    and identical(@business(), business)
    and @start() == start
    and @end() == end
}

// Says that two Totals only differ in their events.
pub spec fn Totals.is_set_up_like(self, other: Totals) -> Bool { identical(@layout, other.layout) }

// The error that a batch should get, if any.
pub spec fn Totals.refusal(self, moments: [Moment], amounts: [Int]?) -> BatchError? {
  require moments.size <= Int.max_value(), (amounts else []).size <= Int.max_value()

  if amounts is some(all) and all.size != moments.size {
    return :counts_differ(moments.size, all.size)
  }

  if moments.find_where(moment => not @zone().covers(moment.micros())) is some(index) {
    return :outside_span(index)
  }

  if @events().size + moments.size > Int.max_value() { :too_many_events } else { none }
}

// Says that a move has the fault that an error names, and no earlier one.
pub spec fn Totals.is_move_fault(self, end: Moment, error: MoveError) -> Bool {
  (zone, business) = (@zone(), @business())
  match error {
    :earlier_end => end < @end()
    :outside_span =>
      @end() < end and zone.is_range_fault(business, @period(), @start(), end, :outside_span)
    :too_many_rows =>
      @end() < end and zone.is_range_fault(business, @period(), @start(), end, :too_many_rows)
    :passes_event(moment) => @end() <= moment < end
      and (any event in @events() { event.at == moment })
      and not @passes_event(moment)
      and any rows: List<Row> { zone.are_rows(business, @period(), rows, @start(), end) }
  }
}

// Says that an event was counted after the range, and is before `end`.
pub spec fn Totals.passes_event(self, end: Moment) -> Bool {
  any event in @events() { @end() <= event.at < end }
}

pub spec fn Row.holds(self, event: Event) -> Bool { @start <= event.at < @end }

// A row's four figures, with no limit on their size.
pub spec data Figures { count: Int, sum: Int, open_count: Int, open_sum: Int }

pub spec fn Totals.figures(self, row: Row, events: [Event]) -> Figures {
  Figures {
    count: events.count(event => row.holds(event)),
    sum: events.sum(event => if row.holds(event) { event.amount } else { 0 }),
    open_count: events.count(event => row.holds(event) and @is_open_at(event.at)),
    open_sum: events.sum(event => if row.holds(event) and @is_open_at(event.at) {
      event.amount
    } else {
      0
    }),
  }
}

pub spec fn Totals.sums_fit(self, row: Row) -> Bool {
  opaque

  exact = @figures(row, @events())
  -(1 << 63) <= exact.sum < 1 << 63 and -(1 << 63) <= exact.open_sum < 1 << 63
}

// Says that `row` is `empty` with the figures of its events.
pub spec fn Totals.is_filled_in(self, empty: Row, row: Row) -> Bool {
  opaque

  (count, sum, open_count, open_sum) = (row.count, row.sum, row.open_count, row.open_sum)
  row == Row {
    ..empty,
    count: row.count,
    sum: row.sum,
    open_count: row.open_count,
    open_sum: row.open_sum,
  } and @figures(empty, @events()) == Figures { count, sum, open_count, open_sum }
}
