// Totals events by local hour, day, week or month.

part of localtime

// Running totals for each row of a range. Only proofs keep the events. `earliest_after` is the
// earliest event that was counted after the range, or else `no_late_event`.
pub type Totals {
  layout: Layout,
  tallies: List<Tally>,
  event_count: Int,
  earliest_after: Moment,
  history: ProofOnly<List<Event>>,
}
  claim @layout.tiles.bins.are_tallies(@history, @tallies) and @event_count == @history.size
  claim is_earliest_from(@layout.end(), @history.map(event => event.at), @earliest_after)

// `outside_span` holds the index in its batch of the first timestamp at fault.
pub type BatchError =
  | counts_differ(timestamps: Int, amounts: Int)
  | outside_span(Int)
  | too_many_events

pub BatchError is Shown {
  fn text(self) -> Text {
    match self {
      :counts_differ(timestamps, amounts) =>
        "the number of timestamps is {timestamps}, but the number of amounts is {amounts}"
      :outside_span(index) => "timestamp {index} is outside the table's span"
      :too_many_events => "the number of events wouldn't fit in 64 bits"
    }
  }
}

// `row` is the index of the first row with a sum that doesn't fit in an Int.
pub data SumOverflow { row: Int }

pub SumOverflow is Shown {
  fn text(self) -> Text { "a sum in row {@row} doesn't fit in 64 bits" }
}

// Sets up a row for each local hour, day, week or month, from `start` until just before `end`.
pub fn Totals.new(
  zone: Zone,
  business: BusinessHours,
  unit: Unit,
  start: Moment,
  end: Moment,
) -> Totals fails RangeError {
  claim if fails error { zone.is_range_fault(business, unit, start, end, error) }
  claim if succeeds {
    result.is_for(zone, business, start, end)
      and result.period() == unit
      and result.events().is_empty()
  }

  claim if succeeds { zone.are_rows(business, unit, result.outline(), start, end) }

  week = OpenWeek.new(business)
  empty_rows = zone.rows_between(week, unit, start, end)
  layout = Layout.new(zone, week, unit, empty_rows)
  tallies = List.filled(layout.bin_count(), Tally {})
  Totals { layout, tallies, event_count: 0, earliest_after: no_late_event, history: proof_only([]) }
}

// Counts a batch of events, which may be in any order. With no list of amounts, each is 0. If it
// fails, it changes nothing.
pub fn Totals.add(edit self, moments: [Moment], amounts: [Int]? = none) fails BatchError {
  claim if fails error {
    (old self).refusal(moments, amounts) == error and identical(self, old self)
  }

  claim if succeeds { (old self).refusal(moments, amounts) is none }
  claim if succeeds {
    @events() == (old self).events() + events_of(moments, amounts else [])
  }

  claim @is_set_up_like(old self)

  if amounts is some(all) and all.size != moments.size {
    fail :counts_differ(moments.size, all.size)
  }

  if @layout.zone().span.find_outside(moments) is some(index) { fail :outside_span(index) }

  @event_count = @event_count.checked_add(moments.size) else fail :too_many_events
  @earliest_after =
    min(@earliest_after, @layout.tiles.tally(moments, amounts else [], edit @tallies))
  @history = proof_only(@history + events_of(moments, amounts else []))
}

// Returns every row with its totals so far, in order of moment. If a sum doesn't fit, a later batch
// may still bring it back.
pub fn Totals.rows(self) -> List<Row> fails SumOverflow {
  claim if fails error {
    error.row == @outline().find_where(row => not @sums_fit(row))
  }

  claim if succeeds { result.size == @outline().size }
  claim if succeeds {
    every i, row in result { @is_filled_in(@outline()[i], row) }
  }

  var rows = List<Row>()
  for index, row in @layout.empty_rows {
    invariant every i in 0..index {
      @is_filled_in(@layout.empty_rows[i], rows[i]) and @sums_fit(@layout.empty_rows[i])
    }

    proof row_has_its_bins(self, index, @history)
    (all, open) = (@section_tally(index + 1), @tallies[Int(bin_for(index + 1, true))])
    sum = Int.of(all.sum) else fail SumOverflow { row: index }
    open_sum = Int.of(open.sum) else fail SumOverflow { row: index }
    rows.push(Row { ..row, count: all.count, sum, open_count: open.count, open_sum })
  }

  rows
}

// Returns how many events came before the range.
pub fn Totals.count_before(self) -> Int {
  claim result == @events().count(event => event.at < @start())

  // The proof is slow and unsteady without this.
  proof early_events_have_their_bins(@layout.tiles.bins, @history)
  @section_tally(0).count
}

// Returns how many events came at or after the range's end.
pub fn Totals.count_after(self) -> Int {
  claim result == @events().count(event => event.at >= @end())

  @section_tally(@layout.empty_rows.size + 1).count
}

fn Totals.section_tally(self, section: Size) -> Tally {
  proved require section <= @layout.empty_rows.size + 1

  @tallies[Int(bin_for(section, false))].plus(@tallies[Int(bin_for(section, true))])
}
