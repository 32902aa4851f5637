// Lemmas about adding a batch a piece at a time, and reading the tallies.

part of localtime

proof fn added_in_turn(
  bins: Bins,
  events: [Event],
  start: Int,
  end: Int,
  first: [Tally],
  before: [Tally],
  after: [Tally],
) {
  require 0 <= start <= end <= events.size
  require bins.has_added(events[..start], first, before),
    bins.has_added(events[start..end], before, after)
  claim bins.has_added(events[..end], first, after)
}

// Adds the events from `at` on whose bins were found.
proof fn found_in_turn(
  bins: Bins,
  moments: [Moment],
  amounts: [Int],
  at: Int,
  found: [i32],
  first: [Tally],
  before: [Tally],
  after: [Tally],
) {
  spec end = at + found.size

  require amounts.size == 0 or amounts.size == moments.size, 0 <= at, end <= moments.size

  spec events = events_of(moments, amounts)
  spec some_amounts = if amounts.is_empty() { amounts } else { amounts[at..end] }

  require every i, bin in found { bin == bins.bin_at(moments[at + i]) }
  require bins.has_added(events[..at], first, before),
    has_added_to(found, some_amounts, before, after)

  claim bins.has_added(events[..end], first, after)

  added_in_turn(bins, events, at, end, first, before, after)
}

proof fn row_has_its_bins(totals: Totals, index: Int, events: [Event]) {
  require 0 <= index < totals.outline().size

  spec bins = totals.layout.tiles.bins
  spec closed = 2 * (index + 1)
  claim totals.figures(totals.outline()[index], events) == Figures {
    count: bins.count_in(closed, events) + bins.count_in(closed + 1, events),
    sum: bins.sum_in(closed, events) + bins.sum_in(closed + 1, events),
    open_count: bins.count_in(closed + 1, events),
    open_sum: bins.sum_in(closed + 1, events),
  }

  if events.last() is some(last) {
    prove totals.outline()[index].holds(last) == (bins.section_at(last.at) == index + 1)
    row_has_its_bins(totals, index, events[..events.size - 1])
  }
}

proof fn early_events_have_their_bins(bins: Bins, events: [Event]) {
  claim events.count(event => event.at < bins.bounds[0])
    == bins.count_in(0, events) + bins.count_in(1, events)

  if events.last() is some(last) {
    early_events_have_their_bins(bins, events[..events.size - 1])
  }
}

proof fn none_found_after(bins: Bins, moments: [Moment], found: [i32]) {
  require found.size == moments.size, every i, moment in moments { found[i] == bins.bin_at(moment) }
  claim if found.count(each => each == 2 * bins.bounds.size) == 0 {
    every moment in moments { moment < bins.end() }
  }
}
