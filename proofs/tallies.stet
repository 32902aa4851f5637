// Lemmas about adding a batch a piece at a time, and reading the tallies.

part of localtime

proof fn events_between(moments: [Moment], amounts: [Int], start: Int, end: Int) {
  require amounts.size == 0 or amounts.size == moments.size, 0 <= start <= end <= moments.size

  spec some_amounts = if amounts.is_empty() { amounts } else { amounts[start..end] }
  claim events_of(moments[start..end], some_amounts) == events_of(moments, amounts)[start..end]
}

proof fn added_in_turn(
  bins: Bins,
  events: [Event],
  start: Int,
  end: Int,
  first: [Tally],
  before: [Tally],
  after: [Tally],
) {
  require 0 <= start <= end <= events.size
  require bins.has_added(events[..start], first, before),
    bins.has_added(events[start..end], before, after)
  claim bins.has_added(events[..end], first, after)
}

// Adds the events from `at` on whose bins were found.
proof fn found_in_turn(
  bins: Bins,
  moments: [Moment],
  amounts: [Int],
  at: Int,
  found: [i32],
  first: [Tally],
  before: [Tally],
  after: [Tally],
) {
  spec end = at + found.size

  require amounts.size == 0 or amounts.size == moments.size, 0 <= at, end <= moments.size

  spec events = events_of(moments, amounts)
  spec some_amounts = if amounts.is_empty() { amounts } else { amounts[at..end] }

  require every i, bin in found { bin == bins.bin_at(moments[at + i]) }
  require bins.has_added(events[..at], first, before),
    has_added_to(found, some_amounts, before, after)

  claim bins.has_added(events[..end], first, after)

  prove every bin: Int {
    found.count(each => each == bin) == bins.count_in(bin, events[at..end])
      and sum_for(bin, found, some_amounts) == bins.sum_in(bin, events[at..end])
  } by {
    found_rightly(bins, events[at..end], found, some_amounts, bin)
  }

  added_in_turn(bins, events, at, end, first, before, after)
}

proof fn found_rightly(bins: Bins, events: [Event], found: [i32], amounts: [Int], bin: Int) {
  require found.size == events.size
  require every i, event in events {
    found[i] == bins.bin_at(event.at) and event.amount == (amounts.get(i) else 0)
  }

  claim found.count(each => each == bin) == bins.count_in(bin, events)
  claim sum_for(bin, found, amounts) == bins.sum_in(bin, events)

  if found.size > 0 {
    found_rightly(bins, events[..found.size - 1], found[..found.size - 1], amounts, bin)
  }
}

proof fn all_in_one(only: Int, found: [i32], amounts: [Int]) {
  require every bin in found { bin == only }
  claim every bin: Int {
    found.count(each => each == bin) == (if bin == only { found.size } else { 0 })
      and sum_for(bin, found, amounts)
        == if bin == only { amounts[..min(found.size, amounts.size)].sum() } else { 0 }
  }

  if found.size > 0 { all_in_one(only, found[..found.size - 1], amounts) }
}

proof fn bins_share_no_event(bins: Bins, bin: Int, events: [Event]) {
  claim bins.count_in(bin, events) + bins.count_in(bin + 1, events) <= events.size

  if events.size > 0 { bins_share_no_event(bins, bin, events[..events.size - 1]) }
}

proof fn row_has_its_bins(totals: Totals, index: Int, events: [Event]) {
  require 0 <= index < totals.empty_rows.size

  spec bins = totals.tiles.bins
  spec closed = 2 * (index + 1)
  claim totals.figures(totals.empty_rows[index], events) == Figures {
    count: bins.count_in(closed, events) + bins.count_in(closed + 1, events),
    sum: bins.sum_in(closed, events) + bins.sum_in(closed + 1, events),
    open_count: bins.count_in(closed + 1, events),
    open_sum: bins.sum_in(closed + 1, events),
  }

  if events.last() is some(last) {
    prove totals.empty_rows[index].holds(last) == (bins.section_at(last.at) == index + 1)
    row_has_its_bins(totals, index, events[..events.size - 1])
  }
}

proof fn ends_have_their_bins(totals: Totals, events: [Event]) {
  spec bins = totals.tiles.bins
  spec after = 2 * bins.bounds.size
  claim events.count(event => event.at < totals.start())
    == bins.count_in(0, events) + bins.count_in(1, events)
  claim events.count(event => event.at >= totals.end())
    == bins.count_in(after, events) + bins.count_in(after + 1, events)

  if events.size > 0 { ends_have_their_bins(totals, events[..events.size - 1]) }
}
