// Lemmas for the rules that proved.stet states.

part of proved

// The clocks show a local time at its two readings, unless it's skipped, and at no other moment.
proof fn readings_are_all(zone: Zone, local: LocalTime, moment: Moment) {
  spec is_real = zone.status_at(Int(local)) is not :skipped
  spec earlier = zone.earlier_at(Int(local))
  spec later = zone.later_at(Int(local))
  claim if zone.status_at(Int(local)) is :ordinary { earlier == later } else { earlier < later }
  claim if is_real {
    zone.clock_at(earlier) == Int(local) and zone.clock_at(later) == Int(local)
  }

  claim is_shown(zone, local) == is_real
  claim is_shown_before(zone, local, moment) == (is_real and earlier < moment.micros())
  claim is_shown_after(zone, local, moment) == (is_real and later > moment.micros())

  statuses_are_true(zone, local)
}

proof fn counts_add_up(rows: [Row], start: Moment, end: Moment, events: [Event]) {
  require cover(rows, start, end)
  require every row in rows { row.count == events.count(event => row.holds(event)) }
  claim events.count(event => event.at < start)
      + rows.sum(row => row.count)
      + events.count(event => event.at >= end)
    == events.size

  if rows.last() is some(last) {
    counts_add_up(rows[..rows.size - 1], start, last.start, events)
  }
}

proof fn one_more_event(
  earlier: Totals,
  later: Totals,
  event: Event,
  empty: Row,
  before: Row,
  after: Row,
) {
  require later.is_set_up_like(earlier), later.events() == earlier.events() + [event]
  require earlier.is_filled_in(empty, before), later.is_filled_in(empty, after)

  spec is_inside = before.holds(event)
  spec is_open = is_inside and later.is_open_at(event.at)
  claim after.count - before.count == Int(is_inside)
  claim after.open_count - before.open_count == Int(is_open)
  claim after.sum - before.sum == if is_inside { event.amount } else { 0 }
  claim after.open_sum - before.open_sum == if is_open { event.amount } else { 0 }
}

spec fn have_same_figures(a: Totals, b: Totals) -> Bool {
  have_same_rows(a, b) and every i, row in a.outline() {
    a.figures(row, a.events()) == b.figures(b.outline()[i], b.events())
      and a.sums_fit(row) == b.sums_fit(b.outline()[i])
  }
}

proof fn figures_ignore_order(a: Totals, b: Totals) {
  require is_report(a, b.zone(), b.business(), b.period(), b.start()), a.end() == b.end()
  require is_permutation(a.events(), b.events())
  claim have_same_figures(a, b)

  rows_are_unique(a, b)
}

proof fn row_keeps_its_events(before: Totals, after: Totals, i: Int, events: [Event]) {
  require after.is_for(before.zone(), before.business(), before.start(), after.end())
  require 0 <= i < after.outline().size
  require every event in events {
    after.outline()[i].holds(event)
      == (i < before.outline().size and before.outline()[i].holds(event))
  }

  claim keeps_figures(before, after, i, events)

  if not events.is_empty() {
    row_keeps_its_events(before, after, i, events[..events.size - 1])
  }
}
