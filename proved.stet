// States the rules in NOTES.md of the public calls, in order and under the same numbers. Rules 16
// and 17 are about memory and speed, which aren't proved. The statements' helpers come after them,
// and their lemmas are in proofs/rules.stet.
//
// This file is only here for its proofs, and the package's users can't import it. `clock_at` is a
// moment plus its offset.

part proofs/rules

import ./localtime {
  BatchError, BusinessHours, Change, ConversionError, Event, Figures, HoursError, LocalTime,
  LocalTimes, MoveError, Occurrence, OffsetSeconds, Opening, Policy, RangeError, Row, Span,
  SumOverflow, TableError, Totals, Unit, UniversalTimes, Zone, cover, have_same_rows,
  longer_range_has_the_same_starts, markers_are_true, skipped_times_are_jumped_over,
  rows_are_unique, rows_are_not_too_many, statuses_are_true, table_gives,
}

// Rule 1: each timestamp gets the offset that my table gives for that moment.
pub fn offsets_are_the_tables(
  first_offset: OffsetSeconds,
  changes: [Change],
  moments: [Moment],
  business: BusinessHours,
) -> LocalTimes fails TableError | ConversionError {
  claim if succeeds { result.times.size == moments.size }
  claim if succeeds {
    every i, moment in moments {
      ahead = Int(result.times[i]) - moment.micros()
      ahead % 1_000_000 == 0
        and table_gives(first_offset, changes, moment.micros(), ahead / 1_000_000)
    }
  }

  // A table is accepted if its changes are 52 hours apart. With no span, so is every timestamp.
  claim if every one in changes {
    every other in changes {
      one == other or (one.at.micros() - other.at.micros()).abs() >= 52 * 3_600_000_000
    }
  } {
    succeeds
  }

  Zone.new(first_offset, changes).to_local(moments, business)
}

// Rule 2, on the way to local time: a time that the clocks show twice is marked, and no other is.
pub fn repeats_are_marked(
  zone: Zone,
  moments: [Moment],
  business: BusinessHours,
  i: Size,
) -> LocalTimes fails ConversionError {
  require i < moments.size
  claim succeeds == are_covered(zone, moments)
  claim if succeeds {
    (result.occurrences[i] is :first) == is_shown_after(zone, result.times[i], moments[i])
      and (result.occurrences[i] is :second) == is_shown_before(zone, result.times[i], moments[i])
  }

  local = zone.to_local(moments, business)
  proof markers_are_true(zone, moments[i])
  proof readings_are_all(zone, local.times[i], moments[i])
  local
}

// Rule 2, on the way back: under any policy, a time is flagged just if it happened twice or never.
pub fn flags_are_true(zone: Zone, times: [LocalTime], policy: Policy, i: Size) -> UniversalTimes
    fails ConversionError {
  require i < times.size
  claim if succeeds {
    (result.statuses[i] is :skipped) == not is_shown(zone, times[i])
  }

  claim if succeeds {
    (result.statuses[i] is :repeated)
      == (is_shown_before(zone, times[i], result.moments[i])
        or is_shown_after(zone, times[i], result.moments[i]))
  }

  universal = zone.to_universal(times, policy)
  proof readings_are_all(zone, times[i], universal.moments[i])
  universal
}

// Rule 3: converting to local time and back, with the markers kept, restores every timestamp.
pub fn round_trip(zone: Zone, moments: [Moment], business: BusinessHours) -> UniversalTimes
    fails ConversionError {
  claim succeeds == are_covered(zone, moments)
  claim if succeeds { result.moments == moments }

  local = zone.to_local(moments, business)
  prove every i, moment in moments {
    micros = Int(local.times[i])
    match local.occurrences[i] {
      :once => zone.status_at(micros) is :ordinary and moment.micros() == zone.earlier_at(micros)
      :first => zone.status_at(micros) is :repeated and moment.micros() == zone.earlier_at(micros)
      :second => zone.status_at(micros) is :repeated and moment.micros() == zone.later_at(micros)
    }
  } by {
    markers_are_true(zone, moment)
  }

  zone.restore(local.times, local.occurrences)
}

// Rule 4: a repeated or skipped time is resolved as I asked, and never if I asked to reject it.
pub fn policy_is_followed(zone: Zone, times: [LocalTime], policy: Policy, i: Size) -> UniversalTimes
    fails ConversionError {
  require i < times.size
  claim if succeeds and is_shown(zone, times[i]) {
    moment = result.moments[i]
    zone.clock_at(moment.micros()) == Int(times[i])
      and (policy.repeated is :later or not is_shown_before(zone, times[i], moment))
      and (policy.repeated is :earlier or not is_shown_after(zone, times[i], moment))
  }

  // The offset from after the jump gives the earlier moment.
  claim if succeeds and not is_shown(zone, times[i]) {
    policy.skipped is not :reject and any change: Moment {
      side = if policy.skipped is :earlier { change.micros() } else { change.micros() - 1 }
      zone.clock_at(change.micros() - 1) < Int(times[i]) < zone.clock_at(change.micros())
        and result.moments[i].micros() == Int(times[i]) - zone.offset_at(side) * 1_000_000
    }
  }

  universal = zone.to_universal(times, policy)
  proof readings_are_all(zone, times[i], universal.moments[i])
  proof skipped_times_are_jumped_over(zone, times[i])
  universal
}

// Rule 4, the other way: a time is only refused if I asked for that, if it's within 26 hours of the
// ends of time, or if one of its readings is outside the span.
pub fn refusals_have_a_reason(zone: Zone, times: [LocalTime], policy: Policy) -> UniversalTimes
    fails ConversionError {
  claim if fails error {
    0 <= error.index() < times.size and match error {
      :repeated(i) => policy.repeated is :reject and zone.status_at(Int(times[i])) is :repeated
      :skipped(i) => policy.skipped is :reject and zone.status_at(Int(times[i])) is :skipped
      :out_of_range(i) => Int(times[i]).abs() > (1 << 59) - 26 * 3_600_000_000
      :outside_span(i) => not zone.covers(zone.earlier_at(Int(times[i])))
        or not zone.covers(zone.later_at(Int(times[i])))
      :not_repeated(_) | :counts_differ(_, _) => false
    }
  }

  zone.to_universal(times, policy)
}

// Rule 5: the weekday, the hour and the business-hours status are those of the local clock.
pub fn week_is_local(zone: Zone, moments: [Moment], openings: [Opening], i: Size) -> LocalTimes
    fails HoursError | ConversionError {
  require i < moments.size
  claim if succeeds {
    (day, minute) = (result.times[i].day_of_week(), result.times[i].minute_of_day())
    Int(result.weekdays[i]) == day
      and result.hours[i] == minute / 60
      and result.in_business_hours[i] == any opening in openings { opening.covers(day, minute) }
  }

  zone.to_local(moments, BusinessHours.new(openings))
}

// Rule 6: a timestamp gets the same answer in any list as it does by itself.
pub fn local_time_stands_alone(
  zone: Zone,
  moments: [Moment],
  business: BusinessHours,
  i: Size,
) -> Bool fails ConversionError {
  require i < moments.size
  claim succeeds == are_covered(zone, moments)
  claim if succeeds { result }

  (all, alone) = (zone.to_local(moments, business), zone.to_local([moments[i]], business))
  all.times[i] == alone.times[0]
    and all.occurrences[i] == alone.occurrences[0]
    and all.weekdays[i] == alone.weekdays[0]
    and all.hours[i] == alone.hours[0]
    and all.in_business_hours[i] == alone.in_business_hours[0]
}

// Rule 6, on the way back: so does a local time, and a list only fails at a time that would fail by
// itself.
pub fn moment_stands_alone(zone: Zone, times: [LocalTime], policy: Policy, i: Size) -> Bool {
  require i < times.size
  claim result

  alone = zone.to_universal([times[i]], policy) catch _ {
    _ = zone.to_universal(times, policy) catch error { return index_of(error) <= i }
    return false
  }

  all = zone.to_universal(times, policy) catch error { return index_of(error) != i }
  all.moments[i] == alone.moments[0] and all.statuses[i] == alone.statuses[0]
}

// Rule 7, that no call panics, is the line `must not panic` in localtime.stet.

// Rule 8: I never get an answer for a moment outside my span. Inside it, I get the answer that I'd
// get with no span. This and the next two each make one call both ways.
pub fn span_only_limits_to_local(
  first_offset: OffsetSeconds,
  changes: [Change],
  span: Span,
  moments: [Moment],
  business: BusinessHours,
) -> Answers<LocalTimes> fails TableError {
  claim if succeeds {
    result.with_span == if are_inside(span, moments) { result.without } else { none }
  }

  both_ways(first_offset, changes, span, zone => zone.to_local(moments, business))
}

pub fn span_only_limits_to_universal(
  first_offset: OffsetSeconds,
  changes: [Change],
  span: Span,
  times: [LocalTime],
  policy: Policy,
) -> Answers<UniversalTimes> fails TableError {
  claim if succeeds { is_only_limited(span, result) }

  both_ways(first_offset, changes, span, zone => zone.to_universal(times, policy))
}

pub fn span_only_limits_restore(
  first_offset: OffsetSeconds,
  changes: [Change],
  span: Span,
  times: [LocalTime],
  markers: [Occurrence],
) -> Answers<UniversalTimes> fails TableError {
  claim if succeeds { is_only_limited(span, result) }

  both_ways(first_offset, changes, span, zone => zone.restore(times, markers))
}

// Rule 9: `restore` may be given any two lists, however damaged. It only accepts those that
// `to_local` gives for the moments that it returns.
pub fn restore_invents_nothing(
  zone: Zone,
  times: [LocalTime],
  markers: [Occurrence],
  business: BusinessHours,
) -> LocalTimes fails ConversionError {
  claim never panics
  claim if succeeds { result.times == times and result.occurrences == markers }

  universal = zone.restore(times, markers)
  prove every i, moment in universal.moments {
    zone.time_at(moment) == times[i] and zone.marker_at(moment.micros()) == markers[i]
  } by {
    statuses_are_true(zone, times[i])
    markers_are_true(zone, moment)
  }

  zone.to_local(universal.moments, business) catch _ { panic("what's restored is in the span") }
}

// Rule 10: the rows cover my range exactly, with no gap, no overlap and no row of zero length.
pub fn rows_cover_the_range(
  zone: Zone,
  business: BusinessHours,
  unit: Unit,
  start: Moment,
  end: Moment,
  moments: [Moment],
  amounts: [Int]?,
) -> List<Row> fails RangeError | BatchError | SumOverflow {
  claim if succeeds { result.first()?.start == start and result.last()?.end == end }
  claim if succeeds {
    every i, row in result {
      row.start < row.end and (i == 0 or result[i - 1].end == row.start)
    }
  }

  var totals = Totals.new(zone, business, unit, start, end)
  totals.add(moments, amounts)
  totals.rows()
}

// Rule 11: no event is lost or counted twice, whatever batches were added.
pub fn every_event_is_counted_once(totals: Totals) -> List<Row> fails SumOverflow {
  claim if succeeds {
    totals.count_before() + result.sum(row => row.count) + totals.count_after()
      == totals.events().size
  }

  rows = totals.rows()
  proof counts_add_up(rows, totals.start(), totals.end(), totals.events())
  rows
}

// Rule 11, of each event: it's counted in the row that holds its moment, with the status that
// converting it gives.
pub fn an_event_goes_to_its_row(
  take totals: Totals,
  zone: Zone,
  business: BusinessHours,
  moment: Moment,
  amount: Int,
  i: Size,
) -> Bool fails BatchError | SumOverflow | ConversionError {
  claim if succeeds
      and (old totals).is_for(zone, business, (old totals).start(), (old totals).end()) {
    result
  }

  is_open = zone.to_local([moment], business).in_business_hours[0]
  earlier = totals.rows()
  totals.add([moment], [amount])
  later = totals.rows()
  if i >= earlier.size { return true }

  (before, after) = (earlier[i], later[i])
  is_inside = before.start <= moment < before.end
  spec event = Event { at: moment, amount }
  proof one_more_event(old totals, totals, event, totals.outline()[i], before, after)
  after.count - before.count == Int(is_inside)
    and after.open_count - before.open_count == Int(is_inside and is_open)
    and i128(after.sum) - before.sum == (if is_inside { amount } else { 0 })
    and i128(after.open_sum) - before.open_sum == if is_inside and is_open { amount } else { 0 }
}

// Rule 12: totals that were given the same events read the same, whatever their order and their
// batches, and however their ends got to where they are.
pub fn order_and_batches_are_ignored(a: Totals, b: Totals) -> Bool {
  spec are_alike = is_report(a, b.zone(), b.business(), b.period(), b.start())
    and a.end() == b.end()
    and is_permutation(a.events(), b.events())
  claim if are_alike { result }

  prove if are_alike { have_same_figures(a, b) } by { figures_ignore_order(a, b) }
  (first, second) = (reading(a), reading(b))
  first == second and a.count_before() == b.count_before() and a.count_after() == b.count_after()
}

// Rule 13: a move gives the rows that setting up the longer range gives. The totals may be any,
// with any batches and moves behind them.
pub fn a_move_gives_the_longer_ranges_rows(
  take totals: Totals,
  zone: Zone,
  business: BusinessHours,
  unit: Unit,
  start: Moment,
  end: Moment,
) -> Bool fails MoveError | RangeError | SumOverflow {
  spec is_same = is_report(old totals, zone, business, unit, start)
  claim if succeeds and is_same { result }

  totals.move_end(end)
  fresh = Totals.new(zone, business, unit, start, end)
  prove if is_same { have_same_rows(totals, fresh) } by { rows_are_unique(totals, fresh) }
  (moved, expected) = (totals.rows(), fresh.rows())
  moved.size == expected.size and every i, row in moved { without_events(row) == expected[i] }
}

// Rule 13, of the events: the old rows keep their counts and their exact sums, even those that
// don't fit, and new rows start at zero.
pub fn a_move_keeps_the_figures(edit totals: Totals, end: Moment) fails MoveError {
  spec before = old totals
  claim totals.count_before() == before.count_before()
  claim totals.count_after() == before.count_after()
  claim before.outline().size <= totals.outline().size and totals.events() == before.events()
  claim every i in 0..totals.outline().size { keeps_figures(before, totals, i, before.events()) }

  totals.move_end(end)
  proof longer_range_has_the_same_starts(
    totals.zone(),
    totals.business(),
    totals.period(),
    before.outline(),
    totals.outline(),
    before.start(),
    before.end(),
    end,
  )
  prove every i in 0..totals.outline().size {
    keeps_figures(before, totals, i, before.events())
  } by {
    row_keeps_its_events(before, totals, i, before.events())
  }
}

// Rule 14, of a batch: one that's refused changes nothing that I can read.
pub fn a_failed_batch_changes_nothing(before: Totals, moments: [Moment], amounts: [Int]?) -> Bool {
  claim result

  var after = copy before
  after.add(moments, amounts) catch _ { return order_and_batches_are_ignored(before, after) }
  true
}

// Rule 14, of a move: one that's refused changes nothing that I can read.
pub fn a_refused_move_changes_nothing(before: Totals, end: Moment) -> Bool {
  claim result

  var after = copy before
  after.move_end(end) catch _ { return order_and_batches_are_ignored(before, after) }
  true
}

// Rule 15: the end never moves past an event that was counted after the range. Apart from that, a
// later end is refused just as setting up would refuse it.
pub fn a_move_is_refused_like_setting_up(
  take totals: Totals,
  zone: Zone,
  business: BusinessHours,
  unit: Unit,
  start: Moment,
  end: Moment,
) -> Refusals {
  spec is_same = is_report(old totals, zone, business, unit, start)
  claim if end < (old totals).end() { result.moving == :earlier_end }
  claim if is_same and (old totals).end() <= end {
    match result.setting_up {
      some(:empty_range) => false
      some(:outside_span) => result.moving == :outside_span
      some(:too_many_rows) => result.moving == :too_many_rows
      none => if (old totals).passes_event(end) {
        result.moving is some(:passes_event(_))
      } else {
        result.moving is none
      }
    }
  }

  var refusals = Refusals { setting_up: none, moving: none }
  _ = Totals.new(zone, business, unit, start, end) catch error { refusals.setting_up = error }
  totals.move_end(end) catch error { refusals.moving = error }
  proof rows_are_not_too_many(zone, business, unit, start, end)
  refusals
}

// The rest of this file is the terms and helpers of those statements.

spec fn are_covered(zone: Zone, moments: [Moment]) -> Bool {
  every moment in moments { zone.covers(moment.micros()) }
}

spec fn is_shown(zone: Zone, local: LocalTime) -> Bool {
  any moment: Int { zone.clock_at(moment) == Int(local) }
}

spec fn is_shown_before(zone: Zone, local: LocalTime, moment: Moment) -> Bool {
  any other: Int {
    other < moment.micros() and zone.clock_at(other) == Int(local)
  }
}

spec fn is_shown_after(zone: Zone, local: LocalTime, moment: Moment) -> Bool {
  any other: Int {
    other > moment.micros() and zone.clock_at(other) == Int(local)
  }
}

fn index_of(error: ConversionError) -> Int {
  match error {
    :repeated(index) | :skipped(index) | :not_repeated(index) | :out_of_range(index) => index
    :outside_span(index) => index
    :counts_differ(_, _) => -1
  }
}

// One call's answers, with a span and without it. A failure is kept as none.
pub data Answers<T> { with_span: T?, without: T? }

inline fn both_ways<T: Owned>(
  first_offset: OffsetSeconds,
  changes: [Change],
  span: Span,
  convert: fn(Zone) -> T fails ConversionError,
) -> Answers<T> fails TableError {
  (limited, unlimited) = (Zone.new(first_offset, changes, span), Zone.new(first_offset, changes))
  with_span: T? = some(convert(limited)) catch _ { none }
  without: T? = some(convert(unlimited)) catch _ { none }
  Answers { with_span, without }
}

spec fn are_inside(span: Span, moments: [Moment]) -> Bool {
  every moment in moments {
    not (span.start is some(start) and moment < start)
      and not (span.end is some(end) and moment >= end)
  }
}

spec fn is_only_limited(span: Span, answers: Answers<UniversalTimes>) -> Bool {
  is_inside = answers.without is some(universal) and are_inside(span, universal.moments)
  answers.with_span == if is_inside { answers.without } else { none }
}

// Says that totals were set up with these, wherever their end is now.
spec fn is_report(
  totals: Totals,
  zone: Zone,
  business: BusinessHours,
  unit: Unit,
  start: Moment,
) -> Bool {
  totals.is_for(zone, business, start, totals.end()) and totals.period() == unit
}

type Reading = rows(List<Row>) | overflow(Int)

inline fn reading(totals: Totals) -> Reading {
  :rows(totals.rows() catch error { return :overflow(error.row) })
}

inline fn without_events(row: Row) -> Row {
  Row { ..row, count: 0, sum: 0, open_count: 0, open_sum: 0 }
}

spec fn keeps_figures(before: Totals, after: Totals, i: Int, events: [Event]) -> Bool {
  0 <= i < after.outline().size
    and after.figures(after.outline()[i], events)
      == if i < before.outline().size {
        before.figures(before.outline()[i], events)
      } else {
        Figures { count: 0, sum: 0, open_count: 0, open_sum: 0 }
      }
}

pub data Refusals { setting_up: RangeError?, moving: MoveError? }
