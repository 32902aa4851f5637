// Compares totals with their plain version.

import localtime { BatchError, BusinessHours, Row, Span, Totals, Unit, Zone }
import random { Rng }
import ./generated { any_moments, any_openings, any_table, one_of }
import ./outcomes { outcome }
import ./plain
import ./plain_totals { Event, Report }

// Its range is around a change, and has from a microsecond or two to some dozens of rows.
fn any_report(edit rng: Rng, unit: Unit) -> Report {
  rules = any_table(edit rng)
  moments = any_moments(edit rng, rules)
  middle = moments[rng.below(moments.size)]
  longest = match unit {
    :hour => 37
    :day => 41
    :week | :month => 43
  }

  reach = 1 << one_of(edit rng, [0, 27, 33, longest, longest, longest])
  start = middle - rng.between(1, reach) * 1us
  end = middle + rng.between(1, reach) * 1us
  Report { rules, openings: any_openings(edit rng), unit, start, end }
}

// Returns events in order. Many are next to a row's bound, a change, an opening or a closing, and
// some come in bursts that fill a block.
fn any_events(edit rng: Rng, report: Report) -> List<Event> {
  var moments = any_moments(edit rng, report.rules)
  for row in report.rows([]) {
    inside = row.start + rng.below((row.end - row.start).micros()) * 1us
    clock = report.rules.local_at(inside.micros()).floor_mod((24h).micros()) * 1us
    opening = rng.choice(report.openings)
    (opens, closes) = (opening?.opens else 0h, opening?.closes else 0h)
    for edge in [row.start, row.end, inside, inside - clock + opens, inside - clock + closes] {
      moments.extend([edge - 1us, edge])
      if rng.chance(0.03) {
        moments.extend(List.filled_by(300, i => edge + (i - 150) * 1us))
      }
    }
  }

  largest = 1 << one_of(edit rng, [4, 33, 55, 55, 61])
  moments.sorted().map(at => Event { at, amount: rng.between(-largest, largest) })
}

fn totals_for(report: Report, span: Span = Span {}) -> Totals {
  zone = Zone.new(report.rules.first_offset_seconds, report.rules.changes, span)
  Totals.new(zone, BusinessHours.new(report.openings), report.unit, report.start, report.end)
}

fn add_events(edit totals: Totals, events: [Event]) fails BatchError {
  totals.add(events.map(event => event.at), events.map(event => event.amount))
}

fn expect_plain_totals(totals: Totals, report: Report, events: [Event]) {
  expect outcome(() => totals.rows()) == outcome(() => report.rows(events))
  expect totals.count_before() == events.count(event => event.at < report.start)
  expect totals.count_after() == events.count(event => event.at >= report.end)
}

test "any order and any batches give the plain version's totals" (seed: Int, unit: Unit) {
  set_time_limit(120s)
  var rng = random.new(seed)
  report = any_report(edit rng, unit)
  var events = any_events(edit rng, report)
  for _ in ["sorted", "shuffled"] {
    var totals = totals_for(report)
    pause = rng.below(events.size)
    add_events(edit totals, events[..pause])
    expect_plain_totals(totals, report, events[..pause])
    for batch in events[pause..].chunks(one_of(edit rng, [1, 63, 64, 65, 4000])) {
      add_events(edit totals, batch)
    }

    expect_plain_totals(totals, report, events)

    totals.add(events.map(event => event.at))
    expect_plain_totals(totals, report, events + events.map(event => Event { ..event, amount: 0 }))
    rng.shuffle(edit events)
  }
}

test "a span refuses a batch at its first event outside, and the other batches count" (
  seed: Int,
  unit: Unit,
) {
  set_time_limit(120s)
  var rng = random.new(seed)
  report = any_report(edit rng, unit)
  margin = one_of(edit rng, [0, 1, 1 << 36]) * 1us
  (start, end) = (report.start - margin, report.end + margin)
  span = [Span { start, end }, Span { start }, Span { end }][rng.below(3)]
  var events = any_events(edit rng, report)
  if rng.chance(0.5) { rng.shuffle(edit events) }

  var totals = totals_for(report, span), accepted = List<Event>()
  for batch in events.chunks(one_of(edit rng, [3, 64, 200])) {
    if batch.find_where(event => plain.is_outside(span, event.at)) is some(first) {
      expect add_events(edit totals, batch) fails BatchError.outside_span(first)
    } else {
      add_events(edit totals, batch)
      accepted.extend(batch)
    }
  }

  expect_plain_totals(totals, report, accepted)
}

test "moves between batches give the plain version's totals for the longer range" (
  seed: Int,
  unit: Unit,
) {
  set_time_limit(120s)
  var rng = random.new(seed)
  whole = any_report(edit rng, unit)
  span = Span { end: whole.end }
  pool = any_events(edit rng, whole).filter(event => event.at < whole.end)

  // The ends are next to events, and so next to rows' bounds, changes, openings and closings.
  marks = pool.map(event => event.at + 1us).filter(at => whole.start < at) + [whole.end]
  ends = List.filled_by(5, _ => marks[rng.below(marks.size)]).sorted()
  var report = Report { ..whole, end: ends[0] }, totals = totals_for(report, span)
  var added = List<Event>()

  // There's nothing beyond a span that ends at the last moment of all.
  outside = [whole.end + 1us].filter(at => at > whole.end)
  for next in ends[1..] + [whole.end] {
    var batch = pool.filter(event => rng.chance(if event.at < report.end { 0.3 } else { 0.002 }))
    if rng.chance(0.5) { rng.shuffle(edit batch) }
    add_events(edit totals, batch)
    added.extend(batch)

    // The last of these is as far as the end can go, if an event is in its way.
    reachable = added.map(event => event.at).filter(at => report.end <= at < next).min() else next
    for end in outside + [report.end - 1us, next, reachable] {
      expect outcome(() => totals.move_end(end)) == outcome(() => report.move_end(span, added, end))
    }

    expect report.end == reachable
    expect_plain_totals(totals, report, added)
  }
}

// Beyond about four years, a range's tiles get longer, and more of them have several changes.
test "rows get the plain version's totals in a much longer range too" (seed: Int, unit: Unit) {
  set_time_limit(120s)
  var rng = random.new(seed)
  report = any_report(edit rng, unit)
  var events =
    any_events(edit rng, report).map(event => Event { ..event, amount: event.amount >> 16 })
  if rng.chance(0.5) { rng.shuffle(edit events) }

  reach = rng.below(1 << if unit is :hour { 47 } else { one_of(edit rng, [48, 50]) }) * 1us
  var totals = totals_for(Report { ..report, start: report.start - reach, end: report.end + reach })
  add_events(edit totals, events)
  rows = totals.rows().filter(row => report.start < row.end and row.start < report.end)
  expect rows
    == Report { ..report, start: rows[0].start, end: rows[rows.size - 1].end }.rows(events)
}

// The plain version is too slow for a long list, so this one has many copies of a short one.
test "a list that the cores share gets the plain version's totals" (seed: Int, unit: Unit) {
  set_time_limit(120s)
  var rng = random.new(seed)
  report = any_report(edit rng, unit)
  pool = any_events(edit rng, report)
  copies = 131_073.ceil_div(pool.size)
  small = pool.map(event => Event { ..event, amount: event.amount / copies })
  var events = List.filled_by(pool.size * copies, i => small[i / copies])
  if rng.chance(0.5) { rng.shuffle(edit events) }

  var totals = totals_for(report)
  add_events(edit totals, events)
  expected = outcome(() => {
    rows = report.rows(small.map(event => Event { ..event, amount: event.amount * copies }))
    rows.map(row => Row { ..row, count: row.count * copies, open_count: row.open_count * copies })
  })

  expect outcome(() => totals.rows()) == expected
  expect totals.count_before() == events.count(event => event.at < report.start)
  expect totals.count_after() == events.count(event => event.at >= report.end)
}
