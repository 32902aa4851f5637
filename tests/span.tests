import localtime { Change, Choice, LocalTime, Policy, Span, UniversalTimes, Zone }
import ./samples { outcome, utc, wall }

const strict = Policy { repeated: :reject, skipped: :reject }
const lenient = Policy { repeated: :later, skipped: :later }

fn new_york_2026(span: Span) -> Zone {
  changes = [
    Change { at: utc("2026-03-08T07:00"), offset_seconds: -4 * 3600 },
    Change { at: utc("2026-11-01T06:00"), offset_seconds: -5 * 3600 },
  ]

  Zone.new(-5 * 3600, changes, span)
}

fn year_2026() -> Span {
  Span { start: utc("2026-01-01T05:00"), end: utc("2027-01-01T05:00") }
}

test "a span whose start isn't before its end is refused" {
  start = utc("2026-01-01T05:00")
  expect new_york_2026(Span { start, end: start - each(0us, 1us, 24h) }) fails :empty_span
}

test "a local time a microsecond outside the span isn't converted back" {
  zone = new_york_2026(year_2026())
  times = [each(LocalTime(wall("2026-01-01T00:00").micros() - 1), wall("2027-01-01T00:00"))]
  expect zone.to_universal(times, strict) fails :outside_span(0)
  expect zone.restore(times, [:once]) fails :outside_span(0)
  expect zone.to_universal([], strict) == UniversalTimes {}
  expect zone.restore([], []) == UniversalTimes {}
}

test "the first time at fault is named, whether it's skipped or outside the span" {
  zone = new_york_2026(year_2026())
  times = [wall("2026-03-08T02:30"), wall("2027-03-14T02:30")]
  expect zone.to_universal(times, lenient) fails :outside_span(1)
  expect zone.to_universal(times, strict) fails :skipped(0)
  expect zone.to_universal(times.reversed(), each(lenient, strict)) fails :outside_span(0)
}

test "a span may end between the two moments of a repeated time" {
  zone = new_york_2026(Span { ..year_2026(), end: utc("2026-11-01T06:00") })
  times = [wall("2026-11-01T01:30")]
  earlier = UniversalTimes { moments: [utc("2026-11-01T05:30")], statuses: [:repeated] }
  expect zone.restore(times, [:first]) == earlier
  expect zone.to_universal(times, Policy { ..strict, repeated: :earlier }) == earlier
  expect zone.to_universal(times, lenient) fails :outside_span(0)
  expect zone.restore(times, [:second]) fails :outside_span(0)
  expect zone.to_universal(times, strict) fails :repeated(0)
}

test "a span may start between the two readings of a skipped time" {
  zone = new_york_2026(Span { start: utc("2026-03-08T07:00") })
  times = [wall("2026-03-08T02:30")]
  expect zone.to_universal(times, Policy { ..strict, skipped: :earlier }) fails :outside_span(0)
  expect zone.to_universal(times, lenient)
    == UniversalTimes { moments: [utc("2026-03-08T07:30")], statuses: [:skipped] }
}

test "a time that would also fail without the span keeps that error" {
  zone = new_york_2026(Span { start: utc("2026-06-01T00:00"), end: utc("2026-07-01T00:00") })
  expect zone.to_universal([wall("2026-03-08T02:30")], strict) fails :skipped(0)
  expect zone.restore([wall("2026-11-01T01:30")], [:once]) fails :repeated(0)
  expect zone.restore([wall("2027-07-01T12:00")], [:first]) fails :not_repeated(0)
  expect zone.to_universal([LocalTime(1 << 59)], strict) fails :out_of_range(0)
}

test "a time outside the span is found wherever it is, in a list of any length" {
  size = each(1, 63, 64, 65, 130, 131_073)
  index = each(0, size / 2, size - 1)
  zone = new_york_2026(year_2026())
  var times = List.filled(size, wall("2026-12-31T23:59"))
  var universal = zone.to_universal(times, strict)
  for at in [index, size - 1] { times[at] = wall("2027-01-01T00:00") }
  expect outcome(() => zone.to_universal(times, strict)) == :failed(:outside_span(index))
  expect zone.to_universal_into(times, strict, edit universal) fails :outside_span(_)
  expect universal == UniversalTimes {}
}
