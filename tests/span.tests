import localtime { LocalTime, LocalTimes, Policy, Span, UniversalTimes }
import ./samples { new_york_2026, nine_to_five, utc, wall, year_2026 }

const strict = Policy { repeated: :reject, skipped: :reject }
const lenient = Policy { repeated: :later, skipped: :later }

test "a span whose start isn't before its end is refused" {
  start = utc("2026-01-01T05:00")
  expect new_york_2026(Span { start, end: start - each(0us, 1us, 24h) }) fails :empty_span
}

test "a span of one microsecond converts just that moment" {
  start = utc("2026-01-01T05:00")
  zone = new_york_2026(Span { start, end: start + 1us })
  expect zone.to_local([start], nine_to_five()).times == [wall("2026-01-01T00:00")]
  expect zone.to_local([start + each(-1us, 1us)], nine_to_five()) fails :outside_span(0)
}

test "a span's first and last microseconds are converted and restored, and the next ones aren't" {
  zone = new_york_2026()
  (first, last) = (utc("2026-01-01T05:00"), utc("2027-01-01T05:00") - 1us)
  local = zone.to_local([first, last], nine_to_five())
  expect "{local.times[0]} {local.times[1]}" == "2026-01-01T00:00:00.000 2026-12-31T23:59:59.999999"
  expect zone.restore(local.times, local.occurrences).moments == [first, last]
  expect zone.to_local([each(first - 1us, last + 1us)], nine_to_five()) fails :outside_span(0)
  expect zone.to_local([], nine_to_five()) == LocalTimes {}
}

test "either side of a span may be left out" {
  julys = [2026, 2027, 2025].map(year => utc("{year}-07-01T13:30"))
  (year, office) = (year_2026, nine_to_five())
  expect new_york_2026(year).to_local(julys, office) fails :outside_span(1)
  expect new_york_2026(Span { start: year.start }).to_local(julys, office) fails :outside_span(2)
  expect new_york_2026(Span { end: year.end }).to_local(julys, office) fails :outside_span(1)
  expect new_york_2026(Span {}).to_local(julys, office).times
    == [wall("2026-07-01T09:30"), wall("2027-07-01T08:30"), wall("2025-07-01T08:30")]
}

test "a local time a microsecond outside the span isn't converted back" {
  zone = new_york_2026()
  times = [each(LocalTime(wall("2026-01-01T00:00").micros() - 1), wall("2027-01-01T00:00"))]
  expect zone.to_universal(times, strict) fails :outside_span(0)
  expect zone.restore(times, [:once]) fails :outside_span(0)
  expect zone.to_universal([], strict) == UniversalTimes {}
  expect zone.restore([], []) == UniversalTimes {}
}

test "the first time at fault is named, whether it's skipped or outside the span" {
  zone = new_york_2026()
  times = [wall("2026-03-08T02:30"), wall("2027-03-14T02:30")]
  expect zone.to_universal(times, lenient) fails :outside_span(1)
  expect zone.to_universal(times, strict) fails :skipped(0)
  expect zone.to_universal(times.reversed(), each(lenient, strict)) fails :outside_span(0)
}

test "a span may end between the two moments of a repeated time" {
  zone = new_york_2026(Span { ..year_2026, end: utc("2026-11-01T06:00") })
  times = [wall("2026-11-01T01:30")]
  local = zone.to_local([utc("2026-11-01T05:30")], nine_to_five())
  expect local.times == times and local.occurrences == [:first]

  earlier = UniversalTimes { moments: [utc("2026-11-01T05:30")], statuses: [:repeated] }
  expect zone.restore(times, [:first]) == earlier
  expect zone.to_universal(times, Policy { ..strict, repeated: :earlier }) == earlier
  expect zone.to_universal(times, lenient) fails :outside_span(0)
  expect zone.restore(times, [:second]) fails :outside_span(0)
  expect zone.to_universal(times, strict) fails :repeated(0)
}

test "a span may start between the two readings of a skipped time" {
  zone = new_york_2026(Span { start: utc("2026-03-08T07:00") })
  times = [wall("2026-03-08T02:30")]
  expect zone.to_universal(times, Policy { ..strict, skipped: :earlier }) fails :outside_span(0)
  expect zone.to_universal(times, lenient)
    == UniversalTimes { moments: [utc("2026-03-08T07:30")], statuses: [:skipped] }
}

test "a time that would also fail without the span keeps that error" {
  zone = new_york_2026(Span { start: utc("2026-06-01T00:00"), end: utc("2026-07-01T00:00") })
  expect zone.to_universal([wall("2026-03-08T02:30")], strict) fails :skipped(0)
  expect zone.restore([wall("2026-11-01T01:30")], [:once]) fails :repeated(0)
  expect zone.restore([wall("2027-07-01T12:00")], [:first]) fails :not_repeated(0)
  expect zone.to_universal([LocalTime(1 << 59)], strict) fails :out_of_range(0)
}

test "a local time outside the span is found wherever it is, in a list of any length" {
  size = each(1, 63, 64, 65, 130, 131_073)
  index = each(0, size / 2, size - 1)
  zone = new_york_2026()
  var times = List.filled(size, wall("2026-12-31T23:59"))
  var universal = zone.to_universal(times, strict)
  for at in [index, size - 1] { times[at] = wall("2027-01-01T00:00") }
  expect zone.to_universal(times, strict) fails :outside_span(index)
  expect zone.to_universal_into(times, strict, edit universal) fails :outside_span(_)
  expect universal == UniversalTimes {}
}

test "a moment outside the span is found wherever it is, in a list of any length" {
  size = each(1, 63, 64, 65, 130, 131_073)
  index = each(0, size / 2, size - 1)
  (zone, office) = (new_york_2026(), nine_to_five())
  var moments = List.filled(size, utc("2026-01-01T05:00"))
  var local = zone.to_local(moments, office)
  for at in [index, size - 1] { moments[at] -= 1us }
  expect zone.to_local(moments, office) fails :outside_span(index)
  expect zone.to_local_into(moments, office, edit local) fails :outside_span(_)
  expect local == LocalTimes {}
}

test "the first of two stale timestamps in a million is named, and no list keeps anything" {
  (zone, office) = (new_york_2026(), nine_to_five())
  june = utc("2026-06-01T00:00")
  var moments = List.filled_by(1_000_000, i => june + i * 1s)
  var local = zone.to_local(moments, office)
  for at in [700_001, 900_000] { moments[at] = utc("2027-07-01T13:30") }
  expect zone.to_local_into(moments, office, edit local) fails :outside_span(700_001)
  expect local == LocalTimes {}
}
