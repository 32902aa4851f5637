import localtime { Change, OffsetSeconds, Span, Zone }
import ./outcomes { outcome }
import ./samples { nine_to_five, utc }

fn change(since_1970: Duration, offset_seconds: OffsetSeconds) -> Change {
  Change { at: Moment.epoch() + since_1970, offset_seconds }
}

test "a table may be out of order, list a change twice, or have one that moves nothing" {
  zone = Zone.new(0, [change(48h, 0), change(24h, 3600), change(24h, 3600), change(48h + 1s, 0)])
  moments = [23h, 24h, 48h + 1s].map(gap => Moment.epoch() + gap)
  local = zone.to_local(moments, nine_to_five())
  expect local.hours == [23, 1, 0] and local.occurrences == [:once, :once, :second]
}

test "two offsets for one moment are refused, even if one of them moves nothing" {
  (one, other) = each((3600, 7200), (0, 3600), (3600, 0))
  expect Zone.new(0, [change(5h, one), change(5h, other)]) fails :two_offsets(_)
}

test "changes may come back to back, but not so that a time happens three times" {
  expect Zone.new(0, [change(0h, -3600), change(2h, -7200)]) succeeds
  expect Zone.new(0, [change(0h, -3600), change(2h - 1us, -7200)]) fails :too_close(_)
}

test "a refusal names the change" {
  expect outcome(() => Zone.new(0, [change(0h, 3600), change(30m, 0)])) is :failed(error)
    and "{error}".starts_with("the change at 1970-01-01T00:30:00.000Z ")
}

test "a fault in the changes comes ahead of an empty span" {
  at = utc("2026-03-08T07:00")
  (spring, empty) = (Change { at, offset_seconds: -4 * 3600 }, Span { start: at, end: at })
  expect Zone.new(-5 * 3600, [spring], empty) fails :empty_span

  rival = Change { at, offset_seconds: -3 * 3600 }
  expect Zone.new(-5 * 3600, [spring, rival], empty) fails :two_offsets(at)

  back = Change { at: at + 30m, offset_seconds: -5 * 3600 }
  expect Zone.new(-5 * 3600, [spring, back], empty) fails :too_close(at + 30m)
}
