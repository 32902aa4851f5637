// Tables, times and views of a row that several test files share.

import localtime { BusinessHours, Change, LocalTime, Opening, Row, Span, Zone, monday_to_friday }
import time

pub fn utc(text: Str) -> Moment {
  time.parse("{text}:00Z") else panic("a test's time is valid")
}

pub fn wall(text: Str) -> LocalTime {
  LocalTime.parse("{text}:00") else panic("a test's time is valid")
}

// Its clocks skip from 02:00 to 03:00 on March 14, and go back from 02:00 to 01:00 on November 7.
// It has no span.
pub fn new_york_2027() -> Zone {
  Zone.new(-5 * 3600, [
    Change { at: utc("2027-03-14T07:00"), offset_seconds: -4 * 3600 },
    Change { at: utc("2027-11-07T06:00"), offset_seconds: -5 * 3600 },
  ])
}

// That year on New York's clocks.
pub const year_2026 = Span { start: utc("2026-01-01T05:00"), end: utc("2027-01-01T05:00") }

// Its clocks change on March 8 and November 1.
pub fn new_york_2026(span: Span = year_2026, more_changes: [Change] = []) -> Zone {
  changes: List<Change> = [
    Change { at: utc("2026-03-08T07:00"), offset_seconds: -4 * 3600 },
    Change { at: utc("2026-11-01T06:00"), offset_seconds: -5 * 3600 },
  ]

  Zone.new(-5 * 3600, changes + more_changes, span)
}

pub fn one_change(before: Duration, after: Duration, at: Str) -> Zone {
  Zone.new(before.seconds(), [Change { at: utc(at), offset_seconds: after.seconds() }])
}

pub fn nine_to_five() -> BusinessHours {
  BusinessHours.new([Opening { days: monday_to_friday, opens: 9h, closes: 17h }])
}

pub fn figures(row: Row) -> (Int, Int, Int, Int) {
  (row.count, row.sum, row.open_count, row.open_sum)
}

// A row's length and its open time, and then its figures.
pub fn times_and_figures(row: Row) -> (Duration, Duration, (Int, Int, Int, Int)) {
  (row.end - row.start, row.open_time, figures(row))
}
