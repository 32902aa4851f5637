// Realistic tables, business hours and logs, for the timing programs and the scripts in test/.

import localtime { Change, Opening, Span, Zone, monday_to_friday }
import random { Rng }
import time
import tzdata

pub data Region { first_offset_seconds: Int, changes: List<Change> }

pub fn Region.zone(self, span: Span = Span {}) -> Zone {
  Zone.new(@first_offset_seconds, @changes, span)
}

fn start_of(year: time.Year) -> Moment { time.Date { year, month: 1, day: 1 }.start_of_day() }

// Returns New York's changes from 1900 to 2040.
pub fn new_york() -> Region {
  source = tzdata.load("America/New_York") else panic("the zone is built in")
  var changes = List<Change>(), after = start_of(1900)
  while source.next_change(after) is some(at) and at < start_of(2040) {
    changes.push(Change { at, offset_seconds: source.offset_at(at).seconds })
    after = at
  }

  Region { first_offset_seconds: source.offset_at(start_of(1900)).seconds, changes }
}

// Returns the span that those changes cover.
pub fn span() -> Span { Span { start: start_of(1900), end: start_of(2040) } }

pub const office: List<Opening> = [Opening { days: monday_to_friday, opens: 9h, closes: 17h }]

// It has a lunch break and a short Saturday.
pub const shop: List<Opening> = [
  Opening { days: monday_to_friday, opens: 9h, closes: 12h + 30m },
  Opening { days: monday_to_friday, opens: 13h + 30m, closes: 17h + 30m },
  Opening { days: [:saturday], opens: 9h, closes: 13h },
]

// Returns moments that are spread evenly over the years before 2027.
pub fn sorted_moments(count: Size, years: Int) -> List<Moment> {
  start = start_of(2027 - years)
  gap = (start_of(2027) - start) / count
  List.filled_by(count, i => start + gap * i)
}

// Leaves a log nearly sorted, as it is when several machines write to it. Each event is up to a few
// seconds late, and one in a thousand is up to a day late.
pub fn delay_some(edit log: [Moment], edit rng: Rng) {
  for edit moment in log {
    longest = if rng.below(1000) == 0 { 24h } else { 20s }
    moment -= rng.below(longest.micros()) * 1us
  }
}
