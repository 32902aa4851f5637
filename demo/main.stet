// Reports on events from the night that New York's clocks went back, and then schedules two jobs by
// local time.

import localtime { BusinessHours, Change, LocalTime, Opening, Policy, Span, Zone, monday_to_friday }
import time

fn utc(text: Str) -> Moment { time.parse(text) else panic("{text} isn't a timestamp") }

fn wall(text: Str) -> LocalTime {
  LocalTime.parse(text) else panic("{text} isn't a local time")
}

fn main() {
  changes = [
    Change { at: utc("2026-03-08T07:00:00Z"), offset_seconds: -4 * 3600 },
    Change { at: utc("2026-11-01T06:00:00Z"), offset_seconds: -5 * 3600 },
  ]

  year = Span { start: utc("2026-01-01T05:00:00Z"), end: utc("2027-01-01T05:00:00Z") }
  new_york = Zone.new(-5 * 3600, changes, year)
  office = BusinessHours.new([Opening { days: monday_to_friday, opens: 9h, closes: 17h }])
  events = [utc("2026-11-01T05:30:00Z"), utc("2026-11-01T06:30:00Z"), utc("2026-11-02T14:15:00Z")]

  local = new_york.to_local(events, office)
  for i, shown in local.times {
    state = if local.in_business_hours[i] { "open" } else { "closed" }
    Console.print("{shown} {local.occurrences[i].name}, {local.weekdays[i].name}, {state}")
  }

  restored = new_york.restore(local.times, local.occurrences)
  Console.print("restored exactly: {restored.moments == events}")

  jobs = [wall("2026-03-08T02:30:00"), wall("2026-11-01T01:30:00")]
  due = new_york.to_universal(jobs, Policy { repeated: :earlier, skipped: :later })
  for i, job in jobs {
    Console.print("{job} is {due.statuses[i].name}, so it runs at {due.moments[i]}")
  }
}
