// Runs millions of timestamps through built code, and compares every answer with an ordinary
// loop's.

import localtime { BusinessHours, LocalTime, Policy, Span, Zone }
import random
import ../bench/loads
import ../bench/ordinary { Converter }
import ../tests/outcomes { outcome }

// One span just holds the moments, and another leaves out their last month.
fn check_spans(region: loads.Region, moments: [Moment], load: Str) {
  (office, ordinary) = (BusinessHours.new(loads.office), Converter.new(region, loads.office))
  start = moments.min() else panic("there are moments")
  end = (moments.max() else panic("there are moments")) + 1us
  exact = region.zone(Span { start, end })
  local = exact.to_local(moments, office)
  if local != ordinary.to_local(moments)
      or exact.restore(local.times, local.occurrences).moments != moments {
    panic("a span changes an answer: {load}")
  }

  early_end = end - 30 * 24h
  stale = region.zone(Span { end: early_end })
  first = moments.find_where(moment => moment >= early_end) else panic("some are later")
  if outcome(() => stale.to_local(moments, office)) != :failed(:outside_span(first))
      or outcome(() => stale.restore(local.times, local.occurrences))
        != :failed(:outside_span(first)) {
    panic("the wrong time is outside the span: {load}")
  }
}

fn main() {
  region = loads.new_york()
  zone = region.zone()
  (office, ordinary) = (BusinessHours.new(loads.office), Converter.new(region, loads.office))
  policy = Policy { repeated: :later, skipped: :later }
  var rng = random.new(1)
  for years in [1, 120] {
    var moments = loads.sorted_moments(3_000_001, years)
    for order in ["sorted", "nearly sorted", "shuffled"] {
      if order == "nearly sorted" { loads.delay_some(edit moments, edit rng) }
      if order == "shuffled" { rng.shuffle(edit moments) }

      load = "{years} years, {order}"
      local = zone.to_local(moments, office)
      if local != ordinary.to_local(moments) { panic("to_local differs: {load}") }

      restored = zone.restore(local.times, local.occurrences)
      if restored.moments != moments { panic("restore differs: {load}") }

      // Unlike the times above, some of these were skipped.
      times = moments.map(moment => LocalTime(moment.micros()))
      universal = zone.to_universal(times, policy)
      if universal != ordinary.to_universal(times) { panic("to_universal differs: {load}") }

      // Parts fail on several cores at once, and the first time at fault is still the one named.
      first = universal.statuses.find(:skipped) else panic("some times were skipped")
      rejected = outcome(() => zone.to_universal(times, Policy { ..policy, skipped: :reject }))
      if rejected != :failed(:skipped(first)) { panic("the wrong time is rejected: {load}") }

      check_spans(region, moments, load)

      // Short lists take another path.
      for at in 0..moments.size by 3999 {
        end = min(at + 3999, moments.size)
        batch = zone.to_local(moments[at..end], office)
        if batch != ordinary.to_local(moments[at..end])
            or zone.restore(batch.times, batch.occurrences).moments != moments[at..end]
            or zone.to_universal(times[at..end], policy) != ordinary.to_universal(times[at..end]) {
          panic("the batch at {at} differs: {load}")
        }
      }
    }
  }
}
