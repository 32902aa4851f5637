// Runs millions of timestamps through built code, and compares every answer with an ordinary
// loop's.

import localtime { BusinessHours, LocalTime, Opening, Policy, Zone, monday_to_friday }
import random
import ../bench/workload

fn main() {
  region = workload.new_york()
  zone = Zone.new(region.first_offset_seconds, region.changes)
  office = BusinessHours.new([Opening { days: monday_to_friday, opens: 9h, closes: 17h }])
  var rng = random.new(1)
  for years in [1, 120] {
    var moments = workload.sorted_moments(3_000_001, years)
    for order in ["sorted", "shuffled"] {
      load = "{years} years, {order}"
      local = zone.to_local(moments, office)
      if local != region.to_local(moments) { panic("to_local differs: {load}") }

      restored = zone.restore(local.times, local.occurrences)
      if restored.moments != moments { panic("restore differs: {load}") }

      // Unlike the times above, some of these were skipped.
      times = moments.map(moment => LocalTime(moment.micros()))
      universal = zone.to_universal(times, Policy { repeated: :later, skipped: :later })
      if universal != region.to_universal(times) { panic("to_universal differs: {load}") }

      rng.shuffle(edit moments)
    }
  }
}
