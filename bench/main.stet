// Times ten million timestamps through each conversion, beside an ordinary loop.

import localtime { BusinessHours, LocalTimes, Policy, UniversalTimes, Zone }
import random
import ./loads
import ./ordinary { Converter }

const count = 10_000_000

// Returns the best of a few runs, in nanoseconds for each timestamp.
fn best_time(convert: fn() -> Int fails localtime.ConversionError) -> Text {
  var best = 1h
  for _ in 0..5 {
    start = Clock.monotonic()
    if convert() != count { panic("every timestamp is converted") }
    best = min(best, Clock.monotonic() - start)
  }

  (F64(best.micros()) * 1000.0 / F64(count)).to_fixed(1)
}

fn print_row(label: Str, cells: [Text]) {
  Console.print(label.pad_end(35) + cells.map(cell => cell.pad_start(10)).join(""))
}

fn main() {
  region = loads.new_york()
  zone = region.zone()
  (office, ordinary) = (BusinessHours.new(loads.office), Converter.new(region, loads.office))
  policy = Policy { repeated: :later, skipped: :later }
  var rng = random.new(1)

  Console.print("ns for each timestamp                ordinary new lists    reused")
  var local = LocalTimes {}, universal = UniversalTimes {}
  for years in [1, 50] {
    var moments = loads.sorted_moments(count, years)
    for order in ["sorted", "shuffled"] {
      load = "{years.with_noun("year", "years")}, {order}".pad_end(21)
      print_row("{load}to_local", [
        best_time(() => ordinary.to_local(moments).times.size),
        best_time(() => zone.to_local(moments, office).times.size),
        best_time(() => {
          zone.to_local_into(moments, office, edit local)
          local.times.size
        }),
      ])

      print_row("{load}to_universal", [
        best_time(() => ordinary.to_universal(local.times).moments.size),
        best_time(() => zone.to_universal(local.times, policy).moments.size),
        best_time(() => {
          zone.to_universal_into(local.times, policy, edit universal)
          universal.moments.size
        }),
      ])

      print_row("{load}restore", [
        "",
        best_time(() => zone.restore(local.times, local.occurrences).moments.size),
        best_time(() => {
          zone.restore_into(local.times, local.occurrences, edit universal)
          universal.moments.size
        }),
      ])

      rng.shuffle(edit moments)
    }
  }
}
