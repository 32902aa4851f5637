// Times totals of ten million events by hour over a year, beside converting them and looping over
// the results.

import localtime { BusinessHours }
import random
import ./race { Load, count }
import ./loads

fn print_row(load: Load, label: Str, batch_size: Int, has_amounts: Bool) {
  times = load.race(batch_size, has_amounts, rounds: 15)
  cells = [times.by_hand, times.by_totals].map(time => time.to_fixed(2).pad_start(10))
  Console.print(label.pad_end(44) + cells.join(""))
}

fn main() {
  region = loads.new_york()
  var rng = random.new(1)
  log = loads.sorted_moments(count, 1)
  var load = Load {
    zone: region.zone(loads.span()),
    shop: BusinessHours.new(loads.shop),
    start: log[0],
    length: 365 * 24h,
    log,
    amounts: List.filled_by(count, _ => rng.below(100_000)),
  }

  Console.print("ns for each event".pad_end(44) + "   by hand    Totals")
  for order in ["sorted", "shuffled"] {
    for has_amounts in [true, false] {
      label = "{order}, {if has_amounts { "with amounts" } else { "no amounts" }}"
      print_row(load, "{label}, whole", count, has_amounts)
      print_row(load, "{label}, batches", 4000, has_amounts)
    }

    rng.shuffle(edit load.log)
  }
}
