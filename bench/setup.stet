// Times setting up totals by hour with ROWS rows, and with `move`, also moving their end by an hour
// to get that many. Run it under `/usr/bin/time -v` to see the most memory that this takes.

import localtime { BusinessHours, Totals }
import ./loads
import ./timing { print_row, time_of }

fn main() -> u8 {
  args = Env.args()
  rows = args.first()?.to_int() else {
    Log.line("usage: setup ROWS [move]")
    return 2
  }

  (zone, shop) = (loads.new_york().zone(), BusinessHours.new(loads.shop))
  (start, end) = (Moment.epoch(), Moment.epoch() + rows * 1h)
  print_row("Setting up", ["{time_of(() => { _ = Totals.new(zone, shop, :hour, start, end) })}"])
  if args is [_, "move"] {
    var totals = Totals.new(zone, shop, :hour, start, end - 1h)
    print_row("Moving the end", ["{time_of(() => totals.move_end(end))}"])
  }

  0
}
