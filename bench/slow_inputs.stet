// Times the inputs that miss the package's shortcuts. Each log is shuffled, and taken in batches.

import localtime { BusinessHours, Change, LocalTimes, Opening, Totals, Unit, Weekday, Zone }
import random
import ./loads
import ./timing { batch_size, count, median, nanoseconds, print_row, time_of }

const rounds = 3
const year = 365 * 24h
const start = Moment.epoch()

fn shuffled_log(from: Moment, length: Duration) -> List<Moment> {
  var rng = random.new(1)
  List.filled_by(count, _ => from + rng.below(length.micros()) * 1us)
}

// Returns a table whose clocks go between two offsets, for 30 years.
fn alternating(low_seconds: Int, high_seconds: Int, gap: Duration) -> Zone {
  Zone.new(low_seconds, List.filled_by(30 * year / gap, i => {
    Change {
      at: start + i * gap,
      offset_seconds: if i % 2 == 0 { high_seconds } else { low_seconds },
    }
  }))
}

fn time_to_local(label: Str, zone: Zone, log: [Moment]) {
  shop = BusinessHours.new(loads.shop)
  var local = LocalTimes {}
  times = List.filled_by(rounds, _ => time_of(() => {
    for batch in log.chunks(batch_size) { zone.to_local_into(batch, shop, edit local) }
  }))

  print_row("to_local, {label}", [nanoseconds(median(times))])
}

fn time_totals(label: Str, openings: [Opening], unit: Unit, length: Duration) {
  (zone, business) = (loads.new_york().zone(), BusinessHours.new(openings))
  log = shuffled_log(start, length)
  var totals = Totals.new(zone, business, unit, start, start + length)
  times = List.filled_by(rounds, _ => time_of(() => {
    for batch in log.chunks(batch_size) { totals.add(batch) }
  }))

  print_row("totals, {label}", [nanoseconds(median(times))])
}

fn main() {
  print_row("Nanoseconds for each timestamp", [])
  seasonal = alternating(0, 3600, year / 2)
  time_to_local("the night of a change", seasonal, shuffled_log(start + year / 2 - 4h, 8h))

  decades = shuffled_log(start, 30 * year)
  time_to_local("offsets in odd seconds", alternating(7, 3607, year / 2), decades)
  time_to_local("a change every day", alternating(0, 3600, 24h), decades)

  time_totals("30 years by day", loads.shop, :day, 30 * year)
  time_totals("30 years by hour", loads.shop, :hour, 30 * year)
  time_totals("a million hours", loads.shop, :hour, 1_000_000h)
  time_totals("200 years by month", loads.shop, :month, 200 * year)

  fitful =
    List.filled_by(720, i => Opening { days: Weekday.all, opens: i * 2m, closes: i * 2m + 1m })
  time_totals("closed every other minute", fitful, :hour, year)
}
