// Totals ten million events by hour over a year, both with Totals and by converting them and
// looping over the results.

import localtime { BusinessHours, LocalTimes, Totals, Zone }

pub const count = 10_000_000
const hour = 3_600_000_000

pub data Load {
  zone: Zone,
  shop: BusinessHours,
  start: Moment,
  length: Duration,
  log: List<Moment>,
  amounts: List<Int>,
}

data Hour { count: Int = 0, sum: Int = 0, open_count: Int = 0, open_sum: Int = 0 }

// This is as quick as such a loop gets. It reuses its lists, has no branches, takes every event to
// be in the year, and doesn't tell a repeated hour's two passes apart.
fn Load.by_hand(self, batch_size: Int, has_amounts: Bool) -> Int {
  var hours = List.filled(367 * 24, Hour {}), local = LocalTimes {}
  origin = (@start - 24h).micros()
  for at in 0..count by batch_size {
    @zone.to_local_into(@log[at..at + batch_size], @shop, edit local)
    amounts = @amounts[at..at + batch_size]
    if has_amounts {
      for i, time in local.times {
        edit total = hours[(time.micros() - origin) / hour]
        is_open = Int(local.in_business_hours[i])
        total.count += 1
        total.sum += amounts[i]
        total.open_count += is_open
        total.open_sum += is_open * amounts[i]
      }
    } else {
      for i, time in local.times {
        edit total = hours[(time.micros() - origin) / hour]
        total.count += 1
        total.open_count += Int(local.in_business_hours[i])
      }
    }
  }

  hours.sum(total => total.count + total.sum + total.open_count + total.open_sum)
}

fn Load.by_totals(self, batch_size: Int, has_amounts: Bool) -> Int {
  var totals = Totals.new(@zone, @shop, :hour, @start, @start + @length)
  for at in 0..count by batch_size {
    batch = @log[at..at + batch_size]
    if has_amounts { totals.add(batch, @amounts[at..at + batch_size]) } else { totals.add(batch) }
  }

  totals.rows().sum(row => row.count + row.sum + row.open_count + row.open_sum)
}

// Each way's median, in nanoseconds for each event.
pub data Times { by_hand: F64, by_totals: F64 }

// Runs the two ways in turn.
pub fn Load.race(self, batch_size: Int, has_amounts: Bool, rounds: Int) -> Times {
  var by_hand = List<Duration>(), by_totals = List<Duration>()
  for _ in 0..rounds {
    start = Clock.monotonic()
    expected = @by_hand(batch_size, has_amounts)
    middle = Clock.monotonic()
    if @by_totals(batch_size, has_amounts) != expected { panic("both ways count the same events") }
    by_totals.push(Clock.monotonic() - middle)
    by_hand.push(middle - start)
  }

  Times { by_hand: median(by_hand), by_totals: median(by_totals) }
}

fn median(times: [Duration]) -> F64 {
  F64(times.sorted()[times.size / 2].micros()) * 1000.0 / F64(count)
}
