// Times a report's load. A log is converted to local time, restored from its repeat markers, and
// converted back under a policy, both as one list and in batches. With the argument `span`, the
// table has one.

import localtime { BusinessHours, LocalTimes, Policy, Span, UniversalTimes, Zone }
import random
import ./loads

const count = 10_000_000
const batch_size = 4000
const rounds = 10
const policy = Policy { repeated: :earlier, skipped: :later }

// How long each call has taken, over all the batches of a log.
data Costs { to_local: Duration = 0s, restore: Duration = 0s, to_universal: Duration = 0s }

// Adds the time since `start` to `cost`, and starts again.
fn lap(edit start: MonotonicTime, edit cost: Duration) {
  now = Clock.monotonic()
  cost += now - start
  start = now
}

fn with_new_lists(zone: Zone, shop: BusinessHours, log: [Moment], size: Int) -> Costs {
  var costs = Costs {}, start = Clock.monotonic()
  for batch in log.chunks(size) {
    local = zone.to_local(batch, shop)
    lap(edit start, edit costs.to_local)
    expect_end(batch, zone.restore(local.times, local.occurrences))
    lap(edit start, edit costs.restore)
    expect_end(batch, zone.to_universal(local.times, policy))
    lap(edit start, edit costs.to_universal)
  }

  costs
}

fn with_reused_lists(zone: Zone, shop: BusinessHours, log: [Moment], size: Int) -> Costs {
  var local = LocalTimes {}, universal = UniversalTimes {}
  var costs = Costs {}, start = Clock.monotonic()
  for batch in log.chunks(size) {
    zone.to_local_into(batch, shop, edit local)
    lap(edit start, edit costs.to_local)
    zone.restore_into(local.times, local.occurrences, edit universal)
    expect_end(batch, universal)
    lap(edit start, edit costs.restore)
    zone.to_universal_into(local.times, policy, edit universal)
    expect_end(batch, universal)
    lap(edit start, edit costs.to_universal)
  }

  costs
}

// Uses the answer, so that the work can't be dropped. test/millions.stet checks all of it.
fn expect_end(batch: [Moment], universal: UniversalTimes) {
  last = batch.size - 1
  if universal.statuses[last] is :ordinary and universal.moments[last] != batch[last] {
    panic("an ordinary time comes back as it was")
  }
}

// Prints the median of each call's rounds, in nanoseconds for each timestamp.
fn print_row(label: Str, all: [Costs]) {
  calls = [all.map(c => c.to_local), all.map(c => c.restore), all.map(c => c.to_universal)]
  cells = calls.map(times => {
    median = times.sorted()[times.size / 2]
    (F64(median.micros()) * 1000.0 / F64(count)).to_fixed(2).pad_start(14)
  })

  Console.print(label.pad_end(44) + cells.join(""))
}

fn main() {
  region = loads.new_york()
  span = if Env.args() is ["span"] { loads.span() } else { Span {} }
  zone = region.zone(span)
  shop = BusinessHours.new(loads.shop)

  Console.print("ns for each timestamp".pad_end(44) + "      to_local       restore  to_universal")
  var rng = random.new(1), total = 0s
  for is_shuffled in [false, true] {
    name = if is_shuffled { "30 years, shuffled" } else { "2 years, nearly sorted" }
    var log = loads.sorted_moments(count, if is_shuffled { 30 } else { 2 })
    if is_shuffled { rng.shuffle(edit log) } else { loads.delay_some(edit log, edit rng) }

    start = Clock.monotonic()
    whole = List.filled_by(rounds, _ => with_new_lists(zone, shop, log, count))
    print_row("{name}, whole", whole)
    batches = List.filled_by(rounds, _ => with_new_lists(zone, shop, log, batch_size))
    print_row("{name}, batches", batches)
    total += Clock.monotonic() - start

    reused = List.filled_by(rounds, _ => with_reused_lists(zone, shop, log, batch_size))
    print_row("{name}, batches, _into", reused)
  }

  Console.print("{rounds} rounds with new lists took {total.ms()} ms")
}
