// Times the three conversions, beside the ordinary loop. A log is converted to local time, restored
// from its repeat markers, and converted back under a policy. With the argument `span`, the table
// has one.

import localtime { BusinessHours, LocalTimes, Policy, Span, UniversalTimes, Zone }
import random
import ./loads
import ./ordinary { Converter }
import ./timing { batch_size, count, median, nanoseconds, print_row }

const rounds = 9

// This is the only policy that the ordinary loop has.
const policy = Policy { repeated: :later, skipped: :later }

// How long each call has taken, over all the batches of a log.
data Costs { to_local: Duration = 0s, restore: Duration = 0s, to_universal: Duration = 0s }

// Adds the time since `start` to `cost`, and starts again.
fn lap(edit start: MonotonicTime, edit cost: Duration) {
  now = Clock.monotonic()
  cost += now - start
  start = now
}

fn with_ordinary_loop(ordinary: Converter, log: [Moment]) -> Costs {
  var costs = Costs {}, start = Clock.monotonic()
  local = ordinary.to_local(log)
  lap(edit start, edit costs.to_local)
  expect_end(log, ordinary.to_universal(local.times))
  lap(edit start, edit costs.to_universal)
  costs
}

fn with_new_lists(zone: Zone, shop: BusinessHours, log: [Moment], size: Int) -> Costs {
  var costs = Costs {}, start = Clock.monotonic()
  for batch in log.chunks(size) {
    local = zone.to_local(batch, shop)
    lap(edit start, edit costs.to_local)
    expect_end(batch, zone.restore(local.times, local.occurrences))
    lap(edit start, edit costs.restore)
    expect_end(batch, zone.to_universal(local.times, policy))
    lap(edit start, edit costs.to_universal)
  }

  costs
}

data Lists { local: LocalTimes = LocalTimes {}, universal: UniversalTimes = UniversalTimes {} }

fn with_reused_lists(
  zone: Zone,
  shop: BusinessHours,
  log: [Moment],
  size: Int,
  edit lists: Lists,
) -> Costs {
  var costs = Costs {}, start = Clock.monotonic()
  for batch in log.chunks(size) {
    zone.to_local_into(batch, shop, edit lists.local)
    lap(edit start, edit costs.to_local)
    zone.restore_into(lists.local.times, lists.local.occurrences, edit lists.universal)
    expect_end(batch, lists.universal)
    lap(edit start, edit costs.restore)
    zone.to_universal_into(lists.local.times, policy, edit lists.universal)
    expect_end(batch, lists.universal)
    lap(edit start, edit costs.to_universal)
  }

  costs
}

// Uses the answer, so that the work can't be dropped. test/millions.stet checks all of it.
fn expect_end(batch: [Moment], universal: UniversalTimes) {
  last = batch.size - 1
  if universal.statuses[last] is :ordinary and universal.moments[last] != batch[last] {
    panic("an ordinary time comes back as it was")
  }
}

// Prints each call's median. The ordinary loop has no `restore`, so that cell is left blank.
fn print_costs<E>(label: Str, run: fn() -> Costs fails E) fails E {
  all = List.filled_by(rounds, _ => run())
  calls = [all.map(c => c.to_local), all.map(c => c.restore), all.map(c => c.to_universal)]
  print_row(label, calls.map(median).map(time => if time == 0s { "" } else { nanoseconds(time) }))
}

fn main() {
  region = loads.new_york()
  zone = region.zone(if Env.args() is ["span"] { loads.span() } else { Span {} })
  (shop, ordinary) = (BusinessHours.new(loads.shop), Converter.new(region, loads.shop))

  print_row("Nanoseconds for each timestamp", ["to_local", "restore", "to_universal"])
  var rng = random.new(1)
  for is_shuffled in [false, true] {
    name = if is_shuffled { "30 years, shuffled" } else { "2 years, nearly sorted" }
    var log = loads.sorted_moments(count, if is_shuffled { 30 } else { 2 })
    if is_shuffled { rng.shuffle(edit log) } else { loads.delay_some(edit log, edit rng) }

    print_costs("{name}, ordinary loop", () => with_ordinary_loop(ordinary, log))
    for (way, size) in [("one list", count), ("batches", batch_size)] {
      var lists = Lists {}
      print_costs("{name}, {way}", () => with_new_lists(zone, shop, log, size))
      print_costs(
        "{name}, {way}, _into",
        () => with_reused_lists(zone, shop, log, size, edit lists),
      )
    }
  }
}
