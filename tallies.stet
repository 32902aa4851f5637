// Adds up the events in each bin. An empty list of amounts here means that each is 0.

part of localtime

// Any number of amounts that `count` can hold has a sum that fits in 128 bits.
type Tally { count: Int = 0, sum: i128 = 0 }
  claim 0 <= @count and @count * Int.min_value() <= @sum <= @count * Int.max_value()

inline fn Tally.plus(self, other: Tally) -> Tally {
  proved require @count + other.count <= Int.max_value()

  Tally { count: @count + other.count, sum: @sum + other.sum }
}

spec fn Bins.count_in(self, bin: Int, events: [Event]) -> Int {
  events.count(event => @bin_at(event.at) == bin)
}

spec fn Bins.sum_in(self, bin: Int, events: [Event]) -> Int {
  events.sum(event => if @bin_at(event.at) == bin { event.amount } else { 0 })
}

// Says that each bin has a tally, which can count this many more events.
spec fn Bins.has_room(self, tallies: [Tally], count: Int) -> Bool {
  tallies.size == @count() and every tally in tallies { tally.count + count <= Int.max_value() }
}

// Says that `after` is `before` with just these events added, each to its own bin.
spec fn Bins.has_added(self, events: [Event], before: [Tally], after: [Tally]) -> Bool {
  after.size == before.size and every bin, tally in after {
    tally.count == before[bin].count + @count_in(bin, events)
      and tally.sum == before[bin].sum + @sum_in(bin, events)
  }
}

// Adds each event to its bin's tally. Returns the earliest that's after the range, or else
// `last_moment`.
fn Tiles.tally(self, moments: [Moment], amounts: [Int], edit tallies: [Tally]) -> Moment {
  require amounts.size == 0 or amounts.size == moments.size
  proved require @bins.has_room(tallies, moments.size)

  spec events = events_of(moments, amounts)
  claim @bins.has_added(events, old tallies, tallies)
  claim is_earliest_from(@bins.end(), moments, result)

  // A share's own tallies only pay if it has many more events than that.
  if moments.size <= max(max_short_size, 4 * share_count * tallies.size) {
    return @tally_blocks(moments, amounts, edit tallies)
  }

  shares = parallel.filled_by(share_count, share => {
    @tally_share(
      moments,
      amounts,
      share_start(share, moments.size),
      share_start(share + 1, moments.size),
    )
  })

  var earliest_after = last_moment
  for done, share in shares {
    invariant is_earliest_from(
      @bins.end(),
      moments[..share_start(done, moments.size)],
      earliest_after,
    )

    spec before = tallies
    spec start = share_start(done, moments.size)
    spec end = share_start(done + 1, moments.size)
    prove @bins.are_tallies(events[start..end], share.tallies)
    merge(share.tallies, edit tallies)
    earliest_after = min(earliest_after, share.earliest_after)
    proof added_in_turn(@bins, events, start, end, old tallies, before, tallies)
  }

  earliest_after
}

data Share { tallies: List<Tally>, earliest_after: Moment }

// Says that these are the tallies of just these events.
spec fn Bins.are_tallies(self, events: [Event], tallies: [Tally]) -> Bool {
  tallies.size == @count() and every bin, tally in tallies {
    tally.count == @count_in(bin, events) and tally.sum == @sum_in(bin, events)
  }
}

fn Tiles.tally_share(self, moments: [Moment], amounts: [Int], start: Size, end: Size) -> Share {
  require amounts.size == 0 or amounts.size == moments.size, start <= end <= moments.size
  claim @bins.are_tallies(events_of(moments, amounts)[start..end], result.tallies)
  claim is_earliest_from(@bins.end(), moments[start..end], result.earliest_after)

  var tallies = List.filled(@bins.count(), Tally {})
  earliest_after =
    @tally_blocks(moments[start..end], amounts_between(amounts, start, end), edit tallies)
  Share { tallies, earliest_after }
}

fn merge(share: [Tally], edit tallies: [Tally]) {
  proved require share.size == tallies.size
  proved require every bin, tally in tallies { tally.count + share[bin].count <= Int.max_value() }
  claim every bin, tally in tallies {
    tally.count == (old tallies)[bin].count + share[bin].count
      and tally.sum == (old tallies)[bin].sum + share[bin].sum
  }

  for bin in 0..tallies.size { tallies[bin] = tallies[bin].plus(share[bin]) }
}

spec fn is_widened(tallies: [Tally], wider: [Tally]) -> Bool {
  2 <= tallies.size <= wider.size and every bin, tally in wider {
    tally
      == if bin < tallies.size - 2 {
        tallies[bin]
      } else if bin < wider.size - 2 {
        Tally {}
      } else {
        tallies[bin - wider.size + tallies.size]
      }
  }
}

// Makes room for more rows, ahead of the two bins that are after the range.
fn widened(tallies: [Tally], size: Size) -> List<Tally> {
  proved require 2 <= tallies.size <= size
  claim result.size == size and is_widened(tallies, result)

  after = tallies.size - 2
  var wider = List.filled(size, Tally {})
  wider[..after].copy_from(tallies[..after])
  wider[size - 2..].copy_from(tallies[after..])
  wider
}

simd fn Tiles.tally_blocks(
  self,
  moments: [Moment],
  amounts: [Int],
  edit tallies: [Tally],
) -> Moment {
  require amounts.size == 0 or amounts.size == moments.size
  proved require @bins.has_room(tallies, moments.size)

  spec events = events_of(moments, amounts)
  claim @bins.has_added(events, old tallies, tallies)
  claim is_earliest_from(@bins.end(), moments, result)

  simd512.enable()
  simd.enable_gathers()
  after = Int(bin_for(@bins.bounds.size, false))
  var found = [i32(0); block_size], at: Size = 0, earliest_after = last_moment
  while at + block_size <= moments.size {
    invariant at <= moments.size and @bins.has_added(events[..at], old tallies, tallies)
    invariant is_earliest_from(@bins.end(), moments[..at], earliest_after)

    // A log's next batch often follows this one in memory, and is about to be compared with the
    // span.
    prefetch_block(moments, at + 8 * times_per_page)
    if not amounts.is_empty() { prefetch_block(amounts, at + 4 * block_size) }

    end = at + block_size
    @find_bins(moments[at..end], edit found)
    spec before = tallies
    count_after = tallies[after].count
    tally_block(found, amounts_between(amounts, at, end), edit tallies)
    proof found_in_turn(@bins, moments, amounts, at, found, old tallies, before, tallies)

    proof none_found_after(@bins, moments[at..end], found)

    // Most blocks have nothing after the range, and needn't be read again.
    if tallies[after].count != count_after {
      earliest_after = min(earliest_after, earliest_from(@bins.end(), moments[at..end]))
    }

    at = end
  }

  left = moments.size - at
  for i in 0..left { found[i] = @bin_of(moments[at + i]) }
  spec before = tallies
  tally_each(found[..left], amounts_between(amounts, at, moments.size), edit tallies)
  proof found_in_turn(@bins, moments, amounts, at, found[..left], old tallies, before, tallies)
  min(earliest_after, earliest_from(@bins.end(), moments[at..]))
}

const last_moment = Moment.epoch() + (1 << 59) * 1us

// Says that `found` is the earliest moment that isn't before `from`, or else `last_moment`.
spec fn is_earliest_from(from: Moment, moments: [Moment], found: Moment) -> Bool {
  from <= found
    and (found == last_moment or moments.has(found))
    and every moment in moments { moment < from or found <= moment }
}

inline fn earliest_from(from: Moment, moments: [Moment]) -> Moment {
  claim is_earliest_from(from, moments, result)

  var earliest = last_moment
  for moment in moments {
    earliest = min(earliest, if moment < from { last_moment } else { moment })
  }

  earliest
}

inline fn amounts_between(amounts: [Int], start: Size, end: Size) -> [Int] {
  require amounts.size == 0 or start <= end <= amounts.size

  if amounts.is_empty() { amounts } else { amounts[start..end] }
}

// Says that each bin that was found has a tally, which has room for them all.
spec fn can_add(found: [i32], amounts: [Int], tallies: [Tally]) -> Bool {
  (amounts.size == 0 or amounts.size == found.size)
    and (every bin in found { 0 <= bin < tallies.size })
    and every tally in tallies { tally.count + found.size <= Int.max_value() }
}

// Says that `after` is `before` with each amount added to the bin that was found for it.
spec fn has_added_to(found: [i32], amounts: [Int], before: [Tally], after: [Tally]) -> Bool {
  after.size == before.size and every bin, tally in after {
    tally.count == before[bin].count + found.count(each => each == bin)
      and tally.sum == before[bin].sum + sum_for(bin, found, amounts)
  }
}

spec fn sum_for(bin: Int, found: [i32], amounts: [Int]) -> Int {
  last = found.last() else return 0
  amount = if last == bin { amounts.get(found.size - 1) else 0 } else { 0 }
  sum_for(bin, found[..found.size - 1], amounts) + amount
}

inline fn tally_block(found: [i32; block_size], amounts: [Int], edit tallies: [Tally]) {
  proved require can_add(found, amounts, tallies)
  claim has_added_to(found, amounts, old tallies, tallies)

  // In a busy, sorted log, a block is usually all in one bin.
  if masks.bitmask_x64(i => found[i] != found[0]) != 0 {
    return tally_each(found, amounts, edit tallies)
  }

  bin = Int(found[0])
  tallies[bin] = tallies[bin].plus(Tally { count: block_size, sum: block_sum(amounts) })
}

fn tally_each(found: [i32], amounts: [Int], edit tallies: [Tally]) {
  require amounts.size == 0 or amounts.size == found.size
  proved require can_add(found, amounts, tallies)
  claim has_added_to(found, amounts, old tallies, tallies)

  if amounts.is_empty() {
    for bin in found { tallies[Int(bin)].count += 1 }
  } else {
    for i, bin in found {
      tallies[Int(bin)] = tallies[Int(bin)].plus(Tally { count: 1, sum: amounts[i] })
    }
  }
}

// Vectors can't add 128-bit numbers, so this adds the amounts' high and low halves separately.
inline fn block_sum(amounts: [Int]) -> i128 {
  require amounts.size <= block_size
  claim result == amounts.sum()
  claim block_size * Int.min_value() <= result <= block_size * Int.max_value()

  var high = 0, low = 0
  for i, amount in amounts {
    invariant -i * (1 << 31) <= high <= i * ((1 << 31) - 1) and 0 <= low <= i * 0xffff_ffff

    high += amount >> 32
    low += amount & 0xffff_ffff
  }

  i128(high) * (1 << 32) + low
}
