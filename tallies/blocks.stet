// Adds events to their tallies on one core, a block at a time.

part of localtime

simd fn Tiles.tally_blocks(
  self,
  moments: [Moment],
  amounts: [Int],
  edit tallies: [Tally],
) -> Moment {
  require amounts.size == 0 or amounts.size == moments.size
  proved require @bins.has_room(tallies, moments.size)

  spec events = events_of(moments, amounts)
  claim @bins.has_added(events, old tallies, tallies)
  claim is_earliest_from(@bins.end(), moments, result)

  simd512.enable()
  simd.enable_gathers()
  after = Int(bin_for(@bins.bounds.size, false))
  var found = [i32(0); block_size], at: Size = 0, earliest_after = no_late_event
  while at + block_size <= moments.size {
    invariant at <= moments.size and @bins.has_added(events[..at], old tallies, tallies)
    invariant is_earliest_from(@bins.end(), moments[..at], earliest_after)

    // A log's next batch often follows this one in memory, and is about to be compared with the
    // span.
    prefetch_block(moments, at + 8 * times_per_page)
    if not amounts.is_empty() { prefetch_block(amounts, at + 4 * block_size) }

    end = at + block_size
    @find_bins(moments[at..end], edit found)
    spec before = tallies
    count_after = tallies[after].count
    tally_block(found, amounts_between(amounts, at, end), edit tallies)
    proof found_in_turn(@bins, moments, amounts, at, found, old tallies, before, tallies)

    proof none_found_after(@bins, moments[at..end], found)

    // Most blocks have nothing after the range, and needn't be read again.
    if tallies[after].count != count_after {
      earliest_after = min(earliest_after, earliest_from(@bins.end(), moments[at..end]))
    }

    at = end
  }

  left = moments.size - at
  for i in 0..left { found[i] = @bin_of(moments[at + i]) }
  spec before = tallies
  tally_each(found[..left], amounts_between(amounts, at, moments.size), edit tallies)
  proof found_in_turn(@bins, moments, amounts, at, found[..left], old tallies, before, tallies)
  min(earliest_after, earliest_from(@bins.end(), moments[at..]))
}

// Says that each bin that was found has a tally, which has room for them all.
spec fn can_add(found: [i32], amounts: [Int], tallies: [Tally]) -> Bool {
  (amounts.size == 0 or amounts.size == found.size)
    and (every bin in found { 0 <= bin < tallies.size })
    and every tally in tallies { tally.count + found.size <= Int.max_value() }
}

// Says that `after` is `before` with each amount added to the bin that was found for it.
spec fn has_added_to(found: [i32], amounts: [Int], before: [Tally], after: [Tally]) -> Bool {
  after.size == before.size and every bin, tally in after {
    tally.count == before[bin].count + found.count(each => each == bin)
      and tally.sum == before[bin].sum + sum_for(bin, found, amounts)
  }
}

spec fn sum_for(bin: Int, found: [i32], amounts: [Int]) -> Int {
  last = found.last() else return 0
  amount = if last == bin { amounts.get(found.size - 1) else 0 } else { 0 }
  sum_for(bin, found[..found.size - 1], amounts) + amount
}

inline fn tally_block(found: [i32; block_size], amounts: [Int], edit tallies: [Tally]) {
  proved require can_add(found, amounts, tallies)
  claim has_added_to(found, amounts, old tallies, tallies)

  // In a busy, sorted log, a block is usually all in one bin.
  if masks.bitmask_x64(i => found[i] != found[0]) != 0 {
    return tally_each(found, amounts, edit tallies)
  }

  bin = Int(found[0])
  tallies[bin] = tallies[bin].plus(Tally { count: block_size, sum: block_sum(amounts) })
}

fn tally_each(found: [i32], amounts: [Int], edit tallies: [Tally]) {
  require amounts.size == 0 or amounts.size == found.size
  proved require can_add(found, amounts, tallies)
  claim has_added_to(found, amounts, old tallies, tallies)

  if amounts.is_empty() {
    for bin in found { tallies[Int(bin)].count += 1 }
  } else {
    for i, bin in found {
      tallies[Int(bin)] = tallies[Int(bin)].plus(Tally { count: 1, sum: amounts[i] })
    }
  }
}

// Vectors can't add 128-bit numbers, so this adds the amounts' high and low halves separately.
inline fn block_sum(amounts: [Int]) -> i128 {
  require amounts.size <= block_size
  claim result == amounts.sum()
  claim block_size * Int.min_value() <= result <= block_size * Int.max_value()

  var high = 0, low = 0
  for i, amount in amounts {
    invariant -i * (1 << 31) <= high <= i * ((1 << 31) - 1) and 0 <= low <= i * 0xffff_ffff

    high += amount >> 32
    low += amount & 0xffff_ffff
  }

  i128(high) * (1 << 32) + low
}
