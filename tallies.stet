// Adds up the events in each bin.

part of localtime

// Any number of amounts that `count` can hold has a sum that fits in 128 bits.
data Tally { count: Int = 0, sum: i128 = 0 }

inline fn Tally.plus(self, other: Tally) -> Tally {
  Tally { count: @count + other.count, sum: @sum + other.sum }
}

// Adds each event to its bin's tally. If `amounts` is empty, each is 0.
fn Tiles.tally(self, moments: [Moment], amounts: [Int], edit tallies: [Tally]) {
  // A share's own tallies only pay if it has many more events than that.
  if moments.size <= max(max_short_size, 4 * share_count * tallies.size) {
    return @tally_blocks(moments, amounts, edit tallies)
  }

  shares = parallel.filled_by(share_count, share => @tally_share(moments, amounts, share))
  for share in shares {
    for bin in 0..tallies.size { tallies[bin] = tallies[bin].plus(share[bin]) }
  }
}

fn Tiles.tally_share(self, moments: [Moment], amounts: [Int], share: Size) -> List<Tally> {
  (start, end) = (share_start(share, moments.size), share_start(share + 1, moments.size))
  var tallies = List.filled(@bins.count(), Tally {})
  @tally_blocks(moments[start..end], amounts_between(amounts, start, end), edit tallies)
  tallies
}

simd fn Tiles.tally_blocks(self, moments: [Moment], amounts: [Int], edit tallies: [Tally]) {
  require amounts.size == 0 or amounts.size == moments.size

  simd512.enable()
  simd.enable_gathers()
  var found: [i32; block_size] = [0; block_size]
  for block in 0..moments.size / block_size {
    (at, end) = (block * block_size, (block + 1) * block_size)

    // A log's next batch often follows this one in memory, and is about to be compared with the
    // span.
    prefetch_block(moments, at + 8 * times_per_page)
    if not amounts.is_empty() { prefetch_block(amounts, at + 4 * block_size) }
    @find_bins(moments[at..end], edit found)

    // In a busy, sorted log, a block is usually all in one bin.
    if masks.bitmask_x64(i => found[i] != found[0]) == 0 {
      bin = Int(found[0])
      tallies[bin] = tallies[bin].plus(Tally {
        count: block_size,
        sum: block_sum(amounts_between(amounts, at, end)),
      })
    } else {
      tally_each(found, amounts_between(amounts, at, end), edit tallies)
    }
  }

  for i in moments.size - moments.size % block_size..moments.size {
    bin = Int(@bin_of(moments[i]))
    tallies[bin] =
      tallies[bin].plus(Tally { count: 1, sum: if amounts.is_empty() { 0 } else { amounts[i] } })
  }
}

inline fn amounts_between(amounts: [Int], start: Size, end: Size) -> [Int] {
  if amounts.is_empty() { amounts } else { amounts[start..end] }
}

fn tally_each(bins: [i32], amounts: [Int], edit tallies: [Tally]) {
  require amounts.size == 0 or amounts.size == bins.size

  if amounts.is_empty() {
    for bin in bins { tallies[Int(bin)].count += 1 }
  } else {
    for i, bin in bins {
      tallies[Int(bin)] = tallies[Int(bin)].plus(Tally { count: 1, sum: amounts[i] })
    }
  }
}

// Vectors can't add 128-bit numbers, so this adds the amounts' high and low halves separately.
inline fn block_sum(amounts: [Int]) -> i128 {
  require amounts.size <= block_size

  var high = 0, low = 0
  for amount in amounts {
    high += amount >> 32
    low += amount & 0xffff_ffff
  }

  i128(high) * (1 << 32) + low
}
