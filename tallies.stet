// Adds up the events in each bin.

part of localtime

// Any number of amounts that `count` can hold has a sum that fits in 128 bits.
data Tally { count: Int = 0, sum: i128 = 0 }

inline fn Tally.plus(self, other: Tally) -> Tally {
  Tally { count: @count + other.count, sum: @sum + other.sum }
}

fn Bins.tally(self, moments: [Moment], amounts: [Int]?, edit tallies: [Tally]) {
  for i, moment in moments {
    bin = Int(@bin_of(moment))
    amount = if amounts is some(all) { all[i] } else { 0 }
    tallies[bin] = tallies[bin].plus(Tally { count: 1, sum: amount })
  }
}
