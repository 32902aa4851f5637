// The count and the sum of each bin's events. A batch is added to them in tallies/, where an empty
// list of amounts means that each is 0.

part of localtime

// Any number of amounts that `count` can hold has a sum that fits in 128 bits.
type Tally { count: Int = 0, sum: i128 = 0 }
  claim 0 <= @count and @count * Int.min_value() <= @sum <= @count * Int.max_value()

inline fn Tally.plus(self, other: Tally) -> Tally {
  proved require @count + other.count <= Int.max_value()

  Tally { count: @count + other.count, sum: @sum + other.sum }
}

spec fn Bins.count_in(self, bin: Int, events: [Event]) -> Int {
  events.count(event => @bin_at(event.at) == bin)
}

spec fn Bins.sum_in(self, bin: Int, events: [Event]) -> Int {
  events.sum(event => if @bin_at(event.at) == bin { event.amount } else { 0 })
}

// Says that these are the tallies of just these events.
spec fn Bins.are_tallies(self, events: [Event], tallies: [Tally]) -> Bool {
  tallies.size == @count() and every bin, tally in tallies {
    tally.count == @count_in(bin, events) and tally.sum == @sum_in(bin, events)
  }
}

// Says that each bin has a tally, which can count this many more events.
spec fn Bins.has_room(self, tallies: [Tally], count: Int) -> Bool {
  tallies.size == @count() and every tally in tallies { tally.count + count <= Int.max_value() }
}

// Says that `after` is `before` with just these events added, each to its own bin.
spec fn Bins.has_added(self, events: [Event], before: [Tally], after: [Tally]) -> Bool {
  after.size == before.size and every bin, tally in after {
    tally.count == before[bin].count + @count_in(bin, events)
      and tally.sum == before[bin].sum + @sum_in(bin, events)
  }
}

inline fn amounts_between(amounts: [Int], start: Size, end: Size) -> [Int] {
  require amounts.size == 0 or start <= end <= amounts.size

  if amounts.is_empty() { amounts } else { amounts[start..end] }
}
