// Shares a long batch among the cores, and merges their tallies.

part of localtime

// Adds each event to its bin's tally. Returns the earliest that's after the range, or else
// `no_late_event`.
fn Tiles.tally(self, moments: [Moment], amounts: [Int], edit tallies: [Tally]) -> Moment {
  require amounts.size == 0 or amounts.size == moments.size
  proved require @bins.has_room(tallies, moments.size)

  spec events = events_of(moments, amounts)
  claim @bins.has_added(events, old tallies, tallies)
  claim is_earliest_from(@bins.end(), moments, result)

  // A share's own tallies only pay if it has many more events than that.
  if moments.size <= max(max_short_size, 4 * share_count * tallies.size) {
    return @tally_blocks(moments, amounts, edit tallies)
  }

  shares = parallel.filled_by(share_count, share => {
    @tally_share(
      moments,
      amounts,
      share_start(share, moments.size),
      share_start(share + 1, moments.size),
    )
  })

  var earliest_after = no_late_event
  for done, share in shares {
    invariant is_earliest_from(
      @bins.end(),
      moments[..share_start(done, moments.size)],
      earliest_after,
    )

    spec before = tallies
    spec start = share_start(done, moments.size)
    spec end = share_start(done + 1, moments.size)
    prove @bins.are_tallies(events[start..end], share.tallies)
    merge(share.tallies, edit tallies)
    earliest_after = min(earliest_after, share.earliest_after)
    proof added_in_turn(@bins, events, start, end, old tallies, before, tallies)
  }

  earliest_after
}

data Share { tallies: List<Tally>, earliest_after: Moment }

fn Tiles.tally_share(self, moments: [Moment], amounts: [Int], start: Size, end: Size) -> Share {
  require amounts.size == 0 or amounts.size == moments.size, start <= end <= moments.size
  claim @bins.are_tallies(events_of(moments, amounts)[start..end], result.tallies)
  claim is_earliest_from(@bins.end(), moments[start..end], result.earliest_after)

  var tallies = List.filled(@bins.count(), Tally {})
  earliest_after =
    @tally_blocks(moments[start..end], amounts_between(amounts, start, end), edit tallies)
  Share { tallies, earliest_after }
}

fn merge(share: [Tally], edit tallies: [Tally]) {
  proved require share.size == tallies.size
  proved require every bin, tally in tallies { tally.count + share[bin].count <= Int.max_value() }
  claim every bin, tally in tallies {
    tally.count == (old tallies)[bin].count + share[bin].count
      and tally.sum == (old tallies)[bin].sum + share[bin].sum
  }

  for bin in 0..tallies.size { tallies[bin] = tallies[bin].plus(share[bin]) }
}
