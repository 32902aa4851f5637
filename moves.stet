// Gives totals a later end.

part of localtime

// `passes_event` holds the moment of the earliest event that was counted after the range, which is
// as far as the end can go.
pub type MoveError = earlier_end | outside_span | too_many_rows | passes_event(Moment)

pub MoveError is Shown {
  fn text(self) -> Text {
    match self {
      :earlier_end => "the new end is before the present one"
      :outside_span => "{RangeError.outside_span}"
      :too_many_rows => "{RangeError.too_many_rows}"
      :passes_event(moment) => "an event at {moment} was already counted after the range"
    }
  }
}

// Gives the range a later end. The rows become those of the longer range, and keep their events. If
// it fails, it changes nothing.
pub fn Totals.move_end(edit self, end: Moment) fails MoveError {
  spec before = old self
  claim if fails error { before.is_move_fault(end, error) and identical(self, before) }
  claim if end == before.end() { succeeds and identical(self, before) }
  claim if succeeds { before.end() <= end and not before.passes_event(end) }
  claim if succeeds {
    @is_for(before.zone(), before.business(), before.start(), end)
  }

  claim if succeeds {
    @zone().are_rows(@business(), @period(), @outline(), @start(), end)
  }

  claim @period() == before.period() and @events() == before.events()

  (zone, week) = (@tiles.bins.zone, @tiles.bins.week)
  if end < @tiles.bins.end() { fail :earlier_end }
  if end == @tiles.bins.end() { return }

  empty_rows = zone.rows_between(week, @unit, @tiles.bins.bounds[0], end) catch error {
    fail match error {
      :empty_range => MoveError.earlier_end
      :outside_span => MoveError.outside_span
      :too_many_rows => MoveError.too_many_rows
    }
  }

  // That event would belong in a row, but its amount wasn't kept apart from the later ones'.
  if @earliest_after < end { fail :passes_event(@earliest_after) }

  bins = Bins { zone, week, bounds: empty_rows.map(row => row.start) + [end] }
  proof longer_range_has_the_same_starts(
    zone,
    week.business,
    @unit,
    @empty_rows,
    empty_rows,
    @start(),
    @end(),
    end,
  )
  tallies = widened(@tallies, bins.count())
  proof widened_tallies_are_right(@tiles.bins, bins, @history, @tallies, tallies)
  @tallies = tallies
  @tiles = Tiles.new(bins)
  @empty_rows = empty_rows
}

spec fn is_widened(tallies: [Tally], wider: [Tally]) -> Bool {
  2 <= tallies.size <= wider.size and every bin, tally in wider {
    tally
      == if bin < tallies.size - 2 {
        tallies[bin]
      } else if bin < wider.size - 2 {
        Tally {}
      } else {
        tallies[bin - wider.size + tallies.size]
      }
  }
}

// Makes room for more rows, ahead of the two bins that are after the range.
fn widened(tallies: [Tally], size: Size) -> List<Tally> {
  proved require 2 <= tallies.size <= size
  claim result.size == size and is_widened(tallies, result)

  after = tallies.size - 2
  var wider = List.filled(size, Tally {})
  wider[..after].copy_from(tallies[..after])
  wider[size - 2..].copy_from(tallies[after..])
  wider
}
