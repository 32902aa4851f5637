// Gives totals a later end.

part of localtime

// `passes_event` holds the moment of the earliest event that was counted after the range, which is
// as far as the end can go.
pub type MoveError = earlier_end | outside_span | too_many_rows | passes_event(Moment)

pub MoveError is Shown {
  fn text(self) -> Text {
    match self {
      :earlier_end => "the new end is before the present one"
      :outside_span => "{RangeError.outside_span}"
      :too_many_rows => "{RangeError.too_many_rows}"
      :passes_event(moment) => "an event at {moment} was already counted after the range"
    }
  }
}

// Gives the range a later end. The rows become those of the longer range, and keep their events. If
// it fails, it changes nothing.
pub fn Totals.move_end(edit self, end: Moment) fails MoveError {
  spec before = old self
  claim if fails error { before.is_move_fault(end, error) and identical(self, before) }
  claim if end == before.end() { succeeds and identical(self, before) }
  claim if succeeds { before.end() <= end and not before.passes_event(end) }
  claim if succeeds {
    @is_for(before.zone(), before.business(), before.start(), end)
  }

  claim if succeeds {
    @zone().are_rows(@business(), @period(), @outline(), @start(), end)
  }

  claim @period() == before.period() and @events() == before.events()

  if end < @layout.end() { fail :earlier_end }
  if end == @layout.end() { return }

  (zone, week, unit) = (@layout.zone(), @layout.week(), @layout.unit)
  empty_rows = zone.rows_between(week, unit, @layout.start(), end) catch error {
    match error {
      // This is proved never to happen, as `must not panic` asks.
      :empty_range => panic("the new end is after the old one, and so after the start")
      :outside_span => fail MoveError.outside_span
      :too_many_rows => fail MoveError.too_many_rows
    }
  }

  // That event would belong in a row, but its amount wasn't kept apart from the later ones'.
  if @earliest_after < end { fail :passes_event(@earliest_after) }

  proof longer_range_has_the_same_starts(
    zone,
    week.business,
    unit,
    @outline(),
    empty_rows,
    @start(),
    @end(),
    end,
  )
  @layout = Layout.new(zone, week, unit, empty_rows)
  @tallies = widened(@tallies, @layout.bin_count())
  proof widened_tallies_are_right(
    before.layout.tiles.bins, @layout.tiles.bins, @history, before.tallies, @tallies,
  )
}

spec fn is_widened(tallies: [Tally], wider: [Tally]) -> Bool {
  2 <= tallies.size <= wider.size and every bin, tally in wider {
    tally
      == if bin < tallies.size - 2 {
        tallies[bin]
      } else if bin < wider.size - 2 {
        Tally {}
      } else {
        tallies[bin - wider.size + tallies.size]
      }
  }
}

// Makes room for more rows, ahead of the two bins that are after the range.
fn widened(tallies: [Tally], size: Size) -> List<Tally> {
  proved require 2 <= tallies.size <= size
  claim result.size == size and is_widened(tallies, result)

  after = tallies.size - 2
  var wider = List.filled(size, Tally {})
  wider[..after].copy_from(tallies[..after])
  wider[size - 2..].copy_from(tallies[after..])
  wider
}
