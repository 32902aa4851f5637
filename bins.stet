// Decides where each event is counted.

part of localtime

// The bounds of the rows cut time into sections: what's before the range, each row, and what's
// after it. Each section has two bins, for when the business is closed and when it's open. Outside
// the range, only the first is used.
type Bin = i32 where 0 <= it < max_bins
const max_bins = 2 * (max_rows + 2)

inline fn bin_for(section: Size, is_open: Bool) -> Bin { i32(2 * section + Int(is_open)) }

// `bounds` has each row's start, and then the range's end.
type Bins { zone: Zone, week: OpenWeek, bounds: List<Moment> }
  where 2 <= bounds.size <= max_rows + 1

fn Bins.count(self) -> Size { 2 * (@bounds.size + 1) }

// Moments that share a bin, until just before `end`, which is in microseconds.
data Run { bin: Bin, end: Int }

// Finds a moment's bin, and the next moment at which that may change.
fn Bins.run_from(self, moment: Moment) -> Run {
  section = @bounds.partition_point(bound => bound <= moment)
  if section == @bounds.size {
    return Run { bin: bin_for(section, false), end: Int.max_value() }
  }

  section_end = @bounds[section].micros()
  if section == 0 {
    return Run { bin: bin_for(section, false), end: section_end }
  }

  (code, next_step) = @zone.by_moment.code_from(moment.micros())
  (is_open, lasts) = @week.status_from(local_time_of(moment, code))
  Run {
    bin: bin_for(section, is_open),
    end: min(moment.micros() + lasts, min(next_step, section_end)),
  }
}
