// Decides where each event is counted.

part of localtime

// The bounds of the rows cut time into sections: what's before the range, each row, and what's
// after it. Each section has two bins, for when the business is closed and when it's open.
type Bin = i32 where 0 <= it < 2 * (max_rows + 2)

inline fn bin_for(section: Size, is_open: Bool) -> Bin { i32(2 * section + Int(is_open)) }

// `bounds` has each row's start, and then the range's end.
type Bins { zone: Zone, week: OpenWeek, bounds: List<Moment> }
  where 2 <= bounds.size <= max_rows + 1

fn Bins.count(self) -> Size { 2 * (@bounds.size + 1) }

fn Bins.bin_of(self, moment: Moment) -> Bin {
  section = @bounds.partition_point(bound => bound <= moment)
  (code, _) = @zone.by_moment.code_from(moment.micros())
  bin_for(section, @week.is_open_in(local_time_of(moment, code).minute_of_week()))
}
