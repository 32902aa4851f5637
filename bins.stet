// Decides where each event is counted.

part of localtime

// The bounds of the rows cut time into sections: what's before the range, each row, and what's
// after it. Each section has two bins, for when the business is closed and when it's open. Outside
// the range, only the first is used.
type Bin = i32 where 0 <= it < max_bins
const max_bins = 2 * (max_rows + 2)

inline fn bin_for(section: Size, is_open: Bool) -> Bin {
  proved require section <= max_rows + 1

  i32(2 * section + Int(is_open))
}

// `bounds` has each row's start, and then the range's end.
type Bins { zone: Zone, week: OpenWeek, bounds: List<Moment> }
  where 2 <= bounds.size <= max_rows + 1
  claim are_rising(@bounds)

spec fn are_rising(bounds: [Moment]) -> Bool {
  every j in 0..bounds.size {
    every i in 0..j { bounds[i] < bounds[j] }
  }
}

spec fn Bins.section_at(self, moment: Moment) -> Int {
  opaque

  claim 0 <= result <= @bounds.size

  @bounds.count(bound => bound <= moment)
}

// A moment's bin. Every way of finding one is proved to agree with this.
spec fn Bins.bin_at(self, moment: Moment) -> Int {
  opaque

  claim 0 <= result < @count() and result / 2 == @section_at(moment)

  section = @section_at(moment)
  2 * section + Int(0 < section < @bounds.size and @zone.is_open_at(@week.business, moment))
}

fn Bins.count(self) -> Size { 2 * (@bounds.size + 1) }

fn Bins.end(self) -> Moment { @bounds[@bounds.size - 1] }

// Moments that share a bin, until just before `end`, which is in microseconds.
data Run { bin: Bin, end: Int }

spec fn Bins.has_run(self, from: Int, run: Run) -> Bool {
  ((is_moment(run.end) and run.bin / 2 < @bounds.size) or run.end == Int.max_value())
    and every moment: Moment {
      if from <= moment.micros() < run.end { @bin_at(moment) == run.bin }
    }
}

// Finds a moment's bin, and the next moment at which that may change.
fn Bins.run_from(self, moment: Moment) -> Run {
  claim result.bin == @bin_at(moment) and @has_run(moment.micros(), result)
  claim moment.micros() < result.end

  @run_in(@bounds.partition_point(bound => bound <= moment), moment)
}

// Finds the run that follows one, which is in the same section or the next.
fn Bins.run_after(self, run: Run) -> Run {
  proved require is_moment(run.end) and is_moment(run.end - 1) and @has_run(run.end - 1, run)
  claim @has_run(run.end, result) and run.end < result.end
  claim 0 <= result.bin / 2 - run.bin / 2 <= 1

  (section, moment) = (Int(run.bin / 2), Moment.epoch() + run.end * 1us)
  prove @section_at(moment - 1us) == section
  @run_in(section + Int(@bounds[section] <= moment), moment)
}

inline fn Bins.run_in(self, section: Size, moment: Moment) -> Run {
  proved require section == @section_at(moment)
  claim result.bin == @bin_at(moment) and @has_run(moment.micros(), result)
  claim moment.micros() < result.end

  if section == @bounds.size {
    return Run { bin: bin_for(section, false), end: Int.max_value() }
  }

  section_end = @bounds[section].micros()
  if section == 0 {
    return Run { bin: bin_for(section, false), end: section_end }
  }

  (code, next_step) = @zone.by_moment.code_from(moment.micros())
  (is_open, lasts) = @week.status_from(local_time_of(moment, code))
  Run {
    bin: bin_for(section, is_open),
    end: min(moment.micros() + lasts, min(next_step, section_end)),
  }
}
