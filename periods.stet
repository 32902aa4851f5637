// The hours, days, weeks and months of the local clock.

part of localtime

// A week starts on Monday, and months are Gregorian in every year.
pub type Unit = hour | day | week | month

// Says that two local times, in microseconds, are in the same hour, day, week or month.
pub spec fn Unit.joins(self, a: Int, b: Int) -> Bool {
  opaque

  (day_a, day_b) = (a.floor_div(86_400_000_000), b.floor_div(86_400_000_000))
  match self {
    :hour => a.floor_div(3_600_000_000) == b.floor_div(3_600_000_000)
    :day => day_a == day_b

    // January 5, 1970 was a Monday.
    :week => (day_a - 4).floor_div(7) == (day_b - 4).floor_div(7)
    :month => every month: Int {
      (month_start(month) <= day_a) == (month_start(month) <= day_b)
    }
  }
}

// The day on which a month starts. Months and days are both counted from the start of 1970.
pub spec fn month_start(month: Int) -> Int {
  decreases month.abs()

  if month > 0 { return month_start(month - 1) + month_length(month - 1) }
  if month < 0 { return month_start(month + 1) - month_length(month) }
  0
}

pub spec fn month_length(month: Int) -> Int {
  year = 1970 + month.floor_div(12)
  is_leap = year.floor_mod(4) == 0 and (year.floor_mod(100) != 0 or year.floor_mod(400) == 0)
  match month.floor_mod(12) + 1 {
    2 => if is_leap { 29 } else { 28 }
    4 | 6 | 9 | 11 => 30
    else => 31
  }
}

// The local times from `start` until just before `end`, in microseconds.
data Period { start: Int, end: Int }

fn Unit.period_around(self, local: LocalTime) -> Period {
  claim result.start <= Int(local) < result.end <= Int(local) + 31 * micros_per_day
  claim every other: Int {
    (result.start <= other < result.end) == @joins(Int(local), other)
  }

  match self {
    :hour => even_period(local, micros_per_hour, 0)
    :day => even_period(local, micros_per_day, 0)

    // 1970 began on a Thursday.
    :week => even_period(local, micros_per_week, -3 * micros_per_day)
    :month => month_around(local)
  }
}

// Takes periods that all have one length, and of which one starts at `origin`.
inline fn even_period(local: LocalTime, length: Int, origin: Int) -> Period {
  start = origin + (local.micros() - origin).floor_div(length) * length
  Period { start, end: start + length }
}

// This can't use time.Date, which only has the years 0 to 9999.
fn month_around(local: LocalTime) -> Period {
  claim result.start <= Int(local) < result.end <= Int(local) + 31 * micros_per_day
  claim every other: Int {
    (result.start <= other < result.end) == Unit.month.joins(Int(local), other)
  }

  day = local.micros().floor_div(micros_per_day)

  // 400 years have 4,800 months and 146,097 days. No month starts more than a few days from where
  // that average puts it, so this is the day's month or the next.
  nearest = ((day + 15) * 4800).floor_div(146_097)
  month = if first_day_of(nearest) <= day { nearest } else { nearest - 1 }
  prove every other: Int {
    if other <= month {
      month_start(other) <= month_start(month)
    } else {
      month_start(month + 1) <= month_start(other)
    }
  } by {
    months_are_in_order(other, month)
    months_are_in_order(month + 1, other)
  }

  Period {
    start: first_day_of(month) * micros_per_day,
    end: first_day_of(month + 1) * micros_per_day,
  }
}

fn first_day_of(month: Int) -> Int {
  proved require month.abs() < 20_000 * 12
  claim result == month_formula(month)
  claim result == month_start(month) by { formula_is_gregorian(month) }

  // These years start in March, so that a leap day comes last. From then on, each five months have
  // 153 days.
  (year, since_march) = (1970 + (month - 2).floor_div(12), (month - 2).floor_mod(12))
  leap_days = year.floor_div(4) - year.floor_div(100) + year.floor_div(400)
  365 * year + leap_days + (153 * since_march + 2) / 5 - days_from_march_0_to_1970
}

const days_from_march_0_to_1970 = 719_468
