// The hours, days, weeks and months of the local clock.

part of localtime

// A week starts on Monday, and months are Gregorian in every year.
pub type Unit = hour | day | week | month

// The local times from `start` until just before `end`, in microseconds.
data Period { start: Int, end: Int }

fn Unit.period_around(self, local: LocalTime) -> Period {
  match self {
    :hour => even_period(local, micros_per_hour, 0)
    :day => even_period(local, micros_per_day, 0)

    // 1970 began on a Thursday.
    :week => even_period(local, micros_per_week, -3 * micros_per_day)
    :month => month_around(local)
  }
}

// Takes periods that all have one length, and of which one starts at `origin`.
inline fn even_period(local: LocalTime, length: Int, origin: Int) -> Period {
  start = origin + (local.micros() - origin).floor_div(length) * length
  Period { start, end: start + length }
}

// This can't use time.Date, which only has the years 0 to 9999.
fn month_around(local: LocalTime) -> Period {
  day = local.micros().floor_div(micros_per_day)

  // 400 years have 4,800 months and 146,097 days. No month starts more than a few days from where
  // that average puts it, so this is the day's month or the next.
  nearest = ((day + 15) * 4800).floor_div(146_097)
  month = if first_day_of(nearest) <= day { nearest } else { nearest - 1 }
  Period {
    start: first_day_of(month) * micros_per_day,
    end: first_day_of(month + 1) * micros_per_day,
  }
}

// Months and days are both counted from the start of 1970.
fn first_day_of(month: Int) -> Int {
  // These years start in March, so that a leap day comes last. From then on, each five months have
  // 153 days.
  (year, since_march) = (1970 + (month - 2).floor_div(12), (month - 2).floor_mod(12))
  leap_days = year.floor_div(4) - year.floor_div(100) + year.floor_div(400)
  365 * year + leap_days + (153 * since_march + 2) / 5 - days_from_march_0_to_1970
}

const days_from_march_0_to_1970 = 719_468
