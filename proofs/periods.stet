// Lemmas about the calendar.

part of localtime

// The formula in `first_day_of`, with exact arithmetic.
spec fn month_formula(month: Int) -> Int {
  (year, since_march) = (1970 + (month - 2).floor_div(12), (month - 2).floor_mod(12))
  leap_days = year.floor_div(4) - year.floor_div(100) + year.floor_div(400)
  365 * year + leap_days + (153 * since_march + 2) / 5 - days_from_march_0_to_1970
}

proof fn formula_steps_by_month(month: Int) {
  claim month_formula(month + 1) == month_formula(month) + month_length(month)
}

proof fn formula_is_gregorian(month: Int) {
  decreases month.abs()
  claim month_formula(month) == month_start(month)

  formula_steps_by_month(month)
  if month > 0 { formula_is_gregorian(month - 1) }
  if month < 0 { formula_is_gregorian(month + 1) }
}

proof fn months_are_in_order(earlier: Int, later: Int) {
  decreases later - earlier
  claim if earlier <= later { month_start(earlier) <= month_start(later) }

  if earlier < later { months_are_in_order(earlier, later - 1) }
}
