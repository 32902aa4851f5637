// Lemmas about sections and their bins.

part of localtime

proof fn bounds_passed(bounds: [Moment], moment: Moment) {
  require are_rising(bounds)
  claim every i, bound in bounds {
    (bound <= moment) == (i < bounds.count(each => each <= moment))
  }

  if bounds.size > 0 { bounds_passed(bounds[..bounds.size - 1], moment) }
}

proof fn section_is_between(bins: Bins, moment: Moment) {
  about bins.section_at(moment)

  spec section = bins.section_at(moment)
  claim section == 0 or bins.bounds[section - 1] <= moment
  claim section == bins.bounds.size or moment < bins.bounds[section]

  bounds_passed(bins.bounds, moment)
}
