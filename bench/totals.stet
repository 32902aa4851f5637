// Times totals beside a loop by hand, for a shop whose timestamps aren't rounded.

import ./loads
import ./race { Case }

fn main() {
  _ = race.run([Case { label: "a shop", openings: loads.shop }])
}
