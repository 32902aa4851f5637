// Turns what a call gave into a value, so that it can be compared with another call's. A test that
// knows which error it wants says `expect … fails` instead.
//
// This isn't a .tests file, since the scripts in test/ use it too.

import localtime { Row, SumOverflow, Totals }

pub type Outcome<T: Owned, E: Owned> = succeeded(T) | failed(E)

pub fn outcome<T: Owned, E: Owned>(call: fn() -> T fails E) -> Outcome<T, E> {
  :succeeded(call() catch error { return :failed(error) })
}

// All that a caller can read from totals.
pub data Reading { rows: Outcome<List<Row>, SumOverflow>, before: Int, after: Int }

pub fn reading(totals: Totals) -> Reading {
  Reading {
    rows: outcome(() => totals.rows()),
    before: totals.count_before(),
    after: totals.count_after(),
  }
}
