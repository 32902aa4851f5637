// How all of the timing programs measure, and print what they found.

// Each load has this many timestamps, and is taken either as one list or in batches.
pub const count = 10_000_000
pub const batch_size = 4000

pub fn time_of<E>(work: fn() fails E) -> Duration fails E {
  start = Clock.monotonic()
  work()
  Clock.monotonic() - start
}

pub fn median(times: [Duration]) -> Duration { times.sorted()[times.size / 2] }

// Gives the time that a whole load took as nanoseconds for each timestamp.
pub fn nanoseconds(time: Duration) -> Text {
  (F64(time.micros()) * 1000.0 / F64(count)).to_fixed(2)
}

pub fn print_row(label: Str, cells: [Text]) {
  Console.print(label.pad_end(44) + cells.map(cell => cell.pad_start(17)).join(""))
}
