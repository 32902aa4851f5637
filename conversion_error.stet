// Why a conversion fails, in either direction.

part of localtime

// Each case but the last holds the index of the first time that couldn't be converted.
pub type ConversionError =
  | repeated(Int)
  | skipped(Int)
  | not_repeated(Int)
  | out_of_range(Int)
  | outside_span(Int)
  | counts_differ(times: Int, markers: Int)

pub ConversionError is Shown {
  fn text(self) -> Text {
    match self {
      :repeated(index) => "local time {index} happened twice"
      :skipped(index) => "local time {index} never happened"
      :not_repeated(index) => "local time {index} is marked as repeated, but happened once"
      :out_of_range(index) => "local time {index} is too far from 1970 to be a Moment"
      :outside_span(index) => "time {index} is outside the table's span"
      :counts_differ(times, markers) =>
        "the number of local times is {times}, but the number of markers is {markers}"
    }
  }
}

// It's -1 for an error that isn't about a single time.
pub spec fn ConversionError.index(self) -> Int {
  match self {
    :repeated(index) | :skipped(index) | :not_repeated(index) | :out_of_range(index) => index
    :outside_span(index) => index
    :counts_differ(_, _) => -1
  }
}
