import localtime {
  BatchError, ConversionError, HoursError, MoveError, RangeError, SumOverflow, TableError,
}

test "each failure says what's wrong, and where" {
  expect "{ConversionError.repeated(7)}" == "local time 7 happened twice"
  expect "{ConversionError.skipped(7)}" == "local time 7 never happened"
  expect "{ConversionError.not_repeated(7)}".starts_with("local time 7 is marked as repeated")
  expect "{ConversionError.out_of_range(7)}".starts_with("local time 7 is too far")
  expect "{ConversionError.outside_span(7)}" == "time 7 is outside the table's span"
  expect "{ConversionError.counts_differ(3, 2)}"
    == "the number of local times is 3, but the number of markers is 2"
  expect "{HoursError.not_a_clock_time(2)}".starts_with("opening 2 needs whole minutes")
  expect "{HoursError.closes_as_it_opens(2)}".starts_with("opening 2 closes as it opens")
  expect "{TableError.empty_span}" == "the span's start isn't before its end"
  expect "{TableError.two_offsets(Moment.epoch())}".ends_with("for 1970-01-01T00:00:00.000Z")
}

test "each failure of totals says what's wrong" {
  expect "{RangeError.empty_range}" == "the range's start isn't before its end"
  expect "{RangeError.outside_span}" == "some of the range is outside the table's span"
  expect "{RangeError.too_many_rows}" == "the range has more than 1,000,000 rows"
  expect "{BatchError.counts_differ(3, 2)}"
    == "the number of timestamps is 3, but the number of amounts is 2"
  expect "{BatchError.outside_span(7)}" == "timestamp 7 is outside the table's span"
  expect "{BatchError.too_many_events}" == "the number of events wouldn't fit in 64 bits"
  expect "{MoveError.earlier_end}" == "the new end is before the present one"
  expect "{MoveError.outside_span}" == "some of the range is outside the table's span"
  expect "{MoveError.too_many_rows}" == "the range has more than 1,000,000 rows"
  expect "{MoveError.passes_event(Moment.epoch())}"
    == "an event at 1970-01-01T00:00:00.000Z was already counted after the range"
  expect "{SumOverflow { row: 6 }}" == "a sum in row 6 doesn't fit in 64 bits"
}
