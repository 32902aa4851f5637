// Says which offset applies at each of a block of times. The times may be universal or local.

// A block and its scratch space stay in the fastest cache.
pub const block_size = 512

// The format of time zone files, RFC 8536, keeps offsets within 26 hours.
pub const max_offset_seconds = 26 * 60 * 60

pub type OffsetSeconds = Int where -max_offset_seconds <= it <= max_offset_seconds

// What a tag means is up to the timeline's owner.
pub type Tag = i32 where 0 <= it <= 2

// An offset, above a tag in the lowest two bits. It's one number so that it fills one lane.
pub type Code = i32 where -4 * max_offset_seconds <= it <= 4 * max_offset_seconds + 3

pub fn encode(offset: OffsetSeconds, tag: Tag) -> Code {
  claim offset_of(result) == offset and tag_of(result) == tag

  i32(offset * 4 + tag)
}

pub inline fn offset_of(code: Code) -> OffsetSeconds { code >> 2 }

pub inline fn tag_of(code: Code) -> i32 { code & 3 }

// From `start` until the next step's, `code` applies. Times are in microseconds.
pub data Step { start: Int, code: Code }

// `codes[n]` applies once n of the starts have passed.
pub type Timeline { starts: List<Int>, codes: List<Code> } where codes.size == starts.size + 1

// `first` applies before the first step. Of steps that start together, the last one counts.
pub fn Timeline.new(first: Code, steps: [Step]) -> Timeline {
  require steps.is_sorted_by(step => step.start)

  var codes: List<Code> = [first]
  for step in steps { codes.push(step.code) }
  Timeline { starts: steps.map(step => step.start), codes }
}

// Finds the code for each time. It first narrows the timeline to the steps that the block could
// meet, which for sorted times is nearly always none.
pub simd fn Timeline.look_up<T>(self, times: [T], micros: fn(T) -> Int, edit codes: [Code]) {
  require codes.size == times.size

  var low = i32.max_value(), high = i32.min_value()
  for time in times {
    low = min(low, coarse(micros(time)))
    high = max(high, coarse(micros(time)))
  }

  first = @starts.partition_point(start => coarse(start) < low)
  end = @starts.partition_point(start => coarse(start) <= high)
  codes.fill(@codes[first])
  for step in first..end {
    start = @starts[step]
    code = @codes[step + 1]
    for i, time in times {
      codes[i] = if micros(time) >= start { code } else { codes[i] }
    }
  }
}

// Rounds a time down to a unit of about 72 minutes. A vector holds twice as many of these, and has
// an instruction for their minimum.
inline fn coarse(micros: Int) -> i32 { i32(micros >> 32) }
