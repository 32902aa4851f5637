// Says which offset applies at each of a block of times. The times may be universal or local.

import masks

// A block and its scratch space stay in the fastest cache.
pub const block_size = 512

// The format of time zone files, RFC 8536, keeps offsets within 26 hours.
pub const max_offset_seconds = 26 * 60 * 60

pub type OffsetSeconds = Int where -max_offset_seconds <= it <= max_offset_seconds

// What a tag means is up to the timeline's owner.
pub type Tag = i32 where 0 <= it <= 2

// An offset, above a tag in the lowest two bits. It's one number so that it fills one lane.
pub type Code = i32 where -4 * max_offset_seconds <= it <= 4 * max_offset_seconds + 3

pub fn encode(offset: OffsetSeconds, tag: Tag) -> Code {
  claim offset_of(result) == offset and tag_of(result) == tag

  i32(offset * 4 + tag)
}

pub inline fn offset_of(code: Code) -> OffsetSeconds { code >> 2 }

pub inline fn tag_of(code: Code) -> i32 { code & 3 }

// From `start` until the next step's, `code` applies. Times are in microseconds.
pub data Step { start: Int, code: Code }

// `codes[n]` applies once n of the starts have passed.
pub type Timeline { starts: List<Int>, codes: List<Code>, buckets: Buckets }
  where codes.size == starts.size + 1

// `first` applies before the first step. Of steps that start together, the last one counts.
pub fn Timeline.new(first: Code, steps: [Step]) -> Timeline {
  require steps.is_sorted_by(step => step.start)

  var codes: List<Code> = [first]
  for step in steps { codes.push(step.code) }
  Timeline { starts: steps.map(step => step.start), codes, buckets: Buckets.new(first, steps) }
}

// Each step that a block could meet costs a pass over it. Past this many, the buckets are faster.
const max_compared_steps = 6

// Finds the code for each time. It first narrows the timeline to the steps that the block could
// meet, which for sorted times is nearly always none.
pub simd fn Timeline.look_up<T>(self, times: [T], micros: fn(T) -> Int, edit codes: [Code]) {
  require times.size <= block_size, codes.size == times.size

  var coarse_times = [i32(0); block_size], low = i32.max_value(), high = i32.min_value()
  for i, time in times {
    coarse_times[i] = coarse(micros(time))
    low = min(low, coarse_times[i])
    high = max(high, coarse_times[i])
  }

  (first, end) = @steps_between(low, high)
  if end - first > max_compared_steps {
    @buckets.look_up(coarse_times[..times.size], edit codes)
    replace_mixed(edit codes, i => @code_at(micros(times[i])))
    return
  }

  codes.fill(@codes[first])
  for step in first..end {
    start = @starts[step]
    code = @codes[step + 1]
    for i, time in times {
      codes[i] = if micros(time) >= start { code } else { codes[i] }
    }
  }
}

// Returns the range of the steps that start at a coarse time from `low` to `high`.
fn Timeline.steps_between(self, low: i32, high: i32) -> (Int, Int) {
  claim 0 <= result.0 <= @starts.size and 0 <= result.1 <= @starts.size

  first = @starts.partition_point(start => coarse(start) < low)
  (first, @starts.partition_point(start => coarse(start) <= high))
}

fn Timeline.code_at(self, micros: Int) -> Code {
  @codes[@starts.partition_point(start => start <= micros)]
}

// Cuts time into equal buckets, and holds the code of each one in which no step starts. The first
// and the last stand for all earlier and all later time.
type Buckets { shift: Shift, first: BucketNumber, codes: List<Code> }
  where 1 <= codes.size <= max_buckets

// A coarse time is in bucket number `time >> shift`.
type Shift = Int where 2 <= it <= 31
type BucketNumber = i32 where -(1 << 30) <= it < 1 << 30

// What a bucket holds if a step starts in it. No Tag is 3, so this isn't a real code.
const mixed: Code = 3

// These keep the mixed buckets rare and the rest in a fast cache. They don't limit the timeline.
const buckets_per_step = 128
const max_buckets = 1 << 16

fn Buckets.new(first_code: Code, steps: [Step]) -> Buckets {
  if steps.is_empty() { return Buckets { shift: 31, first: 0, codes: [first_code] } }

  (low, high) = (coarse(steps[0].start), coarse(steps[steps.size - 1].start))
  most = min(steps.size * buckets_per_step, max_buckets)

  // The buckets run from the one before the first step's to the one after the last step's.
  var shift: Shift = 2
  while shift < 31 and (high >> shift) - (low >> shift) + 3 > most { shift += 1 }

  first = (low >> shift) - 1
  var codes = List<Code>(), code = first_code
  for step in steps {
    bucket = (coarse(step.start) >> shift) - first
    codes.grow_to(bucket, code)
    codes.grow_to(bucket + 1, mixed)
    code = step.code
  }

  codes.push(code)
  Buckets { shift, first, codes }
}

// Finds what each time's bucket holds. Only the first loop is vectorized, so they're kept apart.
inline fn Buckets.look_up(self, coarse_times: [i32], edit codes: [Code]) {
  require codes.size == coarse_times.size, coarse_times.size <= block_size

  var at = [i32(0); block_size]
  last = i32(@codes.size - 1)
  for i, time in coarse_times { at[i] = ((time >> @shift) - @first).clamp(0, last) }
  for i in 0..codes.size { codes[i] = @codes[Int(at[i])] }
}

// Replaces each mixed code with `exact` of its index. They're rare, so it tests 64 at a time.
inline fn replace_mixed(edit codes: [Code], exact: fn(Int) -> Code) {
  var at: Size = 0
  while at + 64 <= codes.size {
    var found = masks.bitmask_x64(k => codes[at + k] == mixed)
    while found != 0 {
      i = at + masks.first_set_bit(found)
      codes[i] = exact(i)
      found = masks.clear_first_set_bit(found)
    }

    at += 64
  }

  for i in at..codes.size {
    if codes[i] == mixed { codes[i] = exact(i) }
  }
}

// Rounds a time down to a unit of about 72 minutes. A vector holds twice as many of these, and has
// an instruction for their minimum.
inline fn coarse(micros: Int) -> i32 { i32(micros >> 32) }
