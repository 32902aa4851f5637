// Says which offset applies at each of a block of times. The times may be universal or local.

import masks

// A block's codes fit in vector registers, and one 64-bit mask has a bit for each of its times.
pub const block_size = 64

// The format of time zone files, RFC 8536, keeps offsets within 26 hours.
pub const max_offset_seconds = 26 * 60 * 60

pub type OffsetSeconds = Int where -max_offset_seconds <= it <= max_offset_seconds

// What a tag means is up to the timeline's owner.
pub type Tag = i32 where 0 <= it <= 2

// An offset, above a tag in the lowest two bits. It's one number so that it fills one lane.
pub type Code = i32 where -4 * max_offset_seconds <= it <= 4 * max_offset_seconds + 3

pub fn encode(offset: OffsetSeconds, tag: Tag) -> Code {
  claim offset_of(result) == offset and tag_of(result) == tag

  i32(offset * 4 + tag)
}

pub inline fn offset_of(code: Code) -> OffsetSeconds { code >> 2 }

pub inline fn tag_of(code: Code) -> i32 { code & 3 }

// From `start` until the next step's, `code` applies. Times are in microseconds.
pub data Step { start: Int, code: Code }

// `codes[n]` applies once n of the starts have passed.
pub type Timeline { starts: List<Int>, codes: List<Code>, buckets: Buckets }
  where codes.size == starts.size + 1

// `first` applies before the first step. Of steps that start together, the last one counts.
pub fn Timeline.new(first: Code, steps: [Step]) -> Timeline {
  require steps.is_sorted_by(step => step.start)

  var codes: List<Code> = [first]
  for step in steps { codes.push(step.code) }
  Timeline { starts: steps.map(step => step.start), codes, buckets: Buckets.new(first, steps) }
}

// A run of `length` coarse times in which no step starts. It may be empty.
pub type Stretch { first: i32, length: u32, pub readonly code: Code }

// Narrows the timeline to the steps on either side of a time. In a sorted list, nearly all the
// blocks that follow that time are between them too.
pub fn Timeline.stretch_around(self, micros: Int) -> Stretch {
  passed = @starts.partition_point(start => start <= micros)
  before = if passed > 0 { coarse(@starts[passed - 1]) } else { i32.min_value() }
  after = if passed < @starts.size { coarse(@starts[passed]) } else { i32.max_value() }
  if after <= before {
    return Stretch { first: before, length: 0, code: @codes[passed] }
  }

  Stretch { first: before + 1, length: u32(Int(after) - Int(before) - 1), code: @codes[passed] }
}

// Says whether the stretch's code applies to a whole block.
pub inline fn Stretch.covers<T>(self, times: [T], micros: fn(T) -> Int) -> Bool {
  require times.size == block_size

  // One time is enough to turn away nearly every shuffled block.
  if @place_of(micros(times[0])) >= @length { return false }

  var furthest = [u32(0); 16]
  for row in 0..4 {
    for k in 0..16 {
      furthest[k] = max(furthest[k], @place_of(micros(times[row * 16 + k])))
    }
  }

  masks.bitmask_x16(k => furthest[k] >= @length) == 0
}

// A time before the stretch wraps to a large number, so one comparison tests both ends.
inline fn Stretch.place_of(self, micros: Int) -> u32 { u32.wrap(coarse(micros) -% @first) }

// Finds the code for each of a block's times, and returns whether any of them has a tag but 0.
pub inline fn Timeline.look_up<T>(
  self,
  times: [T],
  micros: fn(T) -> Int,
  edit codes: [Code; block_size],
) -> Bool {
  require times.size == block_size

  @buckets.look_up(times, micros, edit codes)
  if not has_tags(codes) { return false }

  var unknown = u64(0)
  for row in 0..4 {
    unknown |= u64(masks.bitmask_x16(k => tag_of(codes[row * 16 + k]) == mixed)) << (row * 16)
  }

  if unknown.count_ones() > max_single_times and @compare(times, micros, edit codes) {
    return has_tags(codes)
  }

  while unknown != 0 {
    i = masks.first_set_bit(unknown)
    codes[i] = @code_at(micros(times[i]), offset_of(codes[i]))
    unknown = masks.clear_first_set_bit(unknown)
  }

  has_tags(codes)
}

inline fn has_tags(codes: [Code; block_size]) -> Bool {
  masks.bitmask_x16(k => (codes[k] | codes[16 + k] | codes[32 + k] | codes[48 + k]) & 3 != 0) != 0
}

// Up to this many of a block's times are quicker to look up singly than to compare.
const max_single_times = 8

// Each step that a block could meet costs a pass over it, so past this many, it isn't compared.
const max_compared_steps = 12

// Narrows the timeline to the steps that a block could meet, and applies them by vector
// comparisons. If there are too many, it changes nothing and returns false.
inline fn Timeline.compare<T>(
  self,
  times: [T],
  micros: fn(T) -> Int,
  edit codes: [Code; block_size],
) -> Bool {
  require times.size == block_size

  var low = Int.max_value(), high = Int.min_value()
  for i in 0..block_size {
    (low, high) = (min(low, micros(times[i])), max(high, micros(times[i])))
  }

  first = @starts.partition_point(start => start <= low)
  if @starts.get(first + max_compared_steps) is some(start) and start <= high { return false }

  codes.fill(@codes[first])
  for step in first..@starts.size {
    (start, code) = (@starts[step], @codes[step + 1])
    if start > high { break }
    for i in 0..block_size {
      codes[i] = if micros(times[i]) >= start { code } else { codes[i] }
    }
  }

  true
}

// Finds one time's code, given that at least `passed` steps have started by then. A bucket seldom
// has more than one change, which is up to three steps, so those are tried before a search.
inline fn Timeline.code_at(self, micros: Int, passed: Int) -> Code {
  if @starts.slice(passed, passed + 4) is some(next) and micros < next[3] {
    return @codes[passed + Int(next[0] <= micros) + Int(next[1] <= micros) + Int(next[2] <= micros)]
  }

  @codes[@starts.partition_point(start => start <= micros)]
}

// Cuts time into equal buckets, and holds the code of each one in which no step starts. The first
// and the last stand for all earlier and all later time.
type Buckets { shift: Shift, first: BucketNumber, codes: List<Code> }
  where 1 <= codes.size <= max_buckets

// A coarse time is in bucket number `time >> shift`.
type Shift = Int where 2 <= it <= 31
type BucketNumber = i32 where -(1 << 30) <= it < 1 << 30

// The tag of a bucket in which a step starts. No Tag is 3, so it doesn't hold a real code. In place
// of an offset it has the number of earlier steps, or as much of that number as fits.
const mixed = 3

// These keep the mixed buckets rare and the rest in a fast cache. They don't limit the timeline.
const buckets_per_step = 128
const max_buckets = 1 << 16

fn Buckets.new(first_code: Code, steps: [Step]) -> Buckets {
  if steps.is_empty() { return Buckets { shift: 31, first: 0, codes: [first_code] } }

  (low, high) = (coarse(steps[0].start), coarse(steps[steps.size - 1].start))
  most = min(steps.size * buckets_per_step, max_buckets)

  // The buckets run from the one before the first step's to the one after the last step's.
  var shift: Shift = 2
  while shift < 31 and (high >> shift) - (low >> shift) + 3 > most { shift += 1 }

  first = (low >> shift) - 1
  var codes = List<Code>(), code = first_code
  for index, step in steps {
    bucket = (coarse(step.start) >> shift) - first
    codes.grow_to(bucket, code)
    codes.grow_to(bucket + 1, i32(min(index, max_offset_seconds) * 4 + mixed))
    code = step.code
  }

  codes.push(code)
  Buckets { shift, first, codes }
}

// Finds what each time's bucket holds.
inline fn Buckets.look_up<T>(
  self,
  times: [T],
  micros: fn(T) -> Int,
  edit codes: [Code; block_size],
) {
  require times.size == block_size

  var at = [i32(0); block_size]
  last = i32(@codes.size - 1)
  for i in 0..block_size { at[i] = coarse(micros(times[i])) }
  for i in 0..block_size { at[i] = ((at[i] >> @shift) - @first).clamp(0, last) }
  for i in 0..block_size { codes[i] = @codes[Int(at[i])] }
}

// Rounds a time down to a unit of about 72 minutes. A vector holds twice as many of these, and has
// an instruction for their minimum.
inline fn coarse(micros: Int) -> i32 { i32(micros >> 32) }
