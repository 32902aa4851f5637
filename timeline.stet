// Says which offset applies at each of a block of times. The times may be universal or local.

part buckets, proofs/timeline

import masks

// A block's codes fit in vector registers, and one 64-bit mask has a bit for each of its times.
pub const block_size = 64

// The format of time zone files, RFC 8536, keeps offsets within 26 hours.
pub const max_offset_seconds = 26 * 60 * 60

pub type OffsetSeconds = Int where -max_offset_seconds <= it <= max_offset_seconds

// What a tag means is up to the timeline's owner.
pub type Tag = i32 where 0 <= it <= 2

// An offset, above a tag in the lowest two bits. It's one number so that it fills one lane.
pub type Code = i32 where -4 * max_offset_seconds <= it <= 4 * max_offset_seconds + 3

pub inline fn encode(offset: OffsetSeconds, tag: Tag) -> Code {
  claim offset_of(result) == offset and tag_of(result) == tag

  i32(offset * 4 + tag)
}

pub inline fn offset_of(code: Code) -> OffsetSeconds { code >> 2 }

pub inline fn tag_of(code: Code) -> i32 { code & 3 }

// From `start` until the next step's, `code` applies. Times are in microseconds.
pub data Step { start: Int, code: Code }

// `codes[n]` applies once n of the starts have passed.
pub type Timeline { starts: List<Int>, codes: List<Code>, buckets: Buckets }
  where codes.size == starts.size + 1
  claim is_ascending(@starts)
  claim @buckets.fit(@starts, @codes)

spec fn is_ascending(numbers: [Int]) -> Bool {
  every j in 0..numbers.size {
    every i in 0..j { numbers[i] <= numbers[j] }
  }
}

// The code that applies at a time. Every way of finding one is proved to agree with this.
pub spec fn Timeline.code_at(self, micros: Int) -> Code {
  opaque

  @codes[@starts.count(start => start <= micros)]
}

// Says that exactly `passed` of the steps have started by a time.
spec fn has_passed(starts: [Int], passed: Int, micros: Int) -> Bool {
  0 <= passed <= starts.size
    and (passed == 0 or starts[passed - 1] <= micros)
    and (passed == starts.size or micros < starts[passed])
}

// The code of the last step that has started by a time.
pub spec fn code_after(first: Code, steps: [Step], micros: Int) -> Code {
  last = steps.last() else return first
  if last.start <= micros { last.code } else { code_after(first, steps[..steps.size - 1], micros) }
}

// `first` applies before the first step. Of steps that start together, the last one counts.
pub fn Timeline.new(first: Code, steps: [Step]) -> Timeline {
  proved require steps.is_sorted_by(step => step.start)
  claim every micros: Int { result.code_at(micros) == code_after(first, steps, micros) }

  var codes: List<Code> = [first]
  for done, step in steps {
    invariant codes.size == done + 1 and codes[0] == first

    codes.push(step.code)
  }

  starts = steps.map(step => step.start)
  buckets = Buckets.new(starts, codes)
  timeline = Timeline { starts, codes, buckets }
  prove every micros: Int { timeline.code_at(micros) == code_after(first, steps, micros) } by {
    spec passed = timeline.starts.count(start => start <= micros)
    count_has_passed(timeline.starts, micros)
    last_started(first, steps, passed, micros)
  }

  timeline
}

// Returns the code at a time, and the start of the next step, which is when that may change.
pub fn Timeline.code_from(self, micros: Int) -> (Code, Int) {
  claim result.0 == @code_at(micros) and (micros < result.1 or micros == Int.max_value())
  claim every time in micros..result.1 { @code_at(time) == result.0 }

  passed = @steps_passed(micros)
  (@codes[passed], @starts.get(passed) else Int.max_value())
}

// A run of `length` coarse times in which no step starts. It may be empty.
pub type Stretch { first: i32, length: u32, pub readonly code: Code }
  claim Int(@first) + @length <= i32.max_value()

pub spec fn Stretch.has(self, micros: Int) -> Bool {
  @first <= micros >> 32 < Int(@first) + @length
}

// Says that the stretch's code applies to every time in it.
pub spec fn Timeline.has_stretch(self, stretch: Stretch) -> Bool {
  opaque

  every micros: Int {
    if stretch.has(micros) { @code_at(micros) == stretch.code }
  }
}

// Narrows the timeline to the steps on either side of a time. In a sorted list, nearly all the
// blocks that follow that time are between them too.
pub fn Timeline.stretch_around(self, micros: Int) -> Stretch {
  claim @has_stretch(result)

  passed = @steps_passed(micros)
  before = if passed > 0 { coarse(@starts[passed - 1]) } else { i32.min_value() }
  after = if passed < @starts.size { coarse(@starts[passed]) } else { i32.max_value() }
  if after <= before {
    return Stretch { first: before, length: 0, code: @codes[passed] }
  }

  Stretch { first: before + 1, length: u32(Int(after) - Int(before) - 1), code: @codes[passed] }
}

// Says whether the stretch's code applies to a whole block.
pub inline fn Stretch.covers<T>(self, times: [T], micros: fn(T) -> Int) -> Bool {
  require times.size == block_size
  claim if result {
    every time in times { @has(micros(time)) }
  }

  // One time is enough to turn away nearly every shuffled block.
  if @since_start(micros(times[0])) >= @length { return false }

  var furthest = [u32(0); 16]
  for row in 0..4 {
    invariant every i in 0..row * 16 { @since_start(micros(times[i])) <= furthest[i % 16] }

    for k in 0..16 {
      furthest[k] = max(furthest[k], @since_start(micros(times[row * 16 + k])))
    }
  }

  masks.bitmask_x16(k => furthest[k] >= @length) == 0
}

// A time before the stretch wraps to a large number, so one comparison tests both ends.
inline fn Stretch.since_start(self, micros: Int) -> u32 {
  claim (result < @length) == @has(micros)

  u32.wrap(coarse(micros) -% @first)
}

// Finds the code for each of any block's times.
pub inline fn Timeline.look_up<T>(self, times: [T], micros: fn(T) -> Int) -> [Code; block_size] {
  require times.size == block_size
  claim every i in 0..block_size { result[i] == @code_at(micros(times[i])) }

  var offsets: [Quarters; block_size] = [0; block_size], codes: [Code; block_size] = [0; block_size]
  unknown = @known_offsets(times, micros, edit offsets)
  for i in 0..block_size { codes[i] = encode(offsets[i] * seconds_per_quarter, 0) }
  @replace_codes(times, micros, unknown, edit codes)
  codes
}

// Finds the code for each time whose bit is set in `chosen`, and leaves the others alone.
pub inline fn Timeline.replace_codes<T>(
  self,
  times: [T],
  micros: fn(T) -> Int,
  chosen: u64,
  edit codes: [Code; block_size],
) {
  require times.size == block_size
  claim every i in 0..block_size {
    codes[i] == if has_bit(chosen, i) { @code_at(micros(times[i])) } else { (old codes)[i] }
  }

  var compared: [Code; block_size] = [0; block_size]
  if chosen.count_ones() > max_single_times and @compare(times, micros, edit compared) {
    for half in 0..2 {
      bits = u32.wrap(chosen >> (half * 32))
      for k in 0..32 {
        invariant every i in 0..block_size {
          codes[i]
            == if i < half * 32 + k and has_bit(chosen, i) { compared[i] } else { (old codes)[i] }
        }

        codes[half * 32 + k] = if bits & (u32(1) << k) != 0 {
          compared[half * 32 + k]
        } else {
          codes[half * 32 + k]
        }
      }
    }

    return
  }

  var left = chosen
  spec var from = 0
  while left != 0 {
    invariant every k in 0..block_size { has_bit(left, k) == (k >= from and has_bit(chosen, k)) }
    invariant every k in 0..block_size {
      codes[k]
        == if k < from and has_bit(chosen, k) { @code_at(micros(times[k])) } else { (old codes)[k] }
    }

    decreases left

    i = masks.first_set_bit(left)
    spec from = i + 1
    codes[i] = @codes[@steps_passed(micros(times[i]))]
    left = masks.clear_first_set_bit(left)
  }
}

// Up to this many of a block's times are quicker to look up singly than to compare.
const max_single_times = 8

// Each step that a block could meet costs a pass over it, so past this many, it isn't compared.
const max_compared_steps = 12

// Narrows the timeline to the steps that a block could meet, and applies them by vector
// comparisons. If there are too many, it changes nothing and returns false.
inline fn Timeline.compare<T>(
  self,
  times: [T],
  micros: fn(T) -> Int,
  edit codes: [Code; block_size],
) -> Bool {
  require times.size == block_size
  claim if result {
    every i in 0..block_size { codes[i] == @code_at(micros(times[i])) }
  }

  var low = Int.max_value(), high = Int.min_value()
  for i in 0..block_size {
    invariant every j in 0..i { low <= micros(times[j]) <= high }

    (low, high) = (min(low, micros(times[i])), max(high, micros(times[i])))
  }

  first = @steps_passed(low)
  if @starts.get(first + max_compared_steps) is some(start) and start <= high { return false }

  codes.fill(@codes[first])
  for step in first..@starts.size {
    // Each code is right, as far as the steps so far can tell.
    invariant every i in 0..block_size { @is_settled(step, micros(times[i]), codes[i]) }

    (start, code) = (@starts[step], @codes[step + 1])
    if start > high { break }
    for i in 0..block_size {
      invariant every j in 0..block_size {
        @is_settled(if j < i { step + 1 } else { step }, micros(times[j]), codes[j])
      }

      codes[i] = if micros(times[i]) >= start { code } else { codes[i] }
    }
  }

  true
}

// Says that `code` is a time's code, as far as the first `passed` steps can tell.
spec fn Timeline.is_settled(self, passed: Int, micros: Int, code: Code) -> Bool {
  require 0 <= passed <= @starts.size

  code
    == if passed == 0 or @starts[passed - 1] <= micros { @codes[passed] } else { @code_at(micros) }
}

// Counts the steps that have started by a time. A group of cells seldom has more than one change,
// which is up to three steps, so those are tried before a search.
inline fn Timeline.steps_passed(self, micros: Int) -> Size {
  claim result <= @starts.size
  claim has_passed(@starts, result, micros) and @codes[result] == @code_at(micros)

  proof group_has_started(self, micros)
  passed = @buckets.steps_before_group(micros)
  if @starts.slice(passed, passed + 4) is some(next) and micros < next[3] {
    return passed + Int(next[0] <= micros) + Int(next[1] <= micros) + Int(next[2] <= micros)
  }

  passed + @starts[passed..].partition_point(start => start <= micros)
}

// Rounds a time down to a unit of about 72 minutes. A vector holds twice as many of these.
inline fn coarse(micros: Int) -> i32 { i32(micros >> 32) }
