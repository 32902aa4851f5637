// Narrows a timeline for each time by itself, for blocks whose times are far apart.
//
// Time is cut into equal buckets, and each of those into places. A bucket holds the offsets before
// and after its steps, and the places that the steps are in. So two comparisons give the offset of
// any time that isn't close to a step, from a table that's small enough for the fastest cache.

part of timeline

// A coarse time's place is `time >> shift`. Places `first` and `last` also stand for all earlier
// and all later time. For the times that a bucket doesn't know, the places are also cut into
// groups, a few for each step, and `passed` has the number of steps before each group.
type Buckets {
  shift: Shift,
  first: i32,
  last: i32,
  all: List<Bucket>,
  group_shift: Shift,
  passed: List<Size>,
}
  where first <= last,
    Int(last) - Int(first) < all.size * places_per_bucket,
    all.size <= max_buckets

// The place that `place_of` finds for a time. A later time never has an earlier place.
spec fn Buckets.place(self, micros: Int) -> Int {
  opaque

  claim 0 <= result <= Int(@last) - Int(@first)

  min(max((micros >> 32) >> @shift, @first), @last) - @first
}

// Says that these buckets were made for a timeline with these starts and codes.
spec fn Buckets.fit(self, starts: [Int], codes: [Code]) -> Bool {
  opaque

  places = starts.map(start => @place(start))
  (Int(@last) - Int(@first)) >> @group_shift < @passed.size
    and are_groups(@passed, @group_shift, places)
    and are_buckets(@all, places, codes)
}

// Each group counts only steps that are in earlier groups.
spec fn are_groups(passed: [Size], group_shift: Shift, places: [Int]) -> Bool {
  every group, count in passed {
    count <= places.size and (count == 0 or places[count - 1] >> group_shift < group)
  }
}

// Says that a time in this place may come after exactly `passed` of the steps.
spec fn may_pass(places: [Int], passed: Int, place: Int) -> Bool {
  0 <= passed <= places.size
    and (passed == 0 or places[passed - 1] <= place)
    and (passed == places.size or place <= places[passed])
}

// A bucket only knows a place if all the times in it have one code, and then it gives that code.
spec fn are_buckets(all: [Bucket], places: [Int], codes: [Code]) -> Bool {
  every index, bucket in all { bucket.is_right(index, places, codes) }
}

spec fn Bucket.is_right(self, index: Int, places: [Int], codes: [Code]) -> Bool {
  opaque

  every place in 0..places_per_bucket {
    every passed, code in codes {
      if may_pass(places, passed, index * places_per_bucket + place) { @agrees(place, code) }
    }
  }
}

spec fn Bucket.agrees(self, place: Int, code: Code) -> Bool {
  require 0 <= place < places_per_bucket

  @unknown_from() <= place < @known_from() or code == code_of(@offset_at(i32(place)))
}

// The code of an offset that has no tag.
pub spec fn code_of(offset: Quarters) -> Int { Int(offset) * seconds_per_quarter * 4 }

type Shift = Int where 0 <= it <= 31

const place_bits = 7
const places_per_bucket = 1 << place_bits

// These keep the places short and the table small. They don't limit the timeline.
const buckets_per_step = 32
const groups_per_step = 2
const max_buckets = 1 << 16

pub inline fn micros_in(offset: Quarters) -> Int { Int(offset) * (seconds_per_quarter * 1_000_000) }

// Four bytes, which one lane can load. From the lowest, they're the first place whose code the
// bucket doesn't know, the next one that it does, and the offsets before and after those places.
type Bucket = distinct i32
  where -max_quarters <= (i32(it) <<% 8) >> 24 <= max_quarters
    and -max_quarters <= i32(it) >> 24 <= max_quarters

// A bucket's offsets are in quarters of an hour, as every region's have been since 1972.
pub type Quarters = i32 where -max_quarters <= it <= max_quarters
const max_quarters = max_offset_seconds / seconds_per_quarter
const seconds_per_quarter = 15 * 60

inline fn Bucket.unknown_from(self) -> i32 { i32(self) & 255 }
inline fn Bucket.known_from(self) -> i32 { (i32(self) >> 8) & 255 }

inline fn Bucket.offset_at(self, place: i32) -> Quarters {
  (if place >= @known_from() { i32(self) } else { i32(self) <<% 8 }) >> 24
}

// The bucket's steps are in the places from `from` until just before `until`. If the code on either
// side of them has a tag or an odd offset, that side is unknown too.
fn Bucket.new(before: Code, from: u8, until: u8, after: Code) -> Bucket {
  proved require from <= until <= places_per_bucket
  claim every place in 0..places_per_bucket {
    (place >= until or result.agrees(place, before))
      and (place < from or result.agrees(place, after))
      and (not (from <= place < until) or result.unknown_from() <= place < result.known_from())
  }

  (early, late) = (quarters_of(before), quarters_of(after))
  unknown_from = if early is none { 0 } else { i32(from) }
  known_from = if late is none { places_per_bucket } else { i32(until) }
  Bucket.pack(unknown_from, known_from, early else 0, late else 0)
}

fn Bucket.pack(
  unknown_from: Boundary,
  known_from: Boundary,
  early: Quarters,
  late: Quarters,
) -> Bucket {
  claim result.unknown_from() == unknown_from and result.known_from() == known_from
  claim (i32(result) <<% 8) >> 24 == early and i32(result) >> 24 == late

  Bucket(unknown_from | (known_from << 8) | ((early & 255) << 16) | (late << 24))
}

// A place in a bucket, or the end of its last place.
type Boundary = i32 where 0 <= it <= places_per_bucket

fn quarters_of(code: Code) -> Quarters? {
  claim if result is some(offset) { code == code_of(offset) }

  quarter = encode(seconds_per_quarter, 0)
  if code % quarter == 0 { code / quarter } else { none }
}

fn Buckets.new(starts: [Int], codes: [Code]) -> Buckets {
  require codes.size == starts.size + 1
  proved require is_ascending(starts)
  claim result.fit(starts, codes)

  (low, high) = (coarse(starts.first() else 0), coarse(starts.last() else 0))
  most_places = min((starts.size + 1) * buckets_per_step, max_buckets) * places_per_bucket
  var shift: Shift = 0
  while shift < 31 and Int(high >> shift) - Int(low >> shift) + 3 > most_places { shift += 1 }

  // The places run from the one before the first step's to the one after the last step's.
  (first, last) = ((low >> shift).saturating_sub(1), (high >> shift).saturating_add(1))
  places = starts.map(start => Int(coarse(start) >> shift) - Int(first))
  last_place = Int(last) - Int(first)

  var group_shift: Shift = 0
  while group_shift < 31 and last_place >> group_shift > starts.size * groups_per_step {
    group_shift += 1
  }

  passed = count_groups(places, last_place, group_shift)
  all = fill_buckets(places, codes, last_place / places_per_bucket + 1)
  buckets = Buckets { shift, first, last, all, group_shift, passed }
  prove every i, start in starts { buckets.place(start) == places[i] }
  buckets
}

// Returns the number of steps before each group of places.
fn count_groups(places: [Int], last_place: Int, group_shift: Shift) -> List<Size> {
  proved require 0 <= last_place < max_buckets * places_per_bucket
  proved require every place in places { 0 <= place <= last_place }
  claim last_place >> group_shift < result.size and are_groups(result, group_shift, places)

  var passed = List<Size>()
  for index, place in places { passed.grow_to((place >> group_shift) + 1, index) }
  passed.grow_to((last_place >> group_shift) + 1, places.size)
  passed
}

// `places` has the place of each step.
fn fill_buckets(places: [Int], codes: [Code], count: Int) -> List<Bucket> {
  require codes.size == places.size + 1
  proved require is_ascending(places) and 0 <= count
  proved require every place in places { 0 <= place < count * places_per_bucket }
  claim result.size == count and are_buckets(result, places, codes)

  var all = List<Bucket>(), next: Size = 0
  all.reserve_exact(count)
  while next < places.size {
    // The buckets so far are right, and hold just the steps before `next`.
    invariant next <= places.size and all.size <= count and are_buckets(all, places, codes)
    invariant next == 0 or places[next - 1] < all.size * places_per_bucket
    invariant next == places.size or all.size * places_per_bucket <= places[next]

    (bucket, from) = (places[next] / places_per_bucket, places[next] % places_per_bucket)
    before = codes[next]
    add_empty_buckets(edit all, bucket, places, codes, next)

    spec passed = next
    var until = from
    while next < places.size and places[next] / places_per_bucket == bucket {
      invariant next == passed or places[next - 1] == bucket * places_per_bucket + until - 1

      until = places[next] % places_per_bucket + 1
      next += 1
    }

    all.push(Bucket.new(before, u8(from), u8(until), codes[next]))
  }

  add_empty_buckets(edit all, count, places, codes, next)
  all
}

// Adds buckets that have no steps, until there are `count`. `passed` steps come before them.
fn add_empty_buckets(
  edit all: List<Bucket>,
  count: Int,
  places: [Int],
  codes: [Code],
  passed: Size,
) {
  proved require is_ascending(places) and codes.size == places.size + 1 and passed <= places.size
  proved require all.size <= count and are_buckets(all, places, codes)
  proved require passed == 0 or places[passed - 1] < all.size * places_per_bucket
  proved require passed == places.size or count * places_per_bucket <= places[passed]
  claim all.size == count and are_buckets(all, places, codes)

  all.grow_to(count, Bucket.new(codes[passed], 0, 0, codes[passed]))
}

// Counts from the first place. The clamp is how the end places stand for all the time beyond them.
inline fn Buckets.place_of(self, time: i32) -> i32 {
  claim 0 <= result < @all.size * places_per_bucket
  claim every micros: Int {
    if micros >> 32 == time { result == @place(micros) }
  }

  (time >> @shift).clamp(@first, @last) - @first
}

// Returns a number of steps that have certainly started by a time.
inline fn Buckets.steps_before_group(self, micros: Int) -> Size {
  proved require @place(micros) >> @group_shift < @passed.size
  claim result == @passed[@place(micros) >> @group_shift]

  @passed[Int(@place_of(coarse(micros))) >> @group_shift]
}

// Finds each time's offset, if its bucket knows it. None of those times has a tag. It returns a
// mask of the other times, whose offsets mean nothing.
pub inline fn Timeline.known_offsets<T>(
  self,
  times: [T],
  micros: fn(T) -> Int,
  edit offsets: [Quarters; block_size],
) -> u64 {
  require times.size == block_size
  claim every i in 0..block_size {
    has_bit(result, i) or @code_at(micros(times[i])) == code_of(offsets[i])
  }

  var unknown = u64(0)
  for row in 0..4 {
    var places = [i32(0); 16], found = [Bucket(0); 16]
    for k in 0..16 {
      places[k] = @buckets.place_of(coarse(micros(times[row * 16 + k])))
    }

    for k in 0..16 { found[k] = @buckets.all[Int(places[k] >> place_bits)] }
    for k in 0..16 { places[k] &= places_per_bucket - 1 }
    for k in 0..16 { offsets[row * 16 + k] = found[k].offset_at(places[k]) }

    is_past = masks.bitmask_x16(k => places[k] >= found[k].unknown_from())
    is_short = masks.bitmask_x16(k => places[k] < found[k].known_from())
    prove every k in 0..16 {
      found[k].agrees(places[k], @code_at(micros(times[row * 16 + k])))
    } by {
      bucket_agrees(self, micros(times[row * 16 + k]))
    }

    unknown |= u64(is_past & is_short) << (row * 16)
  }

  unknown
}
