// Narrows a timeline for each time by itself, for blocks whose times are far apart.
//
// Time is cut into equal buckets, and each of those into cells. A bucket holds the offsets before
// and after its steps, and the cells that the steps are in. So two comparisons give the offset of
// any time that isn't close to a step, from a table that's small enough for the fastest cache.

part of timeline

// A coarse time's cell is `time >> shift`. Cells `first` and `last` also stand for all earlier
// and all later time. For the times that a bucket doesn't know, the cells are also cut into
// groups, a few for each step, and `passed` has the number of steps before each group.
type Buckets {
  shift: Shift,
  first: i32,
  last: i32,
  all: List<Bucket>,
  group_shift: Shift,
  passed: List<Size>,
} where first <= last, Int(last) - Int(first) < all.size * cells_per_bucket, all.size <= max_buckets

// The cell that `cell_of` finds for a time. A later time never has an earlier cell.
spec fn Buckets.cell(self, micros: Int) -> Int {
  opaque

  claim 0 <= result <= Int(@last) - Int(@first)

  min(max((micros >> 32) >> @shift, @first), @last) - @first
}

// Says that these buckets were made for a timeline with these starts and codes.
spec fn Buckets.fit(self, starts: [Int], codes: [Code]) -> Bool {
  opaque

  cells = starts.map(start => @cell(start))
  (Int(@last) - Int(@first)) >> @group_shift < @passed.size
    and are_groups(@passed, @group_shift, cells)
    and are_buckets(@all, cells, codes)
}

// Each group counts only steps that are in earlier groups.
spec fn are_groups(passed: [Size], group_shift: Shift, cells: [Int]) -> Bool {
  every group, count in passed {
    count <= cells.size and (count == 0 or cells[count - 1] >> group_shift < group)
  }
}

// Says that a time in this cell may come after exactly `passed` of the steps.
spec fn may_pass(cells: [Int], passed: Int, cell: Int) -> Bool {
  0 <= passed <= cells.size
    and (passed == 0 or cells[passed - 1] <= cell)
    and (passed == cells.size or cell <= cells[passed])
}

// A bucket only knows a cell if all the times in it have one code, and then it gives that code.
spec fn are_buckets(all: [Bucket], cells: [Int], codes: [Code]) -> Bool {
  every index, bucket in all { bucket.is_right(index, cells, codes) }
}

spec fn Bucket.is_right(self, index: Int, cells: [Int], codes: [Code]) -> Bool {
  opaque

  every cell in 0..cells_per_bucket {
    every passed, code in codes {
      if may_pass(cells, passed, index * cells_per_bucket + cell) { @agrees(cell, code) }
    }
  }
}

spec fn Bucket.agrees(self, cell: Int, code: Code) -> Bool {
  require 0 <= cell < cells_per_bucket

  @unknown_from() <= cell < @known_from() or code == code_of(@offset_at(i32(cell)))
}

// The code of an offset that has no tag.
pub spec fn code_of(offset: Quarters) -> Int { Int(offset) * seconds_per_quarter * 4 }

type Shift = Int where 0 <= it <= 31

const cell_bits = 7
const cells_per_bucket = 1 << cell_bits

// These keep the cells short and the table small. They don't limit the timeline.
const buckets_per_step = 32
const groups_per_step = 2
const max_buckets = 1 << 16

pub inline fn micros_in(offset: Quarters) -> Int { Int(offset) * (seconds_per_quarter * 1_000_000) }

// Four bytes, which one lane can load. From the lowest, they're the first cell whose code the
// bucket doesn't know, the next one that it does, and the offsets before and after those cells.
type Bucket = distinct i32
  where -max_quarters <= (i32(it) <<% 8) >> 24 <= max_quarters
    and -max_quarters <= i32(it) >> 24 <= max_quarters

// A bucket's offsets are in quarters of an hour, as every region's have been since 1972.
pub type Quarters = i32 where -max_quarters <= it <= max_quarters
const max_quarters = max_offset_seconds / seconds_per_quarter
const seconds_per_quarter = 15 * 60

inline fn Bucket.unknown_from(self) -> i32 { i32(self) & 255 }
inline fn Bucket.known_from(self) -> i32 { (i32(self) >> 8) & 255 }

inline fn Bucket.offset_at(self, cell: i32) -> Quarters {
  (if cell >= @known_from() { i32(self) } else { i32(self) <<% 8 }) >> 24
}

// The bucket's steps are in the cells from `from` until just before `until`. If the code on either
// side of them has a tag or an odd offset, that side is unknown too.
fn Bucket.new(before: Code, from: u8, until: u8, after: Code) -> Bucket {
  proved require from <= until <= cells_per_bucket
  claim every cell in 0..cells_per_bucket {
    (cell >= until or result.agrees(cell, before))
      and (cell < from or result.agrees(cell, after))
      and (not (from <= cell < until) or result.unknown_from() <= cell < result.known_from())
  }

  (early, late) = (quarters_of(before), quarters_of(after))
  unknown_from = if early is none { 0 } else { i32(from) }
  known_from = if late is none { cells_per_bucket } else { i32(until) }
  Bucket.pack(unknown_from, known_from, early else 0, late else 0)
}

fn Bucket.pack(
  unknown_from: Boundary,
  known_from: Boundary,
  early: Quarters,
  late: Quarters,
) -> Bucket {
  claim result.unknown_from() == unknown_from and result.known_from() == known_from
  claim (i32(result) <<% 8) >> 24 == early and i32(result) >> 24 == late

  Bucket(unknown_from | (known_from << 8) | ((early & 255) << 16) | (late << 24))
}

// A cell in a bucket, or the end of its last cell.
type Boundary = i32 where 0 <= it <= cells_per_bucket

fn quarters_of(code: Code) -> Quarters? {
  claim if result is some(offset) { code == code_of(offset) }

  quarter = encode(seconds_per_quarter, 0)
  if code % quarter == 0 { code / quarter } else { none }
}

fn Buckets.new(starts: [Int], codes: [Code]) -> Buckets {
  require codes.size == starts.size + 1
  proved require is_ascending(starts)
  claim result.fit(starts, codes)

  (low, high) = (coarse(starts.first() else 0), coarse(starts.last() else 0))
  most_cells = min((starts.size + 1) * buckets_per_step, max_buckets) * cells_per_bucket
  var shift: Shift = 0
  while shift < 31 and Int(high >> shift) - Int(low >> shift) + 3 > most_cells { shift += 1 }

  // The cells run from the one before the first step's to the one after the last step's.
  (first, last) = ((low >> shift).saturating_sub(1), (high >> shift).saturating_add(1))
  cells = starts.map(start => Int(coarse(start) >> shift) - Int(first))
  last_cell = Int(last) - Int(first)

  var group_shift: Shift = 0
  while group_shift < 31 and last_cell >> group_shift > starts.size * groups_per_step {
    group_shift += 1
  }

  passed = count_groups(cells, last_cell, group_shift)
  all = fill_buckets(cells, codes, last_cell / cells_per_bucket + 1)
  buckets = Buckets { shift, first, last, all, group_shift, passed }
  prove every i, start in starts { buckets.cell(start) == cells[i] }
  buckets
}

// Returns the number of steps before each group of cells.
fn count_groups(cells: [Int], last_cell: Int, group_shift: Shift) -> List<Size> {
  proved require 0 <= last_cell < max_buckets * cells_per_bucket
  proved require every cell in cells { 0 <= cell <= last_cell }
  claim last_cell >> group_shift < result.size and are_groups(result, group_shift, cells)

  var passed = List<Size>()
  for index, cell in cells { passed.grow_to((cell >> group_shift) + 1, index) }
  passed.grow_to((last_cell >> group_shift) + 1, cells.size)
  passed
}

// `cells` has the cell of each step.
fn fill_buckets(cells: [Int], codes: [Code], count: Int) -> List<Bucket> {
  require codes.size == cells.size + 1
  proved require is_ascending(cells) and 0 <= count
  proved require every cell in cells { 0 <= cell < count * cells_per_bucket }
  claim result.size == count and are_buckets(result, cells, codes)

  var all = List<Bucket>(), next: Size = 0
  all.reserve_exact(count)
  while next < cells.size {
    // The buckets so far are right.
    invariant next <= cells.size and all.size <= count and are_buckets(all, cells, codes)

    // They hold the steps before `next`.
    invariant next == 0 or cells[next - 1] < all.size * cells_per_bucket

    // They hold none of the others.
    invariant next == cells.size or all.size * cells_per_bucket <= cells[next]

    (bucket, from) = (cells[next] / cells_per_bucket, cells[next] % cells_per_bucket)
    before = codes[next]
    add_empty_buckets(edit all, bucket, cells, codes, next)

    spec passed = next
    var until = from
    while next < cells.size and cells[next] / cells_per_bucket == bucket {
      invariant next == passed or cells[next - 1] == bucket * cells_per_bucket + until - 1

      until = cells[next] % cells_per_bucket + 1
      next += 1
    }

    all.push(Bucket.new(before, u8(from), u8(until), codes[next]))
  }

  add_empty_buckets(edit all, count, cells, codes, next)
  all
}

// Adds buckets that have no steps, until there are `count`. `passed` steps come before them.
fn add_empty_buckets(
  edit all: List<Bucket>,
  count: Int,
  cells: [Int],
  codes: [Code],
  passed: Size,
) {
  proved require is_ascending(cells) and codes.size == cells.size + 1 and passed <= cells.size
  proved require all.size <= count and are_buckets(all, cells, codes)
  proved require passed == 0 or cells[passed - 1] < all.size * cells_per_bucket
  proved require passed == cells.size or count * cells_per_bucket <= cells[passed]
  claim all.size == count and are_buckets(all, cells, codes)

  all.grow_to(count, Bucket.new(codes[passed], 0, 0, codes[passed]))
}

// Counts from the first cell. The clamp is how the end cells stand for all the time beyond them.
inline fn Buckets.cell_of(self, time: i32) -> i32 {
  claim 0 <= result < @all.size * cells_per_bucket
  claim every micros: Int {
    if micros >> 32 == time { result == @cell(micros) }
  }

  (time >> @shift).clamp(@first, @last) - @first
}

// Returns a number of steps that have certainly started by a time.
inline fn Buckets.steps_before_group(self, micros: Int) -> Size {
  proved require @cell(micros) >> @group_shift < @passed.size
  claim result == @passed[@cell(micros) >> @group_shift]

  @passed[Int(@cell_of(coarse(micros))) >> @group_shift]
}

// Finds each time's offset, if its bucket knows it. None of those times has a tag. It returns a
// mask of the other times, whose offsets mean nothing.
pub inline fn Timeline.known_offsets<T>(
  self,
  times: [T],
  micros: fn(T) -> Int,
  edit offsets: [Quarters; block_size],
) -> u64 {
  require times.size == block_size
  claim every i in 0..block_size {
    has_bit(result, i) or @code_at(micros(times[i])) == code_of(offsets[i])
  }

  var unknown = u64(0)
  for row in 0..4 {
    var cells = [i32(0); 16], found = [Bucket(0); 16]
    for k in 0..16 {
      cells[k] = @buckets.cell_of(coarse(micros(times[row * 16 + k])))
    }

    for k in 0..16 { found[k] = @buckets.all[Int(cells[k] >> cell_bits)] }
    for k in 0..16 { cells[k] &= cells_per_bucket - 1 }
    for k in 0..16 { offsets[row * 16 + k] = found[k].offset_at(cells[k]) }

    is_past = masks.bitmask_x16(k => cells[k] >= found[k].unknown_from())
    is_short = masks.bitmask_x16(k => cells[k] < found[k].known_from())
    prove every k in 0..16 {
      found[k].agrees(cells[k], @code_at(micros(times[row * 16 + k])))
    } by {
      bucket_agrees(self, micros(times[row * 16 + k]))
    }

    unknown |= u64(is_past & is_short) << (row * 16)
  }

  unknown
}
