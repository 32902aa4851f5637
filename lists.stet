// Cuts the caller's lists into parts and blocks, and moves blocks in and out of them.

part of localtime

// A list up to this size stays on the caller's core, since moving its results between caches would
// take longer than working them out. Its times are appended, which saves clearing a new list first.
const max_short_size = 131_072

// Returns the size of the parts in which the cores share a longer list.
fn part_size_for(size: Size) -> Size {
  require size > max_short_size
  claim block_size <= result <= size and not (0 < size % result < block_size)

  var part_size = min(size.ceil_div(16), max_part_size)

  // The last part has to hold a block too.
  while part_size < size and 0 < size % part_size < block_size {
    decreases size - part_size

    part_size += 1
  }

  part_size
}

// This many times fill two huge pages. With smaller parts, several cores reach a new page together,
// and the system clears one for each of them.
const max_part_size = 524_288

// Says that none of the first `count` parts has failed.
spec fn have_succeeded(errors: [ConversionError?], count: Int) -> Bool {
  require count <= errors.size

  every part in 0..count { errors[part] is none }
}

// Fails as the first part that failed did.
fn fail_with_first(errors: [ConversionError?]) fails ConversionError {
  claim if succeeds { have_succeeded(errors, errors.size) }
  claim if fails error {
    any part in 0..errors.size { errors[part] == error and have_succeeded(errors, part) }
  }

  for outcome in errors {
    if outcome is some(error) { fail error }
  }
}

// The cores total a long list in a fixed number of shares, since each needs tallies of its own.
const share_count = 8

fn share_start(share: Size, size: Size) -> Size {
  require share <= share_count

  share * size / share_count
}

// Gives a list its size before every item is overwritten. A new list of zeros isn't written to
// here, so the cores that fill it also share the cost of its fresh pages.
fn resize<T: Plain>(edit list: List<T>, size: Size, zero: T) {
  claim list.size == size

  if list.is_empty() {
    list = List.filled(size, zero)
  } else {
    list.truncate(size)
    list.grow_to(size, zero)
  }
}

// Makes `block` the items from `at` on.
inline fn append_at<T: Plain>(edit list: List<T>, at: Size, block: [T; block_size]) {
  proved require at <= list.size
  claim list.size == at + block_size
  claim every i in 0..list.size {
    identical(list[i], if i < at { (old list)[i] } else { block[i - at] })
  }

  list.truncate(at)
  list.extend(block)
}

// Stores a block in a core's part of a long list.
inline fn store_at<T: Plain>(edit part: [T], at: Size, block: [T; block_size]) {
  proved require at + block_size <= part.size
  claim every i in 0..part.size {
    identical(part[i], if at <= i < at + block_size { block[i - at] } else { (old part)[i] })
  }

  prefetch_ahead(part, at)
  part[at..at + block_size].copy_from(block)
}

// Fills a block from a list that's too short for one, by repeating its last item.
fn padded<T: Plain>(items: [T]) -> [T; block_size] {
  require 1 <= items.size <= block_size
  claim every i in 0..block_size { identical(result[i], items[min(i, items.size - 1)]) }

  var block = [items[items.size - 1]; block_size]
  block[..items.size].copy_from(items)
  block
}

// Starts loading a block's worth of the times ahead of `at`, eight to a cache line. It takes a line
// from each of the next eight pages, since a core reads several pages at once faster than one. A
// line past the end is harmless.
inline fn prefetch_ahead<T>(times: [T], at: Size) {
  page = at - at % times_per_page
  line = at % times_per_page / 8
  for eighth in 0..8 {
    times.prefetch(page + (8 - eighth) * times_per_page + eighth * 64 + line)
  }
}

// Starts loading the block at `at`, which may be past the end.
inline fn prefetch_block<T>(items: [T], at: Size) {
  for line in 0..8 { items.prefetch(at + line * 8) }
}

const times_per_page = 512
