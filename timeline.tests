import random

fn codes_at(timeline: Timeline, times: [Int]) -> List<Code> {
  var codes = List<Code>.filled(times.size, 0)
  for block in 0..times.size.ceil_div(block_size) {
    edit part = codes.chunk_up_to(block, block_size)
    timeline.look_up(times.chunk_up_to(block, block_size), time => time, edit part)
  }

  codes
}

// Gives step n the offset n + 1, so that an offset counts the steps that have started.
fn counting(starts: [Int]) -> Timeline {
  steps = List.filled_by(starts.size, n => Step { start: starts[n], code: encode(n + 1, 0) })
  Timeline.new(encode(0, 0), steps)
}

fn expect_counts(starts: [Int], times: [Int]) {
  expected = times.map(time => starts.count(start => start <= time))
  expect codes_at(counting(starts), times).map(code => Int(offset_of(code))) == expected
}

test "a step applies from its first microsecond" {
  expect codes_at(counting([10, 20]), [9, 10, 19, 20]) == [0, 4, 4, 8]
}

test "any times get the step that they're in" (starts: List<Int>, times: List<Int>) {
  expect_counts(starts.sorted(), times + starts)
}

test "narrowing keeps the steps at a block's very edges" {
  edges = [-(1 << 32) - 1, -(1 << 32), -1, 0, 1, (1 << 32) - 1, 1 << 32, 5 << 32]
  expect_counts(edges, [edges[each(0..8)], edges[each(0..8)]])
}

test "times near steps of any density get the right one" (seed: Int) {
  var rng = random.new(seed)
  reach = 1 << rng.between(1, 60)
  starts = List.filled_by(rng.between(1, 60), _ => rng.between(-reach, reach)).sorted()
  near = starts.flat_map(start => [start - 1, start, start + rng.below(reach)])
  expect_counts(starts, rng.sample(near, Size(rng.between(1, near.size))))
}

test "a few steps far from the rest don't confuse the buckets" {
  cluster = List.filled_by(40, n => n << 30)
  starts = [Int.min_value()] + cluster + [Int.max_value()]
  expect_counts(starts, starts + cluster.map(start => start - 1) + [-(1 << 62), 1 << 62])
}

test "a timeline may have more steps than there are buckets" {
  timeline = counting(List.filled_by(90_000, n => n << 36))
  steps = List.filled_by(200, n => n * 7919 % 90_000)
  expect codes_at(timeline, steps.map(n => n << 36)) == steps.map(n => encode(n + 1, 0))
  expect codes_at(timeline, steps.map(n => (n << 36) - 1)) == steps.map(n => encode(n, 0))
}

test "with two changes a year, the buckets answer for nearly all times themselves" {
  buckets = counting(List.filled_by(200, n => n * 182 * 86_400_000_000)).buckets
  expect buckets.codes.count(code => code == mixed) * 50 < buckets.codes.size
}
