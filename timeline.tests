import random

fn codes_at(timeline: Timeline, times: [Int]) -> List<Code> {
  var codes = List<Code>.filled(times.size, 0)
  timeline.look_up(times, time => time, edit codes)
  codes
}

// Gives step n the offset n + 1, so that an offset counts the steps that have started.
fn counting(starts: [Int]) -> Timeline {
  steps = List.filled_by(starts.size, n => Step { start: starts[n], code: encode(n + 1, 0) })
  Timeline.new(encode(0, 0), steps)
}

fn expect_counts(starts: [Int], times: [Int]) {
  expected = times.map(time => starts.count(start => start <= time))
  expect codes_at(counting(starts), times).map(code => Int(offset_of(code))) == expected
}

test "a step applies from its first microsecond" {
  expect codes_at(counting([10, 20]), [9, 10, 19, 20]) == [0, 4, 4, 8]
}

test "any times get the step that they're in" (starts: List<Int>, times: List<Int>) {
  expect_counts(starts.sorted(), times + starts)
}

test "narrowing keeps the steps at a block's very edges" {
  edges = [-(1 << 32) - 1, -(1 << 32), -1, 0, 1, (1 << 32) - 1, 1 << 32, 5 << 32]
  expect_counts(edges, [edges[each(0..8)], edges[each(0..8)]])
}

test "times near steps of any density get the right one" (seed: Int) {
  var rng = random.new(seed)
  reach = 1 << rng.between(1, 60)
  starts = List.filled_by(rng.between(1, 60), _ => rng.between(-reach, reach)).sorted()
  near = starts.flat_map(start => [start - 1, start, start + rng.below(reach)])
  expect_counts(starts, rng.sample(near, Size(rng.between(1, near.size))))
}
