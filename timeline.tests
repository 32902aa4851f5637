import random

// Also checks that a stretch which covers a block agrees with the look-up.
fn codes_at(timeline: Timeline, times: [Int]) -> List<Code> {
  var all = List<Code>()
  for given in times.chunks(block_size) {
    block = List.filled_by(block_size, i => given[i % given.size])
    var codes: [Code; block_size] = [0; block_size]
    is_tagged = timeline.look_up(block, time => time, edit codes)
    expect is_tagged == codes.any(code => tag_of(code) != 0)

    stretch = timeline.stretch_around(block[0])
    if stretch.covers(block, time => time) { expect codes.all(code => code == stretch.code) }
    all.extend(codes[..given.size])
  }

  all
}

// Gives step n the offset n + 1, so that an offset counts the steps that have started.
fn counting(starts: [Int]) -> Timeline {
  steps = List.filled_by(starts.size, n => Step { start: starts[n], code: encode(n + 1, 0) })
  Timeline.new(encode(0, 0), steps)
}

fn expect_counts(starts: [Int], times: [Int]) {
  expected = times.map(time => starts.count(start => start <= time))
  expect codes_at(counting(starts), times).map(code => Int(offset_of(code))) == expected
}

test "a step applies from its first microsecond" {
  expect codes_at(counting([10, 20]), [9, 10, 19, 20]) == [0, 4, 4, 8]
}

test "any times get the step that they're in" (starts: List<Int>, times: List<Int>) {
  expect_counts(starts.sorted(), times + starts)
}

test "narrowing keeps the steps at a block's very edges" {
  edges = [-(1 << 32) - 1, -(1 << 32), -1, 0, 1, (1 << 32) - 1, 1 << 32, 5 << 32]
  expect_counts(edges, [edges[each(0..8)], edges[each(0..8)]])
}

test "times near steps of any density get the right one" (seed: Int) {
  var rng = random.new(seed)
  reach = 1 << rng.between(1, 60)
  starts = List.filled_by(rng.between(1, 60), _ => rng.between(-reach, reach)).sorted()
  near = starts.flat_map(start => [start - 1, start, start + rng.below(reach)])
  expect_counts(starts, rng.sample(near, Size(rng.between(1, near.size))))
}

test "a few steps far from the rest don't confuse the buckets" {
  cluster = List.filled_by(40, n => n << 30)
  starts = [Int.min_value()] + cluster + [Int.max_value()]
  expect_counts(starts, starts + cluster.map(start => start - 1) + [-(1 << 62), 1 << 62])
}

test "a timeline may have more steps than there are buckets" {
  timeline = counting(List.filled_by(90_000, n => n << 36))
  steps = List.filled_by(200, n => n * 7919 % 90_000)
  expect codes_at(timeline, steps.map(n => n << 36)) == steps.map(n => encode(n + 1, 0))
  expect codes_at(timeline, steps.map(n => (n << 36) - 1)) == steps.map(n => encode(n, 0))
}

test "a bucket may follow more steps than it can count" {
  code_from = List.filled_by(100_000, n => encode(n % 1000, 0))
  steps = List.filled_by(100_000, n => Step { start: n << 36, code: code_from[n] })
  chosen = List.filled_by(100, n => 93_590 + n * n % 6000)
  expect codes_at(Timeline.new(0, steps), chosen.map(n => n << 36)) == chosen.map(n => code_from[n])
}

test "a stretch covers a block between two steps, unless any one of its times strays" {
  stretch = counting([10 << 32, 20 << 32]).stretch_around(15 << 32)
  var block = List.filled_by(block_size, i => if i % 2 == 0 { 11 << 32 } else { (20 << 32) - 1 })
  expect stretch.covers(block, time => time)
  block[each(0..block_size)] = each(Int.min_value(), (10 << 32) - 1, 20 << 32, Int.max_value())
  expect not stretch.covers(block, time => time)
}

test "with two changes a year, the buckets answer for nearly all times themselves" {
  buckets = counting(List.filled_by(200, n => n * 182 * 86_400_000_000)).buckets
  expect buckets.codes.count(code => tag_of(code) == mixed) * 50 < buckets.codes.size
}
