import random

// Also checks that a stretch which covers a block agrees with the look-up.
fn codes_at(timeline: Timeline, times: [Int]) -> List<Code> {
  var all = List<Code>()
  for given in times.chunks(block_size) {
    block = List.filled_by(block_size, i => given[i % given.size])
    codes = timeline.look_up(block, time => time)
    stretch = timeline.stretch_around(block[0])
    if stretch.covers(block, time => time) { expect codes.all(code => code == stretch.code) }
    all.extend(codes[..given.size])
  }

  all
}

// Gives step n the offset n + 1, so that an offset counts the steps that have started.
fn counting(starts: [Int]) -> Timeline {
  steps = List.filled_by(starts.size, n => Step { start: starts[n], code: encode(n + 1, 0) })
  Timeline.new(encode(0, 0), steps)
}

fn expect_counts(starts: [Int], times: [Int]) {
  expected = times.map(time => starts.count(start => start <= time))
  expect codes_at(counting(starts), times).map(code => Int(offset_of(code))) == expected
}

test "a step applies from its first microsecond" {
  expect codes_at(counting([10, 20]), [9, 10, 19, 20]) == [0, 4, 4, 8]
}

test "any times get the step that they're in" (starts: List<Int>, times: List<Int>) {
  expect_counts(starts.sorted(), times + starts)
}

test "narrowing keeps the steps at a block's very edges" {
  edges = [-(1 << 32) - 1, -(1 << 32), -1, 0, 1, (1 << 32) - 1, 1 << 32, 5 << 32]
  expect_counts(edges, [edges[each(0..8)], edges[each(0..8)]])
}

test "times near steps of any density get the right one" (seed: Int) {
  var rng = random.new(seed)
  reach = 1 << rng.between(1, 60)
  starts = List.filled_by(rng.between(1, 60), _ => rng.between(-reach, reach)).sorted()
  near = starts.flat_map(start => [start - 1, start, start + rng.below(reach)])
  expect_counts(starts, rng.sample(near, Size(rng.between(1, near.size))))
}

test "a few steps far from the rest don't confuse the buckets" {
  cluster = List.filled_by(40, n => n << 30)
  starts = [Int.min_value()] + cluster + [Int.max_value()]
  expect_counts(starts, starts + cluster.map(start => start - 1) + [-(1 << 62), 1 << 62])
}

test "a timeline may have more steps than there are buckets" {
  timeline = counting(List.filled_by(90_000, n => n << 36))
  steps = List.filled_by(200, n => n * 7919 % 90_000)
  expect codes_at(timeline, steps.map(n => n << 36)) == steps.map(n => encode(n + 1, 0))
  expect codes_at(timeline, steps.map(n => (n << 36) - 1)) == steps.map(n => encode(n, 0))
}

test "late steps are found in a very long timeline" {
  code_from = List.filled_by(100_000, n => encode(n % 1000, 0))
  steps = List.filled_by(100_000, n => Step { start: n << 36, code: code_from[n] })
  chosen = List.filled_by(100, n => 93_590 + n * n % 6000)
  expect codes_at(Timeline.new(0, steps), chosen.map(n => n << 36)) == chosen.map(n => code_from[n])
}

test "a stretch covers a block between two steps, unless any one of its times strays" {
  stretch = counting([10 << 32, 20 << 32]).stretch_around(15 << 32)
  var block = List.filled_by(block_size, i => if i % 2 == 0 { 11 << 32 } else { (20 << 32) - 1 })
  expect stretch.covers(block, time => time)
  block[each(0..block_size)] = each(Int.min_value(), (10 << 32) - 1, 20 << 32, Int.max_value())
  expect not stretch.covers(block, time => time)
}

// Returns how many of a block's times the buckets know, having checked each of those.
fn known_count(steps: [Step], times: [Int]) -> Int {
  var offsets: [Quarters; block_size] = [0; block_size]
  unknown = Timeline.new(0, steps).known_offsets(times, time => time, edit offsets)
  for i, time in times {
    if (unknown >> i) & 1 == 1 { continue }
    code = steps.last_where(step => step.start <= time)?.code else 0
    expect (micros_in(offsets[i]), 0) == (offset_of(code) * 1_000_000, tag_of(code))
  }

  block_size - unknown.count_ones()
}

test "a bucket only answers with the right offset, and never for a tagged time" (seed: Int) {
  var rng = random.new(seed)
  reach = 1 << rng.between(30, 60)
  starts = List.filled_by(rng.between(1, 40), _ => rng.between(-reach, reach)).sorted()
  steps = starts.map(start => {
    offset = if rng.chance(0.1) { rng.between(-9, 9) } else { rng.between(-104, 104) * 900 }
    Step { start, code: encode(offset, if rng.chance(0.2) { 2 } else { 0 }) }
  })

  _ = known_count(steps, List.filled_by(block_size, _ => {
    distance = 1 << rng.between(0, 60)
    starts[rng.below(starts.size)] + rng.between(-distance, distance)
  }))
}

test "with two changes a year, the buckets know every time that's two hours from a change" {
  hour = 3_600_000_000
  steps = List.filled_by(200, n => Step { start: n * 4368 * hour, code: encode(n % 2 * 3600, 0) })
  gap = each(-2000, -2, 2, 2000) * hour
  from = each(0, 70, 136)
  expect known_count(steps, List.filled_by(block_size, n => steps[from + n].start + gap)) == 64
}
