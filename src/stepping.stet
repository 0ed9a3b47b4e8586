// Divides a straight move into even steps that the mirrors can follow.
import ./geometry { Position, is_within }

// The farthest that two consecutive points may be apart. A diagonal step needs at least 2, and no
// two positions are 100,000 apart.
pub type StepLimit = Int where 2 <= it <= 100_000

// Whether `at` is on the line between two positions, but for rounding to whole coordinates.
pub spec fn is_on_line(at: Position, from: Position, to: Position) -> Bool {
  opaque
  across = to.x - from.x
  up = to.y - from.y
  min(from.x, to.x) <= at.x <= max(from.x, to.x)
    and min(from.y, to.y) <= at.y <= max(from.y, to.y)
    and (across * (at.y - from.y) - up * (at.x - from.x)).abs() <= across.abs() + up.abs()
}

// Returns the positions that the move passes through, including both of its ends.
pub fn steps(from: Position, to: Position, limit: StepLimit) -> List<Position> {
  claim result.size >= 2 and result[0] == from and result[result.size - 1] == to
  claim result.size == step_count(from, to, limit) + 1
  claim every i in 1..result.size { is_within(result[i - 1], result[i], limit) }
  claim every at in result { is_on_line(at, from, to) }

  count = step_count(from, to, limit)
  var positions = List<Position>()
  for done in 0..count + 1 {
    invariant if done > count { positions[count] == to }

    next = part_way(from, to, done, count)
    prove if done > 0 { is_within(positions[done - 1], next, limit) } by {
      step_is_short(positions[done - 1], next, from, to, done, count, limit)
    }

    positions.push(next)
  }

  positions
}

pub fn step_count(from: Position, to: Position, limit: StepLimit) -> Int {
  claim never panics
  claim terminates
  claim if from == to { result == 1 }
  claim result >= 1 and longest_step_squared(from, to, result) <= limit * limit

  var count = max(from.distance_squared(to).isqrt().ceil_div(limit), 1)
  while longest_step_squared(from, to, count) > limit * limit {
    decreases 65535 - count

    count = min(next_shorter(to.x - from.x, count), next_shorter(to.y - from.y, count))
  }

  count
}

// The least count above this one at which the longest step along an axis gets shorter. Under a
// small limit, that can be thousands more.
fn next_shorter(span: Int, count: Int) -> Int {
  proved require span.abs() <= 65535, 1 <= count < 65535
  claim count < result <= 65535

  longest = span.abs().ceil_div(count)
  if longest <= 1 { 65535 } else { span.abs().ceil_div(longest - 1) }
}

// Allows for a step that's rounded up along both axes at once.
fn longest_step_squared(from: Position, to: Position, count: Int) -> Int {
  require count >= 1

  across = (to.x - from.x).abs().ceil_div(count)
  up = (to.y - from.y).abs().ceil_div(count)
  across * across + up * up
}

spec fn share(span: Int, done: Int, count: Int) -> Int {
  if count >= 1 { (span * done).floor_div(count) } else { 0 }
}

spec fn is_part_way(at: Position, from: Position, to: Position, done: Int, count: Int) -> Bool {
  opaque
  at.x - from.x == share(to.x - from.x, done, count)
    and at.y - from.y == share(to.y - from.y, done, count)
}

fn part_way(from: Position, to: Position, done: Int, count: Int) -> Position {
  require count >= 1, 0 <= done <= count
  claim is_part_way(result, from, to, done, count) and is_on_line(result, from, to)
  claim if done == 0 { result == from }
  claim if done == count { result == to }

  proof shares_keep_the_slope(to.x - from.x, to.y - from.y, done, count)
  Position {
    x: from.x + ((to.x - from.x) * done).floor_div(count),
    y: from.y + ((to.y - from.y) * done).floor_div(count),
  }
}

proof fn shares_keep_the_slope(across: Int, up: Int, done: Int, count: Int) {
  require count >= 1

  spec error = across * share(up, done, count) - up * share(across, done, count)
  claim error.abs() <= across.abs() + up.abs()

  spec across_rest = across * done - share(across, done, count) * count
  spec up_rest = up * done - share(up, done, count) * count

  // The exact shares cancel, which leaves only what was rounded off.
  prove error * count == up * across_rest - across * up_rest
  prove (up * across_rest).abs() <= up.abs() * count
  prove (across * up_rest).abs() <= across.abs() * count
  prove error.abs() * count <= (across.abs() + up.abs()) * count
}

proof fn step_is_short(
  a: Position,
  b: Position,
  from: Position,
  to: Position,
  done: Int,
  count: Int,
  limit: Int,
) {
  require 1 <= count <= Int.max_value()
  require longest_step_squared(from, to, count) <= limit * limit
  require is_part_way(a, from, to, done - 1, count), is_part_way(b, from, to, done, count)
  claim is_within(a, b, limit)

  axis_step_is_short(b.x - a.x, to.x - from.x, done, count)
  axis_step_is_short(b.y - a.y, to.y - from.y, done, count)
}

proof fn axis_step_is_short(step: Int, span: Int, done: Int, count: Int) {
  require count >= 1, step == share(span, done, count) - share(span, done - 1, count)

  spec longest = span.abs().ceil_div(count)
  claim step * step <= longest * longest
}

expect steps(geometry.home, Position { x: 250, y: 0 }, 100).map(at => at.x) == [0, 83, 166, 250]
expect steps(geometry.home, Position { x: 300, y: -400 }, 100).size == 6

test "a move takes hardly more steps than its length needs" (from: Position, to: Position) {
  expect F64(steps(from, to, 500).size - 1) <= from.distance(to) / 498.0 + 1.0
}

test "a move takes the fewest steps that are short enough" (from: Position, to: Position) {
  limit = each(2, 3, 10, 97, 1500)
  var fewest = 1
  while longest_step_squared(from, to, fewest) > limit * limit { fewest += 1 }
  expect step_count(from, to, limit) == fewest
}
