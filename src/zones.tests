import ./samples { Few, positions }
import ./venues { Offset, Patch, box }

fn flaw_of(pairs: [(Int, Int)]) -> Flaw? {
  _ = Zone.polygon("zone", positions(pairs)) catch flaw { return flaw }
  none
}

test "a convex polygon may go either way, repeat a corner, and have some on a straight side" {
  var pairs: List<(Int, Int)> = [(0, 0), (5, 0), (9, 0), (9, 0), (9, 9), (0, 9), (0, 0)]
  if each(false, true) { pairs.reverse() }
  expect flaw_of(pairs) is none
}

test "a point or a line has no area" {
  expect flaw_of([(1, 1), (1, 1), (1, 1)]) == :no_area
  expect flaw_of([(0, 0), (0, 0), (9, 9)]) == :no_area
  expect flaw_of([(0, 0), (9, 9), (4, 4)]) == :no_area
  expect Zone.rectangle("zone", geometry.home, Position { x: 0, y: 9 }) fails :no_area
}

test "an L, a bow tie, a star, a spike and two laps aren't convex" {
  expect flaw_of([(0, 0), (9, 0), (9, 3), (3, 3), (3, 9), (0, 9)]) == :not_convex
  expect flaw_of([(0, 0), (9, 9), (9, 0), (0, 9)]) == :not_convex
  expect flaw_of([(0, 10), (6, -8), (-10, 3), (10, 3), (-6, -8)]) == :not_convex
  expect flaw_of([(0, 0), (9, 0), (5, 0), (9, 0), (9, 9)]) == :not_convex
  expect flaw_of([(0, 0), (9, 0), (0, 9), (0, 0), (9, 0), (0, 9)]) == :not_convex
}

type Cells = List<(Few, Few)> where 3 <= it.size <= 6

test "a polygon is accepted just if no side has corners on both hands" (cells: Cells) {
  pairs = cells.map(((x, y)) => (Int(x), Int(y)))
  corners = positions(pairs)
  if Set.of(pairs).size < pairs.size { return }

  hands = List
    .filled_by(corners.size, i => {
      corners.map(at => venues.hand(corners[i], corners[(i + 1) % corners.size], at))
    })
    .flat_map(row => row)
  expect (flaw_of(pairs) is none) == (hands.has(1) != hands.has(-1))
}

test "a line needs room for rounding beside a zone" {
  crowd = box((-32768, -32768), (32767, 0))
  y = each(-1, 0, 1, 2)
  expect allow([crowd], Position { x: -32768, y }, Position { x: 32767, y: 32767 }) == (y == 2)
}

test "a line misses a zone just if it keeps its distance" (
  patch: Patch,
  ends: [(Offset, Offset); 2],
) {
  scale = each(1, 7, 1092)
  zone = patch.zone("zone", scale) else return
  line = positions(ends.map(((x, y)) => (scale * x, scale * y)))
  distance = venues.distance(zone, line[0], line[1])
  for margin in 0..=2 {
    if zone.is_missed_by(line[0], line[1], margin) {
      expect distance > F64(margin)
    } else {
      expect distance <= 1.42 * F64(margin)
    }
  }
}

test "a flipped zone stops the flipped lines that it stopped, as far along" (
  patch: Patch,
  ends: [(Offset, Offset); 2],
  flip: Flip,
) {
  scale = each(1, 7, 1092)
  zone = patch.zone("zone", scale) else return
  mirrored = zone.flipped(flip)
  expect mirrored.flipped(flip) == zone

  line = positions(ends.map(((x, y)) => (scale * x, scale * y)))
  (from, to) = (flip.of(line[0]), flip.of(line[1]))
  for margin in 0..=2 {
    expect mirrored.is_missed_by(from, to, margin) == zone.is_missed_by(line[0], line[1], margin)
    expect mirrored.steps_before(from, to, 999, margin)
      == zone.steps_before(line[0], line[1], 999, margin)
  }
}

test "a zone that reaches -32768 keeps its exact shape when it's flipped" {
  sliver = Zone.polygon("sliver", positions([(-32768, -32768), (-32767, -32768), (-32768, 0)]))
  expect sliver.flipped(Flip { x: true, y: true }).corners.map(at => (at.x, at.y))
    == [(32768, 32768), (32767, 32768), (32768, 0)]
}
