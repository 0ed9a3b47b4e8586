import ./doodles { Doodles, Heading, Rig, Start }
import ./samples { Sketch, blue, figure, stroke, strokes_of }

test "strokes are joined at both ends, and reversed where that's needed" {
  strokes = [
    stroke([(1, 0), (2, 0)]),
    stroke([(3, 0), (2, 0)], color: blue),
    stroke([(1, 0), (0, 0)]),
  ]
  expect join(strokes, 0)
    == [figure([(0, 0), (1, 0), (1, 0), (2, 0)]) + figure([(2, 0), (3, 0)], blue)]
}

test "ends touch up to the gap, and no farther" {
  strokes = [stroke([(-90, 0), (0, 0)]), stroke([(3, 4), (90, 0)])]
  expect join(strokes, 5).size == 1
  expect join(strokes, 4).size == 2
}

test "strokes that only cross aren't joined" {
  expect join([stroke([(-9, 0), (0, 0), (9, 0)]), stroke([(0, -9), (0, 0), (0, 9)])], 1).size == 2
}

test "every stroke is in exactly one chain" (sketches: List<Sketch>) {
  links = chains(strokes_of(sketches), each(0, 1000)).flat_map(chain => chain)
  expect links.map(link => Int(link.stroke)).sorted()
    == List.filled_by(sketches.size, index => index)
}

test "a dot at the end of a line isn't swallowed by it" {
  expect join([stroke([(0, 0), (9, 0)]), stroke([(9, 0)], color: blue)], 0)
    == [figure([(0, 0), (9, 0)]), figure([(9, 0)], blue)]
}

test "no two figures but dots are left with ends that touch" (sketches: List<Sketch>) {
  lines = join(strokes_of(sketches), 0).filter(found => found.any(next => next.at != found[0].at))
  tips = lines.map(found => [found[0].at, found[found.size - 1].at])
  for index, own in tips {
    for others in tips[..index] { expect not own.any(tip => others.has(tip)) }
  }
}

test "ends that only just meet are joined, and those that only just miss aren't" (
  heading: Heading,
  wide: u8,
) {
  gap = each(Int(wide), 30 * Int(wide))
  for (start, figures) in [(Start.just_meeting(heading), 1), (:just_missing(heading), 2)] {
    at = start.from(geometry.home, gap)
    var (west, east) = (stroke([(-30000, 0), (0, 0)]), stroke([(at.x, at.y), (30000, 0)]))
    if each(false, true) { west.line.reverse() }
    if each(false, true) { east.line.reverse() }
    expect join([west, east], gap).size == figures
  }
}

test "no two figures of doodles are left with ends within the gap" (drawing: Doodles, rig: Rig) {
  figures = join(doodles.strokes_of(drawing, rig.gap), rig.gap)
  lines = figures.filter(found => found.any(next => next.at != found[0].at))
  tips = lines.map(found => [found[0].at, found[found.size - 1].at])
  for index, own in tips {
    for other in tips[..index].flat_map(pair => copy pair[..]) {
      expect own.all(tip => tip.distance(other) > F64(rig.gap))
    }
  }
}
