import ./doodles { Doodles, Heading, Rig, Start }
import ./samples { Sketch, blue, figure, stroke, strokes_of }
import ./venues { Offset, Patches, box }

test "strokes are joined at both ends, and reversed where that's needed" {
  strokes = [
    stroke([(1, 0), (2, 0)]),
    stroke([(3, 0), (2, 0)], color: blue),
    stroke([(1, 0), (0, 0)]),
  ]
  expect join(strokes, 0, [])
    == [figure([(0, 0), (1, 0), (1, 0), (2, 0)]) + figure([(2, 0), (3, 0)], blue)]
}

test "ends touch up to the gap, and no farther" {
  strokes = [stroke([(-90, 0), (0, 0)]), stroke([(3, 4), (90, 0)])]
  expect join(strokes, 5, []).size == 1
  expect join(strokes, 4, []).size == 2
}

test "strokes that only cross aren't joined" {
  expect join([stroke([(-9, 0), (0, 0), (9, 0)]), stroke([(0, -9), (0, 0), (0, 9)])], 1, []).size
    == 2
}

test "every stroke is in exactly one chain" (sketches: List<Sketch>) {
  links = chains(strokes_of(sketches), each(0, 1000), []).flat_map(chain => chain)
  expect links.map(link => Int(link.stroke)).sorted()
    == List.filled_by(sketches.size, index => index)
}

test "a dot at the end of a line isn't swallowed by it" {
  expect join([stroke([(0, 0), (9, 0)]), stroke([(9, 0)], color: blue)], 0, [])
    == [figure([(0, 0), (9, 0)]), figure([(9, 0)], blue)]
}

test "no two figures but dots are left with ends that touch" (sketches: List<Sketch>) {
  lines =
    join(strokes_of(sketches), 0, []).filter(found => found.any(next => next.at != found[0].at))
  tips = lines.map(found => [found[0].at, found[found.size - 1].at])
  for index, own in tips {
    for others in tips[..index] { expect not own.any(tip => others.has(tip)) }
  }
}

test "ends that only just meet are joined, and those that only just miss aren't" (
  heading: Heading,
  wide: u8,
) {
  gap = each(Int(wide), 30 * Int(wide))
  for (start, figures) in [(Start.just_meeting(heading), 1), (:just_missing(heading), 2)] {
    at = start.from(geometry.home, gap)
    var (west, east) = (stroke([(-30000, 0), (0, 0)]), stroke([(at.x, at.y), (30000, 0)]))
    if each(false, true) { west.line.reverse() }
    if each(false, true) { east.line.reverse() }
    expect join([west, east], gap, []).size == figures
  }
}

test "no two figures of doodles are left with ends within the gap" (drawing: Doodles, rig: Rig) {
  figures = join(doodles.strokes_of(drawing, rig.gap), rig.gap, [])
  lines = figures.filter(found => found.any(next => next.at != found[0].at))
  tips = lines.map(found => [found[0].at, found[found.size - 1].at])
  for index, own in tips {
    for other in tips[..index].flat_map(pair => copy pair[..]) {
      expect own.all(tip => tip.distance(other) > F64(rig.gap))
    }
  }
}

test "ends aren't joined across a zone, but a farther end on the same side is" {
  (west, east) = (stroke([(-90, 0), (-5, 0)]), stroke([(5, 0), (90, 0)]))
  venue = [box((-1, -99), (1, 99))]
  expect join([west, east], 20, venue).size == 2
  expect join([west, east, stroke([(-5, 15), (-90, 90)])], 20, venue)
    == [figure([(-90, 0), (-5, 0), (-5, 15), (-90, 90)]), figure([(5, 0), (90, 0)])]
}

test "no joint touches a zone, and ends with a clear way between them aren't left apart" (
  tips: List<(Offset, Offset)>,
  patches: Patches,
  gap: u8,
) {
  venue = patches.filter_map(patch => patch.zone("zone"))
  strokes =
    List.filled_by(tips.size, i => stroke([(300 * (i % 100 + 1), 300 * (i / 100)), tips[i]]))
  figures = join(strokes, gap, venue)
  for joined in figures {
    for i in 2..joined.size by 2 {
      expect venue.all(zone => venues.distance(zone, joined[i - 1].at, joined[i].at) > 1.0)
    }
  }

  loose = figures.filter(joined => joined.size == 2).map(joined => joined[1].at)
  for index, tip in loose {
    for other in loose[..index] {
      expect tip.distance(other) > F64(gap)
        or venue.any(zone => venues.distance(zone, tip, other) < 1.5)
    }
  }
}
