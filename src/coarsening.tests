import ./samples { blue, circle, figure }
import ./venues { box }

const unhurried = Projector { budget: 65535, max_step: 100_000 }

fn measured(line: Figure, coarse: Tolerance, projector: Projector = unhurried) -> (Figure, F64) {
  (outlines, distance) = coarsen_all([line], :plain, Detail { fine: 2, coarse }, projector)
    else panic("a sample is small")
  (outlines[0], distance)
}

fn coarsened(line: Figure, coarse: Tolerance, projector: Projector = unhurried) -> Figure {
  measured(line, coarse, projector).0
}

test "it gives up at more chords than points, and a joint isn't a chord" {
  corner: Figure = figure([(0, 0), (700, 0)]) + figure([(700, 0), (700, 700)], blue)
  (figures, detail) = ([corner, figure([(9, 9), (9, 9)]), corner], Detail { fine: 2, coarse: 2 })
  expect coarsen_all(figures, :plain, detail, Projector { budget: 4, max_step: 700 }) is not none
  expect coarsen_all(figures, :plain, detail, Projector { budget: 3, max_step: 700 }) is none
}

test "a wider tolerance leaves a circle fewer sides, but never fewer than eight" {
  sides = [16, 64, 256, 60_000].map(coarse => coarsened(figure(circle(10000.0)), coarse).size - 1)
  expect sides == [60, 30, 15, 9]  // The look-ahead strides from 44 degrees to 47.
}

test "a curve keeps its shape where the step limit needs the points anyway" {
  slow = Projector { ..unhurried, max_step: 1050 }
  (line, distance) = measured(figure(circle(10000.0)), 500, slow)
  expect line.size == 61 and distance < 16.0
}

test "a chord isn't stretched to just over a step" {
  line = coarsened(figure(circle(1000.0)), 64, Projector { ..unhurried, max_step: 700 })
  expect every i in 1..line.size { line[i - 1].at.distance(line[i].at) <= 700.0 }
}

test "a straight run becomes one edge, and its corner stays where it was" {
  expect coarsened(figure([(0, 0), (400, 0), (900, 0), (900, 10), (900, 20), (900, 900)]), 50)
    == figure([(0, 0), (900, 0), (900, 900)])
}

test "a line that doubles back keeps its tip" {
  there_and_back = figure([(0, 0), (900, 0), (100, 0)])
  expect coarsened(there_and_back, 50) == there_and_back
}

test "a change of color stays where it was" {
  expect coarsened(figure([(0, 0), (5, 0)]) + figure([(5, 0), (9, 0)], blue), 50)
    == figure([(0, 0), (5, 0)]) + figure([(9, 0)], blue)
}

test "a shaky hand is smoothed" {
  shaky = figure(List.filled_by(101, i => (i * 30, i % 2 * 30)))
  expect coarsened(shaky, 64) == figure([(0, 0), (3000, 0)])
}

test "no vertex is left farther off than reported, or than the tolerance" (
  pairs: List<(i8, i8)>,
  extra: u8,
) {
  line = figure([(0, 0)] + pairs.map(((x, y)) => (Int(x) * 8, Int(y))))
  (coarse, reported) = measured(line, 2 + Int(extra))
  expect reported <= F64(2 + Int(extra))
  expect coarse.first() == line.first() and coarse.last() == line.last()
  for vertex in line {
    expect any i in 0..coarse.size {
      vertex.at.distance_squared_to_line(coarse[max(i - 1, 0)].at, coarse[i].at).sqrt() <= reported
    }
  }
}

test "a circle keeps the detail that it needs to go round a zone, and no more elsewhere" {
  camera = box((-3500, -3500), (3500, 3500))
  ring = figure(circle(5000.0))
  line = coarsened(ring, 2000, Projector { ..unhurried, zones: [camera] })
  expect every i in 1..line.size { venues.distance(camera, line[i - 1].at, line[i].at) > 1.0 }
  expect line.size <= coarsened(ring, 2000).size + 4
}

test "a chord doesn't stop at a corner if that would take it through a zone" {
  line = figure([(0, 0), (500, 40), (1000, 0), (1000, 40), (1000, 900)])
  expect coarsened(line, 50)[1] == line[2]
  expect coarsened(line, 50, Projector { ..unhurried, zones: [box((490, -9), (510, 9))] })
    == figure([(0, 0), (1000, 40), (1000, 900)])
}
