import ./coarsening
import ./drawing { Figure }
import ./ripples { Ripples }
import ./samples { blue, circle, figure }
import ./venues { box }

const roomy = Projector { budget: 65535, max_step: 1500 }
const usual = Detail { fine: 16, coarse: 512 }

fn smoothed(line: Figure, detail: Detail = usual, projector: Projector = roomy) -> Figure {
  (outlines, _) =
    coarsening.coarsen_all([line], :smoothing, detail, projector) else panic("a sample is small")
  outlines[0]
}

// Ripples along the x axis from `left`, each 200 units long.
fn wave(count: Int, height: Int, left: Int = 0) -> List<(Int, Int)> {
  List.filled_by(4 * count + 1, i => (left + 50 * i, [0, height, 0, -height][i % 4]))
}

test "ripples are smoothed right up to each limit, and no further" {
  for (count, height) in [(30, 512), (10, 200)] {
    expect smoothed(figure(wave(count, height))).size == 2
    expect smoothed(figure(wave(count, height + 1))).size > 2 * count
  }
}

test "no chord strays past either limit" (ripples: Ripples) {
  (line, coarse) = (figure(ripples.pairs()), each(256, 4000))
  var from = line[0].at, start = 0
  for stop in smoothed(line, Detail { ..usual, coarse })[1..] {
    end = start + (line[start..].find(stop) else panic("it's a vertex"))
    limit = min(max(from.distance(stop.at) / 10.0, 16.0), F64(coarse)) + 1e-9
    expect line[start..end].all(
      each => each.at.distance_squared_to_line(from, stop.at).sqrt() <= limit
    )
    (from, start) = (stop.at, end)
  }
}

test "a circle, an S, a corner and hatching aren't ripples" {
  for pairs in [
    circle(each(300.0, 20000.0)),
    [(0, 0), (2000, 100), (6000, -100), (8000, 0)],
    [(0, 0), (9000, 0), (9000, 100)],
    List.filled_by(20, i => (9000 * (i % 2), 9 * i)),
  ] {
    expect shortcuts(figure(pairs), Detail { ..usual, coarse: each(512, 65535) }, roomy).is_empty()
  }
}

test "ripples are smoothed on both sides of a change of color" {
  expect smoothed(figure(wave(20, 100)) + figure(wave(20, 100, left: 4000), blue))
    == figure([(0, 0), (4000, 0)]) + figure([(8000, 0)], blue)
}

test "ripples are smoothed on both sides of a zone that's under one crest" {
  post = box((4040, -20), (4060, 20))
  line = smoothed(figure(wave(40, 100)), usual, Projector { ..roomy, zones: [post] })
  expect line.size <= 5
  expect every i in 1..line.size { venues.distance(post, line[i - 1].at, line[i].at) > 1.0 }
}

test "small ripples are smoothed between scribbles that can't be" {
  scribble = List.filled_by(3000, i => (i * i % 701, i * i * i % 691 - 345))
  line = figure(scribble + wave(5, 30, left: 800) + scribble.map(((x, y)) => (x + 1900, y)))
  expect smoothed(line).count(vertex => 900 < vertex.at.x < 1700) <= 2
}
