import ./samples { Sketch, circle, stroke, strokes_of, with_budget }

test "curves are coarsened only as far as the budget demands" {
  ring = [stroke(circle(1000.0))]
  expect plan(ring, with_budget(100)) is some(Plan { coarsened_by: none, .. })
  expect plan(ring, with_budget(45))?.coarsened_by is some(moved) and 4.0 < moved <= 8.0
  expect plan(ring, with_budget(25))?.coarsened_by is some(far) and 32.0 < far <= 64.0
  expect plan(ring, with_budget(18)) is none
}

test "a drawing isn't given up on if it only just fits" (sketches: List<Sketch>) {
  (strokes, dwell) = (strokes_of(sketches), each(0, 2))
  roomy = Projector { budget: 65535, max_step: 100_000, corner_dwell: 0, jump_dwell: dwell }
  var settings = Settings { ..with_budget(65535), projector: roomy }
  found = plan(strokes, settings) else panic("sketches are small")

  settings.projector.budget = found.frame.points.size
  expect plan(strokes, settings)?.frame.points == found.frame.points
}

// Each sketch has its own color, so a lit point says which stroke it should be on.
test "all of each stroke is lit in its color, and nothing else is" (sketches: List<Sketch>) {
  strokes = strokes_of(sketches)
  found = plan(strokes, with_budget(65535)) else panic("sketches are small")
  points = found.frame.points
  for drawn in strokes {
    edges = List.filled_by(drawn.line.size, i => (drawn.line[max(i - 1, 0)], drawn.line[i]))
    var moves = List<(Position, Position)>()
    for i, point in points {
      if point.beam == drawn.color { moves.push((points[i - 1].at, point.at)) }
    }

    expect covers(moves, edges) and covers(edges, moves)
  }
}

// Whether the ends and the middle of each of `others` are within rounding of one of `lines`.
fn covers(lines: [(Position, Position)], others: [(Position, Position)]) -> Bool {
  others.all(((a, b)) => {
    middle = Position { x: (a.x + b.x) / 2, y: (a.y + b.y) / 2 }
    [a, middle, b].all(
      at => lines.any(((from, to)) => at.distance_squared_to_line(from, to) <= 4.0)
    )
  })
}
