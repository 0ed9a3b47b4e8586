import ./doodles { Doodles, Rig }
import ./samples { Sketch, circle, stroke, strokes_of, with_budget }

test "curves are coarsened only as far as the budget demands" {
  ring = [stroke(circle(1000.0))]
  expect plan(ring, with_budget(100)) is some(Plan { coarsened_by: none, .. })
  expect plan(ring, with_budget(45))?.coarsened_by is some(moved) and 4.0 < moved <= 8.0
  expect plan(ring, with_budget(25))?.coarsened_by is some(far) and 32.0 < far <= 64.0
  expect plan(ring, with_budget(18)) is none
}

test "a drawing isn't given up on if it only just fits" (sketches: List<Sketch>) {
  (strokes, dwell) = (strokes_of(sketches), each(0, 2))
  roomy = Projector { budget: 65535, max_step: 100_000, corner_dwell: 0, jump_dwell: dwell }
  var settings = Settings { ..with_budget(65535), projector: roomy }
  found = plan(strokes, settings) else panic("sketches are small")

  settings.projector.budget = found.frame.points.size
  expect plan(strokes, settings)?.frame.points == found.frame.points
}

// Each sketch has its own color, so a lit point says which stroke it should be on.
test "all of each stroke is lit in its color, and nothing else is" (sketches: List<Sketch>) {
  strokes = strokes_of(sketches)
  found = plan(strokes, with_budget(65535)) else panic("sketches are small")
  points = found.frame.points
  for drawn in strokes {
    edges = List.filled_by(drawn.line.size, i => (drawn.line[max(i - 1, 0)], drawn.line[i]))
    var moves = List<(Position, Position)>()
    for i, point in points {
      if point.beam == drawn.color { moves.push((points[i - 1].at, point.at)) }
    }

    expect covers(moves, edges) and covers(edges, moves)
  }
}

// Whether the ends and the middle of each of `others` are within rounding of one of `lines`.
fn covers(lines: [(Position, Position)], others: [(Position, Position)]) -> Bool {
  others.all(((a, b)) => {
    middle = Position { x: (a.x + b.x) / 2, y: (a.y + b.y) / 2 }
    [a, middle, b].all(
      at => lines.any(((from, to)) => at.distance_squared_to_line(from, to) <= 4.0)
    )
  })
}

// Traces the strokes at each tolerance in turn, with a budget that nothing is given up on for.
fn frames_by_tolerance(strokes: [Stroke], roomy: Settings) -> List<List<Point>> {
  Detail { fine, coarse } = roomy.detail
  figures = ordering.order(joining.join(strokes, roomy.gap))
  doubled = List.filled_by(16, times => Int(fine) << times).filter(tolerance => tolerance < coarse)
  (doubled + [Int(coarse)]).map(tolerance => {
    detail = Detail { fine, coarse: tolerance }
    (outlines, _) =
      coarsening.coarsen_all(figures, detail, roomy.projector) else panic("doodles are small")
    tracing.trace(outlines, roomy.projector)?.points else panic("doodles are small")
  })
}

test "curves get the finest tolerance that fits, even if it only just does" (
  drawing: Doodles,
  rig: Rig,
) {
  strokes = doodles.strokes_of(drawing, rig.gap, color_count: each(1, 256))
  var settings = rig.settings()
  frames = frames_by_tolerance(strokes, settings)
  for budget in Set.of(frames.flat_map(points => [points.size, max(points.size - 1, 1)])) {
    settings.projector.budget = budget
    found = plan(strokes, settings)
    finest = frames.find_where(points => points.size <= budget)
    expect found?.frame.points == finest.map(index => frames[index])
    expect (found?.coarsened_by is not none) == (finest is some(index) and index > 0)
  }
}

test "a curve that takes little but a point for each chord isn't given up on" (extra: u8) {
  ring = [stroke(circle(20.0 * F64(extra) + 500.0))]
  var settings = Rig {
    gap: 0,
    fine: 0,
    leeway: 200,
    max_step: :unlimited,
    corner_angle: 180,
    corner_dwell: 0,
    jump_dwell: 0,
  }.settings()

  for points in frames_by_tolerance(ring, settings) {
    settings.projector.budget = points.size
    expect plan(ring, settings) is not none
  }
}
