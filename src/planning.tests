import ./doodles { Doodles, Heading, Rig }
import ./geometry { Position }
import ./lines { covers, edges_of, lit_moves }
import ./samples { Sketch, circle, stroke, strokes_of, with_budget }

test "curves are coarsened only as far as the budget demands" {
  ring = [stroke(circle(1000.0))]
  expect plan(ring, with_budget(100)) is some(Plan { coarsened_by: none, .. })
  expect plan(ring, with_budget(45))?.coarsened_by is some(moved) and 4.0 < moved <= 8.0
  expect plan(ring, with_budget(25))?.coarsened_by is some(far) and 32.0 < far <= 64.0
  expect plan(ring, with_budget(18)) is none
}

test "a drawing isn't given up on if it only just fits" (sketches: List<Sketch>) {
  (strokes, dwell) = (strokes_of(sketches), each(0, 2))
  roomy = Projector { budget: 65535, max_step: 100_000, corner_dwell: 0, jump_dwell: dwell }
  var settings = Settings { ..with_budget(65535), projector: roomy }
  found = plan(strokes, settings) else panic("sketches are small")

  settings.projector.budget = found.frame.points.size
  expect plan(strokes, settings)?.frame.points == found.frame.points
}

// Each sketch has its own color, so a lit point says which stroke it should be on.
test "all of each stroke is lit in its color, and nothing else is" (sketches: List<Sketch>) {
  strokes = strokes_of(sketches)
  found = plan(strokes, with_budget(65535)) else panic("sketches are small")
  edges = strokes.flat_map(drawn => edges_of(drawn.line, drawn.color))
  moves = lit_moves(found.frame)
  expect covers(moves, edges, 2.0) and covers(edges, moves, 2.0)
}

// Traces the strokes at each tolerance in turn, with a budget that nothing is given up on for.
fn frames_by_tolerance(strokes: [Stroke], roomy: Settings, pass: Pass) -> List<List<Point>> {
  Detail { fine, coarse } = roomy.detail
  figures = ordering.order(joining.join(strokes, roomy.gap, roomy.projector.zones))
  doubled = List.filled_by(16, times => Int(fine) << times).filter(tolerance => tolerance < coarse)
  (doubled + [Int(coarse)]).map(tolerance => {
    detail = Detail { fine, coarse: tolerance }
    (outlines, _) =
      coarsening.coarsen_all(figures, pass, detail, roomy.projector) else panic("doodles are small")
    tracing.trace(outlines, roomy.projector, roomy.gap)?.points else panic("doodles are small")
  })
}

test "curves get the finest tolerance that fits, even if it only just does" (
  drawing: Doodles,
  rig: Rig,
) {
  strokes = doodles.strokes_of(drawing, rig.gap, color_count: each(1, 256))
  var settings = rig.settings()
  plain = frames_by_tolerance(strokes, settings, :plain)
  smoothed = frames_by_tolerance(strokes, settings, :smoothing)
  for budget in Set.of((plain + smoothed).flat_map(points => [
    points.size,
    max(points.size - 1, 1),
  ])) {
    settings.projector.budget = budget
    smooths =
      plain.all(points => points.size > budget) and smoothed[smoothed.size - 1].size <= budget
    frames = if smooths { smoothed } else { plain }
    found = plan(strokes, settings)
    finest = frames.find_where(points => points.size <= budget)
    expect found?.frame.points == finest.map(index => frames[index])
    expect (found?.coarsened_by is not none) == (finest is some(index) and index > 0)
    expect fits(strokes, settings) == (finest is not none)
  }
}

test "a curve that takes little but a point for each chord isn't given up on" (extra: u8) {
  ring = [stroke(circle(20.0 * F64(extra) + 500.0))]
  var settings = Rig {
    gap: 0,
    fine: 0,
    leeway: 200,
    max_step: :unlimited,
    corner_angle: 180,
    corner_dwell: 0,
    jump_dwell: 0,
  }.settings()

  for points in frames_by_tolerance(ring, settings, :plain) {
    settings.projector.budget = points.size
    expect plan(ring, settings) is not none
  }
}

// The frame with room to spare, and coarser ones that each only just have to be.
fn ever_coarser(strokes: [Stroke], roomy: Settings) -> List<Plan> {
  var settings = roomy, plans = List<Plan>()
  while plan(strokes, settings) is some(found) {
    plans.push(found)
    if found.frame.points.size == 1 { break }
    settings.projector.budget = found.frame.points.size - 1
  }

  plans
}

type Stop { at: Position, is_lit: Bool, repeats: Int }

fn stops_of(found: Plan) -> List<Stop> {
  found.frame.points.chunks_by(point => point).map(run => {
    Stop { at: run[0].at, is_lit: run[0].beam is not none, repeats: run.size - 1 }
  })
}

// This is worked out another way than `geometry.turn_across`.
fn turn_between(a: Position, b: Position, c: Position, d: Position) -> F64 {
  change = F64(d.y - c.y).atan2(F64(d.x - c.x)) - F64(b.y - a.y).atan2(F64(b.x - a.x))
  180.0 - (change.to_degrees().abs() - 180.0).abs()
}

test "the beam dwells where it turns sharply, ends or is about to come on, and nowhere else" (
  drawing: Doodles,
  rig: Rig,
) {
  // Rounding a step's ends bends it by this much.
  slack = (8.0 / F64(rig.max_step.units)).to_degrees()
  strokes = doodles.strokes_of(drawing, rig.gap, color_count: each(1, 256))
  for found in ever_coarser(strokes, rig.settings()) {
    stops = stops_of(found)
    for i in 1..stops.size - 1 {
      (before, stop, after) = (stops[i - 1], stops[i], stops[i + 1])
      if stop.is_lit and not before.is_lit {
        // The dark point that starts the frame, or ends the last figure, may be here too.
        has_jumped = i > 1 and stops[i - 2].at != stop.at
        expect before.at == stop.at and before.repeats == rig.jump_dwell + Int(not has_jumped)
      }

      if not stop.is_lit {
        expect after.is_lit or stop.repeats == 0
      } else if not after.is_lit {
        expect after.at == stop.at and stop.repeats == rig.corner_dwell
      } else if not before.is_lit {
        expect stop.repeats == 0
      } else {
        angle = F64(rig.corner_angle)
        turn = turn_between(before.at, stop.at, stop.at, after.at)
        may_end_split_corner = before.at.distance(stop.at) <= F64(rig.gap)
          and turn_between(stops[i - 2].at, before.at, stop.at, after.at) >= angle - slack
        may_dwell = turn >= angle - slack or may_end_split_corner
        expect (may_dwell and stop.repeats == rig.corner_dwell)
          or (turn < angle + slack and stop.repeats == 0)
      }
    }
  }
}

// One leg of a zigzag that heads east.
data Leg { slope: Slope, joint: Joint, is_backward: Bool }
type Legs = List<Leg> where 2 <= it.size <= 6
type Slope = Int where -80 <= it <= 80
type Joint = same_stroke | touching | just_meeting(Heading)

test "a sharp corner of the drawing is dwelt on, inside a stroke or at a joint" (
  legs: Legs,
  rig: Rig,
) {
  var strokes = List<Stroke>(), pen = Position { x: -9000, y: 0 }, corners = List<Position>()
  for i, leg in legs {
    // Coarsening can swing each side of a corner by some degrees.
    if i > 0 and (leg.slope - legs[i - 1].slope).abs() >= rig.corner_angle + 20 {
      corners.push(pen)
    }

    if leg.joint is :just_meeting(heading) {
      pen = doodles.Start.just_meeting(heading).from(pen, rig.gap)
    }

    if i == 0 or leg.joint is not :same_stroke {
      strokes.push(
        stroke([(pen.x, pen.y)], color: if i % 3 == 0 { samples.blue } else { samples.red })
      )
    }

    pen = doodles.moved(pen, leg.slope, 3000)
    strokes[strokes.size - 1].line.push(pen)
  }

  for i, edit drawn in strokes {
    if legs[i].is_backward { drawn.line.reverse() }
  }

  // The ring is there to be coarsened.
  for found in ever_coarser(strokes + [stroke(circle(2000.0))], rig.settings()) {
    dwells = stops_of(found).filter(stop => stop.is_lit and stop.repeats == rig.corner_dwell)
    for corner in corners {
      expect dwells.any(stop => stop.at.distance(corner) <= F64(rig.gap))
    }
  }
}
