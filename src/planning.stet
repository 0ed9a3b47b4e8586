// Draws all of a set of strokes, as finely as the budget allows.
import ./coarsening { Detail }
import ./drawing { Figure, Stroke }
import ./geometry { Position }
import ./joining { Gap, are_connected, is_connected }
import ./ordering
import ./projector { Projector }
import ./stepping { is_on_line }
import ./tracing { Frame, Point, is_along }

pub data Settings { projector: Projector, gap: Gap, detail: Detail }

// `coarsened_by` is how far curves were moved, or none if the finest detail fitted.
pub data Plan { frame: Frame, coarsened_by: F64? }

// Whether every lit move is on a straight line between two connected places in the drawing.
pub spec fn is_dark_between(points: [Point], strokes: [Stroke], gap: Int) -> Bool {
  every i in 1..points.size {
    if points[i].beam is not none { may_be_lit(points[i - 1].at, points[i].at, strokes, gap) }
  }
}

pub spec fn may_be_lit(a: Position, b: Position, strokes: [Stroke], gap: Int) -> Bool {
  opaque
  any from: Position, to: Position {
    are_connected(from, to, strokes, gap) and is_on_line(a, from, to) and is_on_line(b, from, to)
  }
}

// Doubles the tolerance until the strokes fit. Returns none if they don't at the coarsest.
pub fn plan(strokes: [Stroke], settings: Settings) -> Plan? {
  claim if result is some(found) { found.frame.projector == settings.projector }
  claim if result is some(found) { is_dark_between(found.frame.points, strokes, settings.gap) }
  claim if strokes.is_empty() { result is not none }

  // A large drawing is planned many times, so one that can't fit is given up on early.
  joined = joining.join(strokes, settings.gap)
  if joined.size > tracing.max_figures(settings.projector) { return none }

  figures = ordering.order(joined)

  Detail { fine, coarse } = settings.detail
  var tolerance = fine
  loop {
    detail = Detail { fine, coarse: tolerance }
    if coarsening.coarsen_all(figures, detail, settings.projector) is some((outlines, moved))
        and tracing.trace(outlines, settings.projector, settings.gap) is some(frame) {
      // Ordering and coarsening only pick among a figure's vertices, so it stays connected.
      prove every outline in outlines { is_connected(outline, strokes, settings.gap) }

      prove every i in 1..frame.points.size {
        if frame.points[i].beam is not none {
          may_be_lit(frame.points[i - 1].at, frame.points[i].at, strokes, settings.gap)
        }
      } by {
        edge_may_be_lit(frame.points[i - 1].at, frame.points[i].at, outlines, strokes, settings.gap)
      }

      return Plan { frame, coarsened_by: if tolerance > fine { moved } else { none } }
    }

    if tolerance == coarse { return none }
    tolerance = min(2 * tolerance, coarse)
  }
}

proof fn edge_may_be_lit(a: Position, b: Position, figures: [Figure], strokes: [Stroke], gap: Int) {
  require is_along(a, b, figures), every figure in figures { is_connected(figure, strokes, gap) }
  claim may_be_lit(a, b, strokes, gap)
}
