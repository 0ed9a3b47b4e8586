// Draws all of a set of strokes, as finely as the budget allows.
import colors { Color }
import ./coarsening { Detail, Tolerance, hugs, is_outline_of, outlines_of }
import ./drawing {
  Figure, Stroke, Vertex, are_clear, holds_stroke, is_clear_figure, is_same_shape, vertex_of,
}
import ./flipping { Flip }
import ./geometry { Position, is_near }
import ./joining { Gap, are_connected, follows_strokes, is_connected }
import ./ordering
import ./projector { Projector }
import ./stepping { is_on_line }
import ./tracing {
  Frame, Point, draws, is_along, is_lit_only_along, is_mirror_image, lights, points_needed,
}
import ./zones { Zone, is_apart, is_clear }

part proofs/planning

pub data Settings { projector: Projector, gap: Gap, detail: Detail }

fn Settings.smoothing(self) -> Settings {
  Settings { ..self, detail: Detail { ..@detail, smooths: true } }
}

// `coarsened_by` is how far curves were moved, or none if the finest detail fitted.
pub data Plan { frame: Frame, coarsened_by: F64? }

// Whether every lit move is on a straight line between two connected places in the drawing.
pub spec fn is_dark_between(points: [Point], strokes: [Stroke], gap: Int) -> Bool {
  every i in 1..points.size {
    if points[i].beam is not none { may_be_lit(points[i - 1].at, points[i].at, strokes, gap) }
  }
}

pub spec fn may_be_lit(a: Position, b: Position, strokes: [Stroke], gap: Int) -> Bool {
  opaque
  any from: Position, to: Position {
    are_connected(from, to, strokes, gap) and is_on_line(a, from, to) and is_on_line(b, from, to)
  }
}

// Whether no lit move touches a zone.
pub spec fn stays_out(points: [Point], venue: [Zone]) -> Bool {
  every i in 1..points.size {
    if points[i].beam is not none {
      every zone in venue { is_apart(points[i - 1].at, points[i].at, zone, 0) }
    }
  }
}

// Whether the frame shows all of the strokes and nothing else, as closely as it says that it does.
pub spec fn is_faithful(found: Plan, strokes: [Stroke], settings: Settings) -> Bool {
  opaque
  straying = found.coarsened_by else F64(settings.detail.fine)
  straying <= F64(settings.detail.coarse) and every limit: Tolerance {
    if straying <= F64(limit) {
      keeps_to(found.frame.points, strokes, settings.gap, limit)
        and every stroke in strokes { is_drawn(stroke, found.frame.points, limit) }
    }
  }
}

// Whether every lit move keeps within `limit` of the strokes, or of a gap between touching ends.
pub spec fn keeps_to(points: [Point], strokes: [Stroke], gap: Int, limit: Int) -> Bool {
  every i in 1..points.size {
    if points[i].beam is not none {
      is_on_chord(points[i - 1].at, points[i].at, strokes, gap, limit)
    }
  }
}

// A line across the mouth of a U isn't such a chord, since the path between its ends strays from
// it.
pub spec fn is_on_chord(a: Position, b: Position, strokes: [Stroke], gap: Int, limit: Int) -> Bool {
  opaque
  any path: Figure, from: Position, to: Position {
    follows_strokes(path, strokes, gap)
      and hugs(path, from, to, limit)
      and is_on_line(a, from, to)
      and is_on_line(b, from, to)
  }
}

pub spec fn is_drawn(stroke: Stroke, points: [Point], limit: Int) -> Bool {
  opaque
  line = stroke.line
  if stroke.is_dot() { return shows(points, line[0], line[0], stroke.color, limit) }
  every i in 1..line.size {
    line[i - 1] == line[i] or shows(points, line[i - 1], line[i], stroke.color, limit)
  }
}

// Whether both positions, and so all between them, are near one line that's lit in this color.
pub spec fn shows(points: [Point], a: Position, b: Position, color: Color, limit: Int) -> Bool {
  opaque
  any from: Position, to: Position {
    lights(points, from, to, color) and is_near(a, from, to, limit) and is_near(b, from, to, limit)
  }
}

// `finest`, twice that and so on, and last `coarsest`.
pub spec fn tolerances(finest: Tolerance, coarsest: Tolerance) -> [Tolerance] {
  decreases coarsest - finest
  claim result.has(coarsest)

  if finest >= coarsest { return [coarsest] }
  [finest] + tolerances(min(2 * finest, coarsest), coarsest)
}

// The points that the figures take at one tolerance, counted to the end whatever the budget.
pub spec fn points_at(tolerance: Tolerance, figures: [Figure], settings: Settings) -> Int {
  opaque
  detail = Detail { ..settings.detail, coarse: max(tolerance, settings.detail.fine) }
  points_needed(outlines_of(figures, detail, settings.projector), settings.projector, settings.gap)
}

pub spec fn fits_at(tolerance: Tolerance, figures: [Figure], settings: Settings) -> Bool {
  points_at(tolerance, figures, settings) <= settings.projector.budget
}

pub spec fn is_finest_plan(outcome: Plan?, figures: [Figure], settings: Settings) -> Bool {
  Detail { fine, coarse, .. } = settings.detail
  finest = tolerances(fine, coarse).first_where(tried => fits_at(tried, figures, settings))
    else return outcome is none
  outcome is some(found)
    and found.frame.points.size == points_at(finest, figures, settings)
    and (found.coarsened_by is none) == (finest == fine)
}

// Whether the figures fit at no tolerance as they are, but do at the coarsest once they're
// smoothed.
pub spec fn needs_smoothing(figures: [Figure], settings: Settings) -> Bool {
  is_finest_plan(none, figures, settings)
    and fits_at(settings.detail.coarse, figures, settings.smoothing())
}

// Coarsens the strokes until they fit, and smooths their ripples too if that isn't enough. Returns
// none if they still don't fit.
pub fn plan(strokes: [Stroke], settings: Settings) -> Plan? {
  claim if result is some(found) { found.frame.projector == settings.projector }
  claim if result is some(found) { is_dark_between(found.frame.points, strokes, settings.gap) }
  claim if result is some(found) { is_faithful(found, strokes, settings) }
  claim if result is some(found) and are_clear(strokes, settings.projector.zones) {
    stays_out(found.frame.points, settings.projector.zones)
  }

  // It takes the finest tolerance at which the points fit, and gives up only if there's none.
  claim if ordering.order(
    joining.join(strokes, settings.gap, settings.projector.zones)
  ) returns tour {
    is_finest_plan(
      result,
      tour,
      if needs_smoothing(tour, settings) { settings.smoothing() } else { settings },
    )
  }

  claim if strokes.is_empty() { result is not none }

  // A large drawing is planned many times, so one that can't fit is given up on early.
  joined = joining.join(strokes, settings.gap, settings.projector.zones)
  if joined.size > tracing.max_figures(settings.projector) {
    prove every figures: List<Figure>, tried: Tolerance {
      if figures.size == joined.size {
        not fits_at(tried, figures, settings) and not fits_at(tried, figures, settings.smoothing())
      }
    } by {
      too_many_never_fit(tried, figures, settings)
    }

    return none
  }

  figures = ordering.order(joined)
  proof ordering_keeps_the_strokes(joined, figures, strokes, settings.gap)
  proof ordering_keeps_figures_clear(joined, figures, settings.projector.zones)

  if finest_plan(figures, settings) is some(found) { return found }
  if not has_room_at(settings.detail.coarse, figures, settings.smoothing()) { return none }
  finest_plan(figures, settings.smoothing())
}

// Doubles the tolerance until the figures fit. Returns none if they don't at the coarsest.
fn finest_plan(figures: [Figure], settings: Settings) -> Plan? {
  claim is_finest_plan(result, figures, settings)
  claim if result is some(found) { found.frame.projector == settings.projector }
  claim every strokes: List<Stroke> {
    if result is some(found) and are_figures_of(figures, strokes, settings.gap) {
      is_dark_between(found.frame.points, strokes, settings.gap)
        and is_faithful(found, strokes, settings)
    }
  }

  spec venue = settings.projector.zones
  claim if result is some(found) and (every figure in figures { is_clear_figure(figure, venue) }) {
    stays_out(found.frame.points, venue)
  }

  Detail { fine, coarse, .. } = settings.detail
  var tolerance = fine
  loop {
    invariant tolerances(fine, coarse).first_where(tried => fits_at(tried, figures, settings))
      == tolerances(tolerance, coarse).first_where(tried => fits_at(tried, figures, settings))

    if plan_at(tolerance, figures, settings) is some(found) { return found }
    if tolerance == coarse { return none }
    tolerance = min(2 * tolerance, coarse)
  }
}

// Whether the strokes have a plan. Their points are only counted, which takes no longer for 65,535
// of them than for a few.
pub fn fits(strokes: [Stroke], settings: Settings) -> Bool {
  claim if plan(strokes, settings) returns outcome { result == (outcome is not none) }

  figures = ordering.order(joining.join(strokes, settings.gap, settings.projector.zones))
  Detail { fine, coarse, .. } = settings.detail
  var tolerance = fine
  loop {
    invariant tolerances(fine, coarse).first_where(tried => fits_at(tried, figures, settings))
      == tolerances(tolerance, coarse).first_where(tried => fits_at(tried, figures, settings))

    prove tolerances(tolerance, coarse).first() == tolerance
    if has_room_at(tolerance, figures, settings) { return true }
    if tolerance == coarse { return has_room_at(coarse, figures, settings.smoothing()) }
    tolerance = min(2 * tolerance, coarse)
  }
}

fn has_room_at(tolerance: Tolerance, figures: [Figure], settings: Settings) -> Bool {
  proved require settings.detail.fine <= tolerance
  claim result == fits_at(tolerance, figures, settings)

  detail = Detail { ..settings.detail, coarse: tolerance }
  proof too_many_never_fit(tolerance, figures, settings)
  (outlines, _) = coarsening.coarsen_all(figures, detail, settings.projector) else return false
  tracing.count_points(outlines, settings.projector, settings.gap) <= settings.projector.budget
}

fn plan_at(tolerance: Tolerance, figures: [Figure], settings: Settings) -> Plan? {
  proved require settings.detail.fine <= tolerance <= settings.detail.coarse
  claim (result is not none) == fits_at(tolerance, figures, settings)
  claim if result is some(found) {
    found.frame.projector == settings.projector
      and found.frame.points.size == points_at(tolerance, figures, settings)
      and (found.coarsened_by is none) == (tolerance == settings.detail.fine)
  }

  claim every strokes: List<Stroke> {
    if result is some(found) and are_figures_of(figures, strokes, settings.gap) {
      is_dark_between(found.frame.points, strokes, settings.gap)
        and is_faithful(found, strokes, settings)
    }
  }

  spec venue = settings.projector.zones
  claim if result is some(found) and (every figure in figures { is_clear_figure(figure, venue) }) {
    stays_out(found.frame.points, venue)
  }

  detail = Detail { ..settings.detail, coarse: tolerance }
  proof too_many_never_fit(tolerance, figures, settings)
  (outlines, moved) = try coarsening.coarsen_all(figures, detail, settings.projector)
  frame = try tracing.trace(outlines, settings.projector, settings.gap)
  proof clear_figures_are_lit_outside(frame.points, outlines, venue)
  prove every strokes: List<Stroke> {
    if are_figures_of(figures, strokes, settings.gap) {
      is_dark_between(frame.points, strokes, settings.gap)
    }
  } by {
    only_connected_places_are_lit(frame.points, outlines, figures, strokes, settings.gap)
  }

  prove every strokes: List<Stroke>, limit: Tolerance {
    if are_figures_of(figures, strokes, settings.gap) and moved <= F64(limit) {
      keeps_to(frame.points, strokes, settings.gap, limit)
        and every stroke in strokes { is_drawn(stroke, frame.points, limit) }
    }
  } by {
    lit_moves_keep_to_strokes(frame.points, outlines, figures, strokes, settings.gap, limit)
    every_stroke_is_drawn(frame.points, outlines, figures, strokes, settings.gap, limit)
  }

  Plan { frame, coarsened_by: if tolerance > detail.fine { moved } else { none } }
}
