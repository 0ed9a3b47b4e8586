// Draws all of a set of strokes, as finely as the budget allows.
import ./chords { Detail, Tolerance }
import ./coarsening { outlines_of }
import ./drawing { Figure, Stroke, are_clear, is_clear_figure }
import ./joining { Gap }
import ./ordering
import ./picture { are_figures_of, is_dark_between, is_drawn, keeps_to, stays_out }
import ./projector { Projector }
import ./tracing { Frame, points_needed }

part proofs/planning

pub data Settings { projector: Projector, gap: Gap, detail: Detail }

fn Settings.smoothing(self) -> Settings {
  Settings { ..self, detail: Detail { ..@detail, smooths: true } }
}

// `coarsened_by` is how far curves were moved, or none if the finest detail fitted.
pub data Plan { frame: Frame, coarsened_by: F64? }

// Whether the frame shows all of the strokes and nothing else, as closely as it says that it does.
pub spec fn is_faithful(found: Plan, strokes: [Stroke], settings: Settings) -> Bool {
  opaque
  straying = found.coarsened_by else F64(settings.detail.fine)
  straying <= F64(settings.detail.coarse) and every limit: Tolerance {
    if straying <= F64(limit) {
      keeps_to(found.frame.points, strokes, settings.gap, limit)
        and every stroke in strokes { is_drawn(stroke, found.frame.points, limit) }
    }
  }
}

// `finest`, twice that and so on, and last `coarsest`.
pub spec fn tolerances(finest: Tolerance, coarsest: Tolerance) -> [Tolerance] {
  decreases coarsest - finest
  claim result.has(coarsest)

  if finest >= coarsest { return [coarsest] }
  [finest] + tolerances(min(2 * finest, coarsest), coarsest)
}

// The points that the figures take at one tolerance, counted to the end whatever the budget.
pub spec fn points_at(tolerance: Tolerance, figures: [Figure], settings: Settings) -> Int {
  opaque
  detail = Detail { ..settings.detail, coarse: max(tolerance, settings.detail.fine) }
  points_needed(outlines_of(figures, detail, settings.projector), settings.projector, settings.gap)
}

pub spec fn fits_at(tolerance: Tolerance, figures: [Figure], settings: Settings) -> Bool {
  points_at(tolerance, figures, settings) <= settings.projector.budget
}

pub spec fn is_finest_plan(outcome: Plan?, figures: [Figure], settings: Settings) -> Bool {
  Detail { fine, coarse, .. } = settings.detail
  finest = tolerances(fine, coarse).first_where(tried => fits_at(tried, figures, settings))
    else return outcome is none
  outcome is some(found)
    and found.frame.points.size == points_at(finest, figures, settings)
    and (found.coarsened_by is none) == (finest == fine)
}

// Whether the figures fit at no tolerance as they are, but do at the coarsest once they're
// smoothed.
pub spec fn needs_smoothing(figures: [Figure], settings: Settings) -> Bool {
  is_finest_plan(none, figures, settings)
    and fits_at(settings.detail.coarse, figures, settings.smoothing())
}

// Coarsens the strokes until they fit, and smooths their ripples too if that isn't enough. Returns
// none if they still don't fit.
pub fn plan(strokes: [Stroke], settings: Settings) -> Plan? {
  claim if result is some(found) { found.frame.projector == settings.projector }
  claim if result is some(found) { is_dark_between(found.frame.points, strokes, settings.gap) }
  claim if result is some(found) { is_faithful(found, strokes, settings) }
  claim if result is some(found) and are_clear(strokes, settings.projector.zones) {
    stays_out(found.frame.points, settings.projector.zones)
  }

  // It takes the finest tolerance at which the points fit, and gives up only if there's none.
  claim if ordering.order(
    joining.join(strokes, settings.gap, settings.projector.zones)
  ) returns tour {
    is_finest_plan(
      result,
      tour,
      if needs_smoothing(tour, settings) { settings.smoothing() } else { settings },
    )
  }

  claim if strokes.is_empty() { result is not none }

  // A large drawing is planned many times, so one that can't fit is given up on early.
  joined = joining.join(strokes, settings.gap, settings.projector.zones)
  if joined.size > tracing.max_figures(settings.projector) {
    prove every figures: List<Figure>, tried: Tolerance {
      if figures.size == joined.size {
        not fits_at(tried, figures, settings) and not fits_at(tried, figures, settings.smoothing())
      }
    } by {
      too_many_never_fit(tried, figures, settings)
    }

    return none
  }

  figures = ordering.order(joined)
  proof picture.ordering_keeps_the_strokes(joined, figures, strokes, settings.gap)
  proof picture.ordering_keeps_figures_clear(joined, figures, settings.projector.zones)

  if finest_plan(figures, settings) is some(found) { return found }
  if not has_room_at(settings.detail.coarse, figures, settings.smoothing()) { return none }
  finest_plan(figures, settings.smoothing())
}

// Doubles the tolerance until the figures fit. Returns none if they don't at the coarsest.
fn finest_plan(figures: [Figure], settings: Settings) -> Plan? {
  claim is_finest_plan(result, figures, settings)
  claim if result is some(found) { found.frame.projector == settings.projector }
  claim every strokes: List<Stroke> {
    if result is some(found) and are_figures_of(figures, strokes, settings.gap) {
      is_dark_between(found.frame.points, strokes, settings.gap)
        and is_faithful(found, strokes, settings)
    }
  }

  spec venue = settings.projector.zones
  claim if result is some(found) and (every figure in figures { is_clear_figure(figure, venue) }) {
    stays_out(found.frame.points, venue)
  }

  Detail { fine, coarse, .. } = settings.detail
  var tolerance = fine
  loop {
    invariant tolerances(fine, coarse).first_where(tried => fits_at(tried, figures, settings))
      == tolerances(tolerance, coarse).first_where(tried => fits_at(tried, figures, settings))

    if plan_at(tolerance, figures, settings) is some(found) { return found }
    if tolerance == coarse { return none }
    tolerance = min(2 * tolerance, coarse)
  }
}

// Whether the strokes have a plan. Their points are only counted, which takes no longer for 65,535
// of them than for a few.
pub fn fits(strokes: [Stroke], settings: Settings) -> Bool {
  claim if plan(strokes, settings) returns outcome { result == (outcome is not none) }

  figures = ordering.order(joining.join(strokes, settings.gap, settings.projector.zones))
  Detail { fine, coarse, .. } = settings.detail
  var tolerance = fine
  loop {
    invariant tolerances(fine, coarse).first_where(tried => fits_at(tried, figures, settings))
      == tolerances(tolerance, coarse).first_where(tried => fits_at(tried, figures, settings))

    prove tolerances(tolerance, coarse).first() == tolerance
    if has_room_at(tolerance, figures, settings) { return true }
    if tolerance == coarse { return has_room_at(coarse, figures, settings.smoothing()) }
    tolerance = min(2 * tolerance, coarse)
  }
}

fn has_room_at(tolerance: Tolerance, figures: [Figure], settings: Settings) -> Bool {
  proved require settings.detail.fine <= tolerance
  claim result == fits_at(tolerance, figures, settings)

  detail = Detail { ..settings.detail, coarse: tolerance }
  proof too_many_never_fit(tolerance, figures, settings)
  (outlines, _) = coarsening.coarsen_all(figures, detail, settings.projector) else return false
  tracing.count_points(outlines, settings.projector, settings.gap) <= settings.projector.budget
}

fn plan_at(tolerance: Tolerance, figures: [Figure], settings: Settings) -> Plan? {
  proved require settings.detail.fine <= tolerance <= settings.detail.coarse
  claim (result is not none) == fits_at(tolerance, figures, settings)
  claim if result is some(found) {
    found.frame.projector == settings.projector
      and found.frame.points.size == points_at(tolerance, figures, settings)
      and (found.coarsened_by is none) == (tolerance == settings.detail.fine)
  }

  claim every strokes: List<Stroke> {
    if result is some(found) and are_figures_of(figures, strokes, settings.gap) {
      is_dark_between(found.frame.points, strokes, settings.gap)
        and is_faithful(found, strokes, settings)
    }
  }

  spec venue = settings.projector.zones
  claim if result is some(found) and (every figure in figures { is_clear_figure(figure, venue) }) {
    stays_out(found.frame.points, venue)
  }

  detail = Detail { ..settings.detail, coarse: tolerance }
  proof too_many_never_fit(tolerance, figures, settings)
  (outlines, moved) = try coarsening.coarsen_all(figures, detail, settings.projector)
  frame = try tracing.trace(outlines, settings.projector, settings.gap)
  proof picture.clear_figures_are_lit_outside(frame.points, outlines, venue)
  prove every strokes: List<Stroke> {
    if are_figures_of(figures, strokes, settings.gap) {
      is_dark_between(frame.points, strokes, settings.gap)
    }
  } by {
    picture.only_connected_places_are_lit(frame.points, outlines, figures, strokes, settings.gap)
  }

  prove every strokes: List<Stroke>, limit: Tolerance {
    if are_figures_of(figures, strokes, settings.gap) and moved <= F64(limit) {
      keeps_to(frame.points, strokes, settings.gap, limit)
        and every stroke in strokes { is_drawn(stroke, frame.points, limit) }
    }
  } by {
    picture.lit_moves_keep_to_strokes(frame.points, outlines, figures, strokes, settings.gap, limit)
    picture.every_stroke_is_drawn(frame.points, outlines, figures, strokes, settings.gap, limit)
  }

  Plan { frame, coarsened_by: if tolerance > detail.fine { moved } else { none } }
}
