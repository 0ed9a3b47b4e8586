// Draws all of a set of strokes, as finely as the budget allows.
import ./chords { Detail, Tolerance }
import ./coarsening { Pass, outlines_of }
import ./drawing { Figure, Stroke, are_clear, is_clear_figure, is_part_of }
import ./joining { Gap }
import ./ordering
import ./picture { are_figures_of, are_outlines_of, is_dark_between, is_drawn, keeps_to, stays_out }
import ./projector { Projector }
import ./tracing { Frame, Point, count_points, draws, is_lit_only_along, points_needed }

part proofs/planning

pub data Settings { projector: Projector, gap: Gap, detail: Detail }

// `coarsened_by` is how far curves were moved, or none if the finest detail fitted.
pub data Plan { frame: Frame, coarsened_by: F64? }

// How a try finds out whether its points are within the budget. Both give the same answer, but
// counting first would only slow down a frame that's going to be traced.
type Method = counting | tracing

// A try that fitted. `straying` is how far its outlines are from their figures, and `frame` is none
// if their points were only counted.
type Draft {
  pass: Pass,
  tolerance: Tolerance,
  outlines: List<Figure>,
  straying: F64,
  frame: Frame?,
}

// Coarsens the strokes until they fit, and smooths their ripples too if that isn't enough. Returns
// none if they still don't fit.
pub fn plan(strokes: [Stroke], settings: Settings) -> Plan? {
  claim if result is some(found) { found.frame.projector == settings.projector }
  claim if result is some(found) { is_dark_between(found.frame.points, strokes, settings.gap) }
  claim if result is some(found) { is_faithful(found, strokes, settings) }
  claim if result is some(found) and are_clear(strokes, settings.projector.zones) {
    stays_out(found.frame.points, settings.projector.zones)
  }

  // It takes the finest tolerance at which the points fit, and gives up only if there's none.
  claim if ordering.order(
    joining.join(strokes, settings.gap, settings.projector.zones)
  ) returns tour {
    is_finest_plan(result, pass_needed(tour, settings), tour, settings)
  }

  claim if strokes.is_empty() { result is not none }

  figures = try tour_of(strokes, settings)
  var draft = try first_fit(:tracing, figures, settings)

  // Smoothing has only been counted at the coarsest tolerance so far.
  if draft.pass is :smoothing {
    draft = try finest_fit(:smoothing, :tracing, figures, settings)
  }

  frame = try draft.frame
  proof traced_draft_keeps_the_rules(frame.points, draft, figures, strokes, settings)
  is_coarsened = draft.tolerance > settings.detail.fine
  Plan { frame, coarsened_by: if is_coarsened { draft.straying } else { none } }
}

// Whether the strokes have a plan. Their points are only counted, which takes no longer for 65,535
// of them than for a few.
pub fn fits(strokes: [Stroke], settings: Settings) -> Bool {
  claim if plan(strokes, settings) returns outcome { result == (outcome is not none) }

  tour_of(strokes, settings) is some(figures)
    and first_fit(:counting, figures, settings) is not none
}

// Joins and orders the strokes. A large drawing is planned many times, so this gives up early if
// it has too many figures to fit.
fn tour_of(strokes: [Stroke], settings: Settings) -> List<Figure>? {
  spec venue = settings.projector.zones
  claim if result is some(figures) { are_figures_of(figures, strokes, settings.gap) }
  claim if result is some(figures) and are_clear(strokes, venue) {
    every figure in figures { is_clear_figure(figure, venue) }
  }

  claim if ordering.order(joining.join(strokes, settings.gap, venue)) returns tour {
    if result is some(figures) {
      identical(figures, tour)
    } else {
      every tried: Tolerance, pass: Pass { not fits_at(tried, pass, tour, settings) }
    }
  }

  joined = joining.join(strokes, settings.gap, settings.projector.zones)
  if joined.size > tracing.max_figures(settings.projector) {
    prove every figures: List<Figure>, tried: Tolerance, pass: Pass {
      if figures.size == joined.size { not fits_at(tried, pass, figures, settings) }
    } by {
      too_many_never_fit(tried, pass, figures, settings)
    }

    return none
  }

  ordered = ordering.order(joined)
  proof picture.ordering_keeps_the_strokes(joined, ordered, strokes, settings.gap)
  proof picture.ordering_keeps_figures_clear(joined, ordered, venue)
  ordered
}

// This is what it is to fit: at any tolerance as drawn, or else at the coarsest once smoothed.
fn first_fit(method: Method, figures: [Figure], settings: Settings) -> Draft? {
  finest_fit(:plain, method, figures, settings)
    else draft_at(settings.detail.coarse, :smoothing, :counting, figures, settings)
}

// Doubles the tolerance until the figures fit. Returns none if they don't at the coarsest.
fn finest_fit(pass: Pass, method: Method, figures: [Figure], settings: Settings) -> Draft? {
  claim result?.tolerance == finest_from(settings.detail.fine, pass, figures, settings)
  claim if result is some(draft) { draft.pass == pass and is_draft_of(draft, figures, settings) }
  claim if result is some(draft) and method is :tracing { is_traced(draft, settings) }

  Detail { fine, coarse } = settings.detail
  var tolerance = fine
  loop {
    invariant finest_from(fine, pass, figures, settings)
      == finest_from(tolerance, pass, figures, settings)

    if draft_at(tolerance, pass, method, figures, settings) is some(found) { return found }
    if tolerance == coarse { return none }
    tolerance = min(2 * tolerance, coarse)
  }
}

// Returns none if its points are over the budget.
fn draft_at(
  tolerance: Tolerance,
  pass: Pass,
  method: Method,
  figures: [Figure],
  settings: Settings,
) -> Draft? {
  proved require settings.detail.fine <= tolerance <= settings.detail.coarse
  claim (result is not none) == fits_at(tolerance, pass, figures, settings)
  claim if result is some(draft) {
    draft.pass == pass and draft.tolerance == tolerance and is_draft_of(draft, figures, settings)
  }

  claim if result is some(draft) and method is :tracing { is_traced(draft, settings) }

  Settings { projector, gap, .. } = settings
  detail = Detail { ..settings.detail, coarse: tolerance }
  proof too_many_never_fit(tolerance, pass, figures, settings)
  (outlines, straying) = try coarsening.coarsen_all(figures, pass, detail, projector)
  var frame: Frame? = none
  match method {
    :counting => if count_points(outlines, projector, gap) > projector.budget { return none }
    :tracing => frame = try tracing.trace(outlines, projector, gap)
  }

  Draft { pass, tolerance, outlines, straying, frame }
}

// Whether the frame shows all of the strokes and nothing else, as closely as it says that it does.
pub spec fn is_faithful(found: Plan, strokes: [Stroke], settings: Settings) -> Bool {
  opaque
  straying = found.coarsened_by else F64(settings.detail.fine)
  straying <= F64(settings.detail.coarse) and every limit: Tolerance {
    if straying <= F64(limit) {
      keeps_to(found.frame.points, strokes, settings.gap, limit)
        and every stroke in strokes { is_drawn(stroke, found.frame.points, limit) }
    }
  }
}

// `finest`, twice that and so on, and last `coarsest`.
pub spec fn tolerances(finest: Tolerance, coarsest: Tolerance) -> [Tolerance] {
  decreases coarsest - finest
  claim result.has(coarsest)

  if finest >= coarsest { return [coarsest] }
  [finest] + tolerances(min(2 * finest, coarsest), coarsest)
}

// The points that the figures take at one tolerance, counted to the end whatever the budget.
pub spec fn points_at(
  tolerance: Tolerance,
  pass: Pass,
  figures: [Figure],
  settings: Settings,
) -> Int {
  opaque
  detail = Detail { ..settings.detail, coarse: max(tolerance, settings.detail.fine) }
  outlines = outlines_of(figures, pass, detail, settings.projector)
  points_needed(outlines, settings.projector, settings.gap)
}

pub spec fn fits_at(
  tolerance: Tolerance,
  pass: Pass,
  figures: [Figure],
  settings: Settings,
) -> Bool {
  points_at(tolerance, pass, figures, settings) <= settings.projector.budget
}

// The first tolerance that fits, as they double from `least`.
pub spec fn finest_from(
  least: Tolerance,
  pass: Pass,
  figures: [Figure],
  settings: Settings,
) -> Tolerance? {
  tolerances(least, settings.detail.coarse)
    .first_where(tried => fits_at(tried, pass, figures, settings))
}

pub spec fn is_finest_plan(
  outcome: Plan?,
  pass: Pass,
  figures: [Figure],
  settings: Settings,
) -> Bool {
  finest = finest_from(settings.detail.fine, pass, figures, settings) else return outcome is none
  outcome is some(found)
    and found.frame.points.size == points_at(finest, pass, figures, settings)
    and (found.coarsened_by is none) == (finest == settings.detail.fine)
}

// Figures are smoothed if they fit at no tolerance as they are, but do at the coarsest that way.
pub spec fn pass_needed(figures: [Figure], settings: Settings) -> Pass {
  needs_smoothing = is_finest_plan(none, :plain, figures, settings)
    and fits_at(settings.detail.coarse, :smoothing, figures, settings)
  if needs_smoothing { :smoothing } else { :plain }
}
