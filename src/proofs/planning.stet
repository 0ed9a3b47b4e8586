// Lemmas about tracing a draft, and about giving up on a drawing.
part of planning

spec fn is_draft_of(draft: Draft, figures: [Figure], settings: Settings) -> Bool {
  Draft { pass, tolerance, outlines, straying, .. } = draft
  venue = settings.projector.zones
  points_needed(outlines, settings.projector, settings.gap)
      == points_at(tolerance, pass, figures, settings)
    and settings.detail.fine <= tolerance
    and straying <= F64(tolerance)
    and tolerance <= settings.detail.coarse
    and outlines.size == figures.size
    and (every i in 0..figures.size { is_part_of(outlines[i], figures[i]) })
    and (every i in 0..figures.size {
      if is_clear_figure(figures[i], venue) { is_clear_figure(outlines[i], venue) }
    })
    and every limit: Tolerance {
      if straying <= F64(limit) { are_outlines_of(outlines, figures, limit) }
    }
}

spec fn is_traced(draft: Draft, settings: Settings) -> Bool {
  draft.frame is some(frame)
    and frame.projector == settings.projector
    and frame.points.size == points_needed(draft.outlines, settings.projector, settings.gap)
    and is_lit_only_along(frame.points, draft.outlines)
    and every outline in draft.outlines { draws(frame.points, outline) }
}

proof fn traced_draft_keeps_the_rules(
  points: [Point],
  draft: Draft,
  figures: [Figure],
  strokes: [Stroke],
  settings: Settings,
) {
  spec (outlines, gap, venue) = (draft.outlines, settings.gap, settings.projector.zones)

  require is_draft_of(draft, figures, settings), are_figures_of(figures, strokes, gap)
  require is_lit_only_along(points, outlines), every outline in outlines { draws(points, outline) }

  claim is_dark_between(points, strokes, gap)
  claim if (every figure in figures { is_clear_figure(figure, venue) }) { stays_out(points, venue) }
  claim every limit: Tolerance {
    if draft.straying <= F64(limit) {
      keeps_to(points, strokes, gap, limit)
        and every stroke in strokes { is_drawn(stroke, points, limit) }
    }
  } by {
    picture.lit_moves_keep_to_strokes(points, outlines, figures, strokes, gap, limit)
    picture.every_stroke_is_drawn(points, outlines, figures, strokes, gap, limit)
  }

  picture.only_connected_places_are_lit(points, outlines, figures, strokes, gap)
  picture.clear_figures_are_lit_outside(points, outlines, venue)
}

// Both of the ways in which a plan gives up early are safe.
proof fn too_many_never_fit(
  tolerance: Tolerance,
  pass: Pass,
  figures: [Figure],
  settings: Settings,
) {
  spec projector = settings.projector
  spec detail = Detail { ..settings.detail, coarse: max(tolerance, settings.detail.fine) }
  spec outlines = outlines_of(figures, pass, detail, projector)
  claim if figures.size > tracing.max_figures(projector)
      or coarsening.chord_count(outlines) > projector.budget {
    points_at(tolerance, pass, figures, settings) > projector.budget
  }

  tracing.each_figure_and_edge_takes_points(outlines, projector, settings.gap)
}
