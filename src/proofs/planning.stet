// A lemma about giving up on a drawing.
part of planning

// Both of the shortcuts by which a plan gives up early are safe.
proof fn too_many_never_fit(tolerance: Tolerance, figures: [Figure], settings: Settings) {
  spec projector = settings.projector
  spec detail = Detail { ..settings.detail, coarse: max(tolerance, settings.detail.fine) }
  spec outlines = outlines_of(figures, detail, projector)
  claim if figures.size > tracing.max_figures(projector)
      or coarsening.chord_count(outlines) > projector.budget {
    points_at(tolerance, figures, settings) > projector.budget
  }

  tracing.each_figure_and_edge_takes_points(outlines, projector, settings.gap)
}
