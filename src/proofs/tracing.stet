// Lemmas that what's been lit stays lit as points are added, and about how many points it takes.
part of tracing

proof fn edges_stay_drawn(before: [Point], after: [Point], figure: Figure, count: Int) {
  require before.is_prefix_of(after), every end in 0..count { draws_edge(before, figure, end) }
  claim every end in 0..count { draws_edge(after, figure, end) }
}

proof fn figures_stay_drawn(before: [Point], after: [Point], figures: [Figure]) {
  require before.is_prefix_of(after), every figure in figures { draws(before, figure) }
  claim every figure in figures { draws(after, figure) }
}

proof fn more_vertices_take_more(
  figure: Figure,
  fewer: Int,
  more: Int,
  projector: Projector,
  gap: Gap,
) {
  require 0 <= fewer <= more <= figure.size
  claim lit_points(figure, fewer, projector, gap) <= lit_points(figure, more, projector, gap)

  if fewer < more {
    more_vertices_take_more(figure, fewer, more - 1, projector, gap)
  }
}

proof fn more_figures_take_more(figures: [Figure], count: Int, projector: Projector, gap: Gap) {
  require 0 <= count <= figures.size
  claim points_through(figures[..count], projector, gap) <= points_through(figures, projector, gap)

  if count < figures.size {
    more_figures_take_more(figures[..figures.size - 1], count, projector, gap)
  }
}

pub proof fn each_figure_and_edge_takes_points(figures: [Figure], projector: Projector, gap: Gap) {
  require every figure in figures { drawing.has_no_repeats(figure) }

  spec points = points_through(figures, projector, gap)
  claim points > figures.size * (projector.jump_dwell + 3)
  claim points > figures.sum(figure => figure.size - 1)

  if figures.last() is some(last) {
    each_figure_and_edge_takes_points(figures[..figures.size - 1], projector, gap)
    each_vertex_takes_a_point(last, last.size, projector, gap)
  }
}

proof fn each_vertex_takes_a_point(figure: Figure, count: Int, projector: Projector, gap: Gap) {
  require 0 <= count <= figure.size, drawing.has_no_repeats(figure)
  claim lit_points(figure, count, projector, gap) >= count

  if count > 0 { each_vertex_takes_a_point(figure, count - 1, projector, gap) }
}
