// Lemmas that carry each stroke through ordering, coarsening and tracing.
part of picture

proof fn edge_may_be_lit(a: Position, b: Position, figures: [Figure], strokes: [Stroke], gap: Int) {
  require is_along(a, b, figures), every figure in figures { is_connected(figure, strokes, gap) }
  claim may_be_lit(a, b, strokes, gap)
}

// Whether the figures have all of the strokes, and add only gaps between ends that touch.
pub spec fn are_figures_of(figures: [Figure], strokes: [Stroke], gap: Int) -> Bool {
  opaque
  (every figure in figures {
    follows_strokes(figure, strokes, gap) and is_connected(figure, strokes, gap)
  })
    and every stroke in strokes {
      any figure in figures { holds_stroke(figure, stroke) }
    }
}

pub spec fn are_outlines_of(outlines: [Figure], figures: [Figure], limit: Int) -> Bool {
  outlines.size == figures.size
    and every i in 0..figures.size { is_outline_of(outlines[i], figures[i], limit) }
}

pub proof fn ordering_keeps_the_strokes(
  joined: [Figure],
  ordered: [Figure],
  strokes: [Stroke],
  gap: Int,
) {
  require every figure in joined {
    follows_strokes(figure, strokes, gap) and is_connected(figure, strokes, gap)
  }

  require every stroke in strokes {
    any figure in joined { holds_stroke(figure, stroke) }
  }

  require every figure in joined {
    any turned in ordered { is_same_shape(turned, figure) }
  }

  require every turned in ordered {
    any figure in joined { is_same_shape(turned, figure) }
  }

  claim are_figures_of(ordered, strokes, gap)

  prove every turned in ordered {
    follows_strokes(turned, strokes, gap) and is_connected(turned, strokes, gap)
  } by {
    if joined.first_where(figure => is_same_shape(turned, figure)) is some(figure) {
      same_shape_follows_strokes(turned, figure, strokes, gap)
      part_stays_connected(turned, figure, strokes, gap)
    }
  }

  prove every stroke in strokes {
    any turned in ordered { holds_stroke(turned, stroke) }
  } by {
    if joined.first_where(figure => holds_stroke(figure, stroke)) is some(figure) {
      if ordered.first_where(turned => is_same_shape(turned, figure)) is some(turned) {
        same_shape_holds_stroke(turned, figure, stroke)
      }
    }
  }
}

// Ordering and coarsening only pick among a figure's vertices, so it stays connected.
proof fn part_stays_connected(part: Figure, whole: Figure, strokes: [Stroke], gap: Int) {
  require drawing.is_part_of(part, whole), is_connected(whole, strokes, gap)
  claim is_connected(part, strokes, gap)
}

pub proof fn only_connected_places_are_lit(
  points: [Point],
  outlines: [Figure],
  figures: [Figure],
  strokes: [Stroke],
  gap: Int,
) {
  require is_lit_only_along(points, outlines), are_figures_of(figures, strokes, gap)
  require outlines.size == figures.size
  require every i in 0..figures.size { drawing.is_part_of(outlines[i], figures[i]) }
  claim is_dark_between(points, strokes, gap)

  prove every i in 1..points.size {
    if points[i].beam is not none { may_be_lit(points[i - 1].at, points[i].at, strokes, gap) }
  } by {
    edge_may_be_lit(points[i - 1].at, points[i].at, outlines, strokes, gap)
  }
}

proof fn same_shape_follows_strokes(turned: Figure, figure: Figure, strokes: [Stroke], gap: Int) {
  require is_same_shape(turned, figure), follows_strokes(figure, strokes, gap)
  claim follows_strokes(turned, strokes, gap)

  prove every i in 1..turned.size {
    joining.is_hop(turned[i - 1].at, turned[i].at, strokes, gap)
  } by {
    if turned[i - 1].at != turned[i].at {
      edge_is_a_hop(figure, turned[i - 1], turned[i], strokes, gap)
    }
  }
}

proof fn edge_is_a_hop(figure: Figure, a: Vertex, b: Vertex, strokes: [Stroke], gap: Int) {
  require drawing.has_edge(figure, a, b), follows_strokes(figure, strokes, gap)
  claim joining.is_hop(a.at, b.at, strokes, gap)
}

proof fn same_shape_holds_stroke(turned: Figure, figure: Figure, stroke: Stroke) {
  require is_same_shape(turned, figure), holds_stroke(figure, stroke)
  claim holds_stroke(turned, stroke)

  prove drawing.lies_on(turned, figure) and drawing.lies_on(figure, turned)
}

pub proof fn lit_moves_keep_to_strokes(
  points: [Point],
  outlines: [Figure],
  figures: [Figure],
  strokes: [Stroke],
  gap: Int,
  limit: Tolerance,
) {
  require is_lit_only_along(points, outlines), are_outlines_of(outlines, figures, limit)
  require are_figures_of(figures, strokes, gap)
  claim keeps_to(points, strokes, gap, limit)

  prove every i in 1..points.size {
    if points[i].beam is not none {
      is_on_chord(points[i - 1].at, points[i].at, strokes, gap, limit)
    }
  } by {
    spec (a, b) = (points[i - 1].at, points[i].at)
    prove every place in 0..outlines.size {
      every end in 0..outlines[place].size {
        if tracing.is_on_edge(a, outlines[place], end)
            and tracing.is_on_edge(b, outlines[place], end) {
          is_on_chord(a, b, strokes, gap, limit)
        }
      }
    } by {
      edge_is_a_chord(a, b, outlines[place], end, figures[place], strokes, gap, limit)
    }
  }
}

proof fn edge_is_a_chord(
  a: Position,
  b: Position,
  outline: Figure,
  end: Int,
  figure: Figure,
  strokes: [Stroke],
  gap: Int,
  limit: Tolerance,
) {
  require tracing.is_on_edge(a, outline, end), tracing.is_on_edge(b, outline, end)
  require is_outline_of(outline, figure, limit), follows_strokes(figure, strokes, gap)
  claim is_on_chord(a, b, strokes, gap, limit)

  spec (from, to) = (outline[max(end - 1, 0)].at, outline[end].at)
  if end == 0 {
    run_makes_a_chord(a, b, figure[..1], from, to, strokes, gap, limit)
  } else {
    prove coarsening.is_chord_of(from, to, figure, limit)
    prove every first in 0..figure.size {
      every last in first..figure.size {
        if hugs(figure[first..last + 1], from, to, limit) { is_on_chord(a, b, strokes, gap, limit) }
      }
    }
  }
}

proof fn run_makes_a_chord(
  a: Position,
  b: Position,
  run: Figure,
  from: Position,
  to: Position,
  strokes: [Stroke],
  gap: Int,
  limit: Int,
) {
  require follows_strokes(run, strokes, gap), hugs(run, from, to, limit)
  require is_on_line(a, from, to), is_on_line(b, from, to)
  claim is_on_chord(a, b, strokes, gap, limit)
}

pub proof fn every_stroke_is_drawn(
  points: [Point],
  outlines: [Figure],
  figures: [Figure],
  strokes: [Stroke],
  gap: Int,
  limit: Tolerance,
) {
  require every outline in outlines { draws(points, outline) }
  require are_outlines_of(outlines, figures, limit), are_figures_of(figures, strokes, gap)
  claim every stroke in strokes { is_drawn(stroke, points, limit) } by {
    if figures.find_where(figure => holds_stroke(figure, stroke)) is some(place) {
      held_stroke_is_drawn(points, outlines[place], figures[place], stroke, limit)
    }
  }
}

proof fn held_stroke_is_drawn(
  points: [Point],
  outline: Figure,
  figure: Figure,
  stroke: Stroke,
  limit: Tolerance,
) {
  require draws(points, outline),
    is_outline_of(outline, figure, limit),
    holds_stroke(figure, stroke)
  claim is_drawn(stroke, points, limit)

  if not stroke.is_dot() {
    prove every i in 1..stroke.line.size {
      if stroke.line[i - 1] != stroke.line[i] {
        shows(points, stroke.line[i - 1], stroke.line[i], stroke.color, limit)
      }
    } by {
      edge_is_shown(points, outline, figure, vertex_of(stroke, i - 1), vertex_of(stroke, i), limit)
    }
  }
}

proof fn edge_is_shown(
  points: [Point],
  outline: Figure,
  figure: Figure,
  a: Vertex,
  b: Vertex,
  limit: Int,
) {
  require draws(points, outline), is_outline_of(outline, figure, limit)
  require drawing.has_edge(figure, a, b), a.at != b.at, a.color == b.color
  claim shows(points, a.at, b.at, a.color, limit)
}

pub proof fn ordering_keeps_figures_clear(joined: [Figure], ordered: [Figure], venue: [Zone]) {
  require every turned in ordered {
    any figure in joined { is_same_shape(turned, figure) }
  }

  claim every turned in ordered {
    if (every figure in joined { is_clear_figure(figure, venue) }) {
      is_clear_figure(turned, venue)
    }
  } by {
    if joined.first_where(figure => is_same_shape(turned, figure)) is some(figure) {
      same_shape_is_clear(turned, figure, venue)
    }
  }
}

proof fn same_shape_is_clear(turned: Figure, figure: Figure, venue: [Zone]) {
  require is_same_shape(turned, figure), is_clear_figure(figure, venue)
  claim is_clear_figure(turned, venue)

  prove every end in 0..figure.size {
    is_clear(figure[end].at, figure[max(end - 1, 0)].at, venue)
      and is_clear(figure[end].at, figure[end].at, venue)
  } by {
    zones.clear_either_way(figure[max(end - 1, 0)].at, figure[end].at, venue)
  }
}

pub proof fn clear_figures_are_lit_outside(points: [Point], figures: [Figure], venue: [Zone]) {
  require is_lit_only_along(points, figures)
  claim if (every figure in figures { is_clear_figure(figure, venue) }) {
    stays_out(points, venue)
  } by {
    prove every i in 1..points.size {
      if points[i].beam is not none {
        every zone in venue { is_apart(points[i - 1].at, points[i].at, zone, 0) }
      }
    } by {
      move_along_clear_figures_keeps_out(points[i - 1].at, points[i].at, figures, venue)
    }
  }
}

proof fn move_along_clear_figures_keeps_out(
  a: Position,
  b: Position,
  figures: [Figure],
  venue: [Zone],
) {
  require is_along(a, b, figures), every figure in figures { is_clear_figure(figure, venue) }
  claim every zone in venue { is_apart(a, b, zone, 0) }

  prove every figure in figures {
    every end in 0..figure.size {
      if tracing.is_on_edge(a, figure, end) and tracing.is_on_edge(b, figure, end) {
        every zone in venue { is_apart(a, b, zone, 0) }
      }
    }
  } by {
    zones.rounded_move_keeps_out(a, b, figure[max(end - 1, 0)].at, figure[end].at, venue)
  }
}

// Points that keep out of the zones' mirror images keep out of the zones once they're flipped.
pub proof fn mirror_image_stays_out(
  image: [Point],
  points: [Point],
  projector: Projector,
  flip: Flip,
) {
  require is_mirror_image(image, points, flip), stays_out(points, projector.flipped(flip).zones)
  claim stays_out(image, projector.zones)

  prove every i in 1..points.size {
    every k in 0..projector.zones.size {
      if points[i].beam is not none {
        is_apart(image[i - 1].at, image[i].at, projector.zones[k], 0)
      }
    }
  } by {
    zones.images_are_apart(
      image[i - 1].at,
      image[i].at,
      points[i - 1].at,
      points[i].at,
      projector.zones[k],
      flip,
    )
  }
}
