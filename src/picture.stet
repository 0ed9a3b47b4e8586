// The rules about where a frame's points put light, which planning is proved to keep.
import colors { Color }
import ./chords { Tolerance, hugs }
import ./coarsening { is_outline_of }
import ./drawing { Figure, Stroke, Vertex, holds_stroke, is_clear_figure, is_same_shape, vertex_of }
import ./flipping { Flip }
import ./geometry { Position, is_near }
import ./joining { are_connected, follows_strokes, is_connected }
import ./projector { Projector }
import ./stepping { is_on_line }
import ./tracing { Point, draws, is_along, is_lit_only_along, is_mirror_image, lights }
import ./zones { Zone, is_apart, is_clear }

part proofs/picture

// Whether every lit move is on a straight line between two connected places in the drawing.
pub spec fn is_dark_between(points: [Point], strokes: [Stroke], gap: Int) -> Bool {
  every i in 1..points.size {
    if points[i].beam is not none { may_be_lit(points[i - 1].at, points[i].at, strokes, gap) }
  }
}

pub spec fn may_be_lit(a: Position, b: Position, strokes: [Stroke], gap: Int) -> Bool {
  opaque
  any from: Position, to: Position {
    are_connected(from, to, strokes, gap) and is_on_line(a, from, to) and is_on_line(b, from, to)
  }
}

// Whether no lit move touches a zone.
pub spec fn stays_out(points: [Point], venue: [Zone]) -> Bool {
  every i in 1..points.size {
    if points[i].beam is not none {
      every zone in venue { is_apart(points[i - 1].at, points[i].at, zone, 0) }
    }
  }
}

// Whether every lit move keeps within `limit` of the strokes, or of a gap between touching ends.
pub spec fn keeps_to(points: [Point], strokes: [Stroke], gap: Int, limit: Int) -> Bool {
  every i in 1..points.size {
    if points[i].beam is not none {
      is_on_chord(points[i - 1].at, points[i].at, strokes, gap, limit)
    }
  }
}

// A line across the mouth of a U isn't such a chord, since the path between its ends strays from
// it.
pub spec fn is_on_chord(a: Position, b: Position, strokes: [Stroke], gap: Int, limit: Int) -> Bool {
  opaque
  any path: Figure, from: Position, to: Position {
    follows_strokes(path, strokes, gap)
      and hugs(path, from, to, limit)
      and is_on_line(a, from, to)
      and is_on_line(b, from, to)
  }
}

pub spec fn is_drawn(stroke: Stroke, points: [Point], limit: Int) -> Bool {
  opaque
  line = stroke.line
  if stroke.is_dot() { return shows(points, line[0], line[0], stroke.color, limit) }
  every i in 1..line.size {
    line[i - 1] == line[i] or shows(points, line[i - 1], line[i], stroke.color, limit)
  }
}

// Whether both positions, and so all between them, are near one line that's lit in this color.
pub spec fn shows(points: [Point], a: Position, b: Position, color: Color, limit: Int) -> Bool {
  opaque
  any from: Position, to: Position {
    lights(points, from, to, color) and is_near(a, from, to, limit) and is_near(b, from, to, limit)
  }
}
