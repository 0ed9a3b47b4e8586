// What a designer drew, in the projector's coordinates.
import colors { Color }
import vectors { Vec2, vec2 }
import ./geometry { Position }
import ./zones { Zone, is_clear }

pub data Drawing {
  strokes: List<Stroke> = [],
  omissions: List<Omission> = [],
  cuts: List<Cut> = [],
}

// A shape that zones took something from. Their names are in the zone file's order.
pub data Cut { name: Text, zones: List<Text>, is_removed: Bool }

// Something in a drawing that can't be traced with any budget.
pub data Omission { name: Text, reason: Reason }

pub table Reason | words: Str {
  no_stroke      | "it has no stroke"
  black          | "its stroke is black or transparent"
  no_width       | "its stroke has no width"
  no_length      | "it has no length, and no round or square cap"
  not_a_shape    | "it has to be converted to paths"
  markers        | "they have to be converted to paths"
}

// A curve arrives here as many short lines. A single position is a dot.
pub type Polyline = List<Position> where it.size > 0

// In thousandths of a unit. It's measured before a line's positions are rounded, since rounding
// changes it by an amount that depends on where the line lies and how it's turned. Zones cut a
// line after that, so the pieces that they leave are measured as rounded.
pub type Length = Int

// One unbroken line of one color.
pub data Stroke { name: Text, importance: Int, color: Color, line: Polyline, length: Length }

pub fn Stroke.first(self) -> Position { @line[0] }
pub fn Stroke.last(self) -> Position { @line[@line.size - 1] }
pub fn Stroke.is_dot(self) -> Bool { @line.all(at => at == @line[0]) }

pub fn length_through(places: [Vec2<F64>]) -> Length {
  var total = 0.0
  for i in 1..places.size { total += (places[i] - places[i - 1]).length() }
  (1000.0 * total).round().to_int() else panic("the places are in the field")
}

// For a line that's only known as rounded.
pub fn length_as_rounded(line: Polyline) -> Length {
  length_through(line.map(at => vec2(F64(at.x), F64(at.y))))
}

pub data Vertex { at: Position, color: Color }

// Touching strokes, end to end, which the beam traces without going dark. Each edge has the color
// of the vertex that it leads to. A joint keeps the ends of both strokes, so neighbors may
// coincide.
pub type Figure = List<Vertex> where it.size > 0

// The turn at a vertex, in degrees. It's none at either end, and at a repeat of the vertex before.
pub fn turn_at(vertices: [Vertex], index: Size) -> F64? {
  from = try vertices.get(index - 1)
  corner = vertices[index].at
  if from.at == corner { return none }
  to = try vertices[index..].first_where(vertex => vertex.at != corner)
  geometry.turn_degrees(from.at, corner, to.at)
}

pub spec fn is_part_of(part: Figure, whole: Figure) -> Bool {
  every vertex in part { whole.has(vertex) }
}

pub spec fn has_no_repeats(figure: [Vertex]) -> Bool {
  every i in 1..figure.size { figure[i - 1].at != figure[i].at }
}

// Whether two vertices are neighbors, in either order.
pub spec fn has_edge(figure: [Vertex], a: Vertex, b: Vertex) -> Bool {
  opaque
  any i in 1..figure.size {
    (figure[i - 1] == a and figure[i] == b) or (figure[i - 1] == b and figure[i] == a)
  }
}

// Whether `whole` has each of the vertices of `part`, and each of its edges that has a length.
pub spec fn lies_on(part: Figure, whole: Figure) -> Bool {
  is_part_of(part, whole) and every i in 1..part.size {
    part[i - 1].at == part[i].at or has_edge(whole, part[i - 1], part[i])
  }
}

pub spec fn is_same_shape(a: Figure, b: Figure) -> Bool {
  opaque
  lies_on(a, b) and lies_on(b, a)
}

pub spec fn vertex_of(stroke: Stroke, index: Int) -> Vertex {
  Vertex { at: stroke.line.get(index) else stroke.line[0], color: stroke.color }
}

// Whether the figure has each of the stroke's edges, in its color. A dot has to be all of it.
pub spec fn holds_stroke(figure: [Vertex], stroke: Stroke) -> Bool {
  opaque
  if stroke.is_dot() {
    every vertex in figure { vertex == vertex_of(stroke, 0) }
  } else {
    every i in 1..stroke.line.size {
      stroke.line[i - 1] == stroke.line[i]
        or has_edge(figure, vertex_of(stroke, i - 1), vertex_of(stroke, i))
    }
  }
}

// Whether the line's first position keeps out of the zones, and each of its edges.
pub spec fn is_clear_line(line: [Position], venue: [Zone]) -> Bool {
  every end in 0..line.size { is_clear(line[max(end - 1, 0)], line[end], venue) }
}

pub spec fn are_clear(strokes: [Stroke], venue: [Zone]) -> Bool {
  every stroke in strokes { is_clear_line(stroke.line, venue) }
}

pub spec fn is_clear_figure(figure: [Vertex], venue: [Zone]) -> Bool {
  opaque
  every end in 0..figure.size { is_clear(figure[max(end - 1, 0)].at, figure[end].at, venue) }
}
