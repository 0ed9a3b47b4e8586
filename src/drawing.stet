// What a designer drew, in the projector's coordinates.
import colors { Color }
import ./geometry { Position }

pub data Drawing { strokes: List<Stroke> = [], omissions: List<Omission> = [] }

// Something in a drawing that can't be traced with any budget.
pub data Omission { name: Text, reason: Reason }

pub table Reason | words: Str {
  no_stroke      | "it has no stroke"
  black          | "its stroke is black or transparent"
  no_length      | "it has no length, and no round or square cap"
  not_a_shape    | "it has to be converted to paths"
}

// A curve arrives here as many short lines. A single position is a dot.
pub type Polyline = List<Position> where it.size > 0

// One unbroken line of one color.
pub data Stroke { name: Text, importance: Int, color: Color, line: Polyline }

pub fn Stroke.first(self) -> Position { @line[0] }
pub fn Stroke.last(self) -> Position { @line[@line.size - 1] }
pub fn Stroke.is_dot(self) -> Bool { @line.all(at => at == @line[0]) }

pub fn Stroke.length(self) -> F64 {
  var total = 0.0
  for i in 1..@line.size { total += @line[i - 1].distance(@line[i]) }
  total
}

pub data Vertex { at: Position, color: Color }

// Touching strokes, end to end, which the beam traces without going dark. Each edge has the color
// of the vertex that it leads to. A joint keeps the ends of both strokes, so neighbors may
// coincide.
pub type Figure = List<Vertex> where it.size > 0

// The turn at a vertex, in degrees. It's none at either end, and at a repeat of the vertex before.
pub fn turn_at(vertices: [Vertex], index: Size) -> F64? {
  from = try vertices.get(index - 1)
  corner = vertices[index].at
  if from.at == corner { return none }
  to = try vertices[index..].first_where(vertex => vertex.at != corner)
  geometry.turn_degrees(from.at, corner, to.at)
}

pub spec fn is_part_of(part: Figure, whole: Figure) -> Bool {
  every vertex in part { whole.has(vertex) }
}
