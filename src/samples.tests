// Builders that the tests share.
import colors { Color }
import math { tau }
import ./chords { Detail }
import ./drawing { Figure, Stroke, Vertex }
import ./geometry { Position }
import ./planning { Settings }
import ./projector { Budget, Projector }

pub const red = colors.rgb(255, 0, 0)
pub const blue = colors.rgb(0, 0, 255)

pub fn with_budget(budget: Budget) -> Settings {
  Settings {
    projector: Projector { budget, max_step: 700 },
    gap: 0,
    detail: Detail { fine: 4, coarse: 100 },
  }
}

pub fn positions(pairs: [(Int, Int)]) -> List<Position> { pairs.map(((x, y)) => Position { x, y }) }

// A closed polygon of 360 sides, around the middle of the field.
pub fn circle(radius: F64) -> List<(Int, Int)> {
  List.filled_by(361, degree => {
    angle = tau * F64(degree) / 360.0
    (rounded(radius * angle.cos()), rounded(radius * angle.sin()))
  })
}

pub fn rounded(number: F64) -> Int { number.round().to_int() else panic("a sample is small") }

pub fn figure(pairs: [(Int, Int)], color: Color = red) -> Figure {
  positions(pairs).map(at => Vertex { at, color })
}

pub fn stroke(
  pairs: [(Int, Int)],
  name: Str = "",
  importance: Int = 0,
  color: Color = red,
) -> Stroke {
  line = positions(pairs)
  Stroke { name, importance, color, line, length: drawing.length_as_rounded(line) }
}

// A stroke to generate. Its grid is so coarse that ends often touch and ranks often tie.
pub data Sketch { cells: Cells, importance: Few }
pub type Cells = List<(Few, Few)> where 1 <= it.size <= 4
pub type Few = Int where -2 <= it <= 2

// Names each stroke by its place in the list, and gives it a color of its own.
pub fn strokes_of(sketches: [Sketch]) -> List<Stroke> {
  List.filled_by(sketches.size, index => {
    pairs = sketches[index].cells.map(((x, y)) => (x * 1000, y * 1000))
    stroke(
      pairs,
      "{index}",
      sketches[index].importance,
      colors.rgb(255, u8(index / 256), u8(index % 256)),
    )
  })
}
