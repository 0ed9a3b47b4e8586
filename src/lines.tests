// Compares the straight lines that were drawn with those that are lit.
import colors { Color }
import ./geometry { Position }
import ./samples { red }
import ./tracing { Frame }

pub data Line { from: Position, to: Position, color: Color }

// The first edge is just the first position, so a dot has one too.
pub fn edges_of(positions: [Position], color: Color = red) -> List<Line> {
  List.filled_by(positions.size, i => {
    Line { from: positions[max(i - 1, 0)], to: positions[i], color }
  })
}

pub fn lit_moves(frame: Frame) -> List<Line> {
  var moves = List<Line>()
  for i, point in frame.points {
    if point.beam is some(color) {
      moves.push(Line { from: frame.points[i - 1].at, to: point.at, color })
    }
  }

  moves
}

pub fn Line.passes(self, at: Position, reach: F64) -> Bool {
  at.distance_squared_to_line(@from, @to) <= reach * reach
}

// Whether the ends and the middle of each of `others` are within `reach` of a line of its color.
pub fn covers(lines: [Line], others: [Line], reach: F64) -> Bool {
  others.all(other => {
    middle = Position { x: (other.from.x + other.to.x) / 2, y: (other.from.y + other.to.y) / 2 }
    [other.from, middle, other.to].all(at => {
      lines.any(line => line.color == other.color and line.passes(at, reach))
    })
  })
}
