// Drawings and settings to generate, where the small distances that `samples.Sketch` lacks matter:
// ends that only just meet or miss, strokes shorter than the tolerance, and curves.
import colors
import ./chords { Detail }
import ./drawing { Stroke }
import ./geometry { Position }
import ./planning { Settings }
import ./projector { Degrees, Projector }
import ./samples { Few }

// Every setting but the budget.
pub data Rig {
  gap: Small,
  fine: Small,
  leeway: u8,
  max_step: MaxStep,
  corner_angle: Degrees,
  corner_dwell: Repeats,
  jump_dwell: Repeats,
}

pub type Small = Int where 0 <= it <= 40
pub type Repeats = Int where 0 <= it <= 5

pub table MaxStep | units: Int {
  unlimited       | 100_000
  long            | 1500
  middling        | 333
  short           | 47
}

// The budget has room for any doodles.
pub fn Rig.settings(self) -> Settings {
  Settings {
    projector: Projector {
      budget: 65535,
      max_step: @max_step.units,
      corner_angle: @corner_angle,
      corner_dwell: @corner_dwell,
      jump_dwell: @jump_dwell,
    },
    gap: @gap,
    detail: Detail { fine: 1 + @fine, coarse: 1 + @fine + @leeway },
  }
}

pub data Doodle { start: Start, shape: Shape, heading: Heading, importance: Few, is_backward: Bool }
pub type Doodles = List<Doodle> where it.size <= 8
pub type Heading = Int where 0 <= it <= 359

// Where a doodle starts, from the end of the one before.
pub type Start = touching | just_meeting(Heading) | just_missing(Heading) | apart(Few, Few)

pub type Shape =
  | arc(Radius, Sweep)
  | bends(Turns)
  | tick(Small)
  | bead(Small)  // a tiny closed triangle
  | ring(Radius)
  | dot

pub type Radius = Int where 1 <= it <= 600
pub type Sweep = Int where -360 <= it <= 360
pub type Turns = List<Turn> where it.size <= 3
pub type Turn = Int where -180 <= it <= 180

// Names each stroke by its place in the list. With few colors, chords can run across joints.
pub fn strokes_of(doodles: [Doodle], gap: Int, color_count: Int = 256) -> List<Stroke> {
  var strokes = List<Stroke>(), pen = geometry.home
  for index, doodle in doodles {
    var line = doodle.shape.line(doodle.start.from(pen, gap), doodle.heading)
    pen = line[line.size - 1]
    if doodle.is_backward { line.reverse() }
    color = colors.rgb(255, 0, u8(index % color_count))
    length = drawing.length_as_rounded(line)
    strokes.push(Stroke { name: "{index}", importance: doodle.importance, color, line, length })
  }

  strokes
}

pub fn Start.from(self, pen: Position, gap: Int) -> Position {
  match self {
    :touching => pen
    :just_meeting(heading) => at_edge_of_gap(pen, heading, gap, 0)
    :just_missing(heading) => at_edge_of_gap(pen, heading, gap, 1)
    :apart(x, y) => Position { x: 1000 * x, y: 1000 * y }
  }
}

// Goes as far up or down as the gap allows, and then `beyond` that.
fn at_edge_of_gap(pen: Position, heading: Int, gap: Int, beyond: Int) -> Position {
  across = moved(pen, heading, gap).x - pen.x
  up = (gap * gap - across * across).isqrt() + beyond
  Position { x: pen.x + across, y: if heading < 180 { pen.y + up } else { pen.y - up } }
}

fn Shape.line(self, start: Position, heading: Int) -> List<Position> {
  match self {
    :arc(radius, sweep) => arc(start, heading, radius, sweep)
    :ring(radius) => arc(start, heading, radius, 360) + [start]
    :bends(turns) => {
      var line: List<Position> = [start, moved(start, heading, 700)], facing = heading
      for turn in turns {
        facing += turn
        line.push(moved(line[line.size - 1], facing, 700))
      }

      line
    }
    :tick(length) => [start, moved(start, heading, length)]
    :bead(side) => [start, moved(start, heading, side), moved(start, heading + 60, side), start]
    :dot => [start]
  }
}

fn arc(start: Position, heading: Int, radius: Int, sweep: Int) -> List<Position> {
  center = moved(start, heading + 180, radius)
  [start] + List.filled_by(sweep.abs() / 8, i => {
    moved(center, heading + 8 * (i + 1) * sweep.sign(), radius)
  })
}

pub fn moved(from: Position, heading: Int, distance: Int) -> Position {
  angle = F64(heading).to_radians()
  Position {
    x: from.x + samples.rounded(F64(distance) * angle.cos()),
    y: from.y + samples.rounded(F64(distance) * angle.sin()),
  }
}
