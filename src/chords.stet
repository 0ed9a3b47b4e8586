// Decides whether a straight chord may stand for a run of a figure's vertices.
import ./drawing { Vertex }
import ./geometry { Position, is_near }
import ./zones { Zone, is_clear }

// The farthest that a chord may pass from a vertex that it skips.
pub type Tolerance = Int where 1 <= it <= 65535

// Across an arc of 45 degrees, the arc bulges by a tenth of the chord. Cutting deeper would turn a
// small circle into a square, and spend what was saved on dwelling at its corners.
const max_bulge = 0.1

// A chord may always stray by `fine`, and by `coarse` if it keeps the curve's shape.
pub data Detail { fine: Tolerance, coarse: Tolerance } where fine <= coarse

// How far a chord of this length may stray.
pub fn Detail.leeway(self, length: F64) -> F64 {
  (max_bulge * length).clamp(F64(@fine), F64(@coarse))
}

// The line between a run's ends. `straying` is the farthest that the run goes from it.
pub data Chord { from: Position, to: Position, straying: F64, has_one_color: Bool }

pub inline fn Chord.across(run: [Vertex]) -> Chord {
  require run.size >= 2

  Chord {
    from: run[0].at,
    to: run[run.size - 1].at,
    straying: straying(run),
    has_one_color: run[1..].all(vertex => vertex.color == run[1].color),
  }
}

// Whether it keeps its run's color and shape, and keeps out of the zones.
pub inline fn Chord.is_allowed(self, detail: Detail, venue: [Zone]) -> Bool {
  claim if result { not @overreaches(detail) and is_clear(@from, @to, venue) }

  @has_one_color
    and @straying <= detail.leeway(@from.distance(@to))
    and zones.allow(venue, @from, @to)
}

// Whether it would be refused however long it was.
pub inline fn Chord.overreaches(self, detail: Detail) -> Bool {
  not @has_one_color or @straying > F64(detail.coarse)
}

// How far the run's vertices are from the chord between its ends.
pub fn straying(run: [Vertex]) -> F64 {
  require run.size >= 2
  claim result >= 0.0 and (run.size > 2 or result == 0.0)
  claim every limit: Tolerance {
    if result <= F64(limit) { hugs(run, run[0].at, run[run.size - 1].at, limit) }
  }

  (from, to) = (run[0].at, run[run.size - 1].at)
  var worst = 0.0
  for index in 1..run.size - 1 {
    invariant 0.0 <= worst <= 1e21 and (index > 1 or worst == 0.0)
    invariant every limit: Tolerance {
      if worst <= F64(limit * limit) + 0.25 {
        every i in 1..index { is_near(run[i].at, from, to, limit) }
      }
    }

    distance_squared = run[index].at.distance_squared_to_line(from, to)
    if distance_squared > worst { worst = distance_squared }  // `max` is slower, as it heeds NaN.
  }

  worst.sqrt()
}

// Whether the run goes from one position to the other, and keeps near the line between them.
pub spec fn hugs(run: [Vertex], from: Position, to: Position, limit: Int) -> Bool {
  run.size > 0
    and run[0].at == from
    and run[run.size - 1].at == to
    and every vertex in run { is_near(vertex.at, from, to, limit) }
}
