// Saves points by replacing runs of a figure's short edges with chords.
import colors { Color }
import ./drawing { Figure, Vertex, is_part_of }
import ./geometry { Position }
import ./projector { Projector }

// The farthest that a chord may pass from a vertex that it skips.
pub type Tolerance = Int where 1 <= it <= 65535

// Across an arc of 45 degrees, the arc bulges by a tenth of the chord. Cutting deeper would turn a
// small circle into a square, and spend what was saved on dwelling at its corners.
const max_bulge = 0.1

// Once a chord's points are this close to a full step apart, a longer chord would lose shape and
// save next to nothing.
const full_step_share = 0.95

// How many vertices to look at, beyond twice the best chord so far, for a better one. With no
// bound, each vertex of a tight scribble would search all the rest.
const patience = 64

// A chord may always stray by `fine`, and by `coarse` if it keeps the curve's shape.
pub data Detail { fine: Tolerance, coarse: Tolerance } where fine <= coarse

// Returns each figure's outline, and the farthest that any strays. Returns none if they'd have more
// chords than the budget has points.
pub fn coarsen_all(
  figures: [Figure],
  detail: Detail,
  projector: Projector,
) -> (List<Figure>, F64)? {
  claim if result is some((outlines, _)) {
    outlines.size == figures.size
      and every i in 0..figures.size { is_part_of(outlines[i], figures[i]) }
  }

  claim if figures.is_empty() { result is not none }

  var found = List<Figure>(), worst = 0.0, room: Int = projector.budget
  for figure in figures {
    (outline, distance) = try coarsen(figure, detail, projector, edit room)
    found.push(outline)
    worst = max(worst, distance)
  }

  (found, worst)
}

// Returns the figure without the vertices that can be spared, and how far it strays from those.
// Each chord of any length takes a point from `room`. Returns none as soon as that's overspent.
fn coarsen(figure: Figure, detail: Detail, projector: Projector, edit room: Int) -> (Figure, F64)? {
  claim if result is some((outline, _)) { is_part_of(outline, figure) }

  var kept: List<Vertex> = [figure[0]], start = 0, worst = 0.0
  while start < figure.size - 1 {
    end = start + next_stop(figure[start..], kept[kept.size - 1].color, detail, projector)
    if figure[end].at != figure[start].at {
      room -= 1
      if room < 0 { return none }
      kept.push(figure[end])
    }

    worst = max(worst, straying(figure[start..end + 1]))
    start = end
  }

  (kept, worst)
}

// A chord of no length isn't traced, so it can only stand for a tiny loop if the beam is there
// already in the loop's color. Otherwise the loop would never be lit.
fn next_stop(ahead: [Vertex], beam: Color, detail: Detail, projector: Projector) -> Int {
  end = chord_end(ahead, detail, projector)
  if ahead[end].at == ahead[0].at and ahead[end].color != beam { 1 } else { end }
}

// Returns the index of the vertex to go to from the first.
fn chord_end(ahead: [Vertex], detail: Detail, projector: Projector) -> Int {
  // Looking ahead in growing strides keeps the work in proportion to the vertices passed.
  var best = 1, end = 1
  while end < ahead.size - 1 and not has_full_steps(ahead[0].at, ahead[best].at, projector) {
    end = min(end + 1 + end / 16, ahead.size - 1)
    if end > 2 * best + patience { break }

    run = ahead[..end + 1]
    distance = straying(run)
    if distance > F64(detail.coarse) or not has_one_color(run) { break }
    is_better = saves_points(ahead[0].at, ahead[end].at, ahead[best].at, projector)
    if is_better and keeps_shape(run, distance, detail) { best = end }
  }

  if best == ahead.size - 1 { return best }

  // A chord that only just cuts a corner should stop at the corner.
  corner = last_corner(ahead, best, projector) else return best
  to_corner = ahead[..corner + 1]
  if keeps_shape(to_corner, straying(to_corner), detail) { corner } else { best }
}

fn length_in_steps(from: Position, to: Position, projector: Projector) -> F64 {
  from.distance(to) / F64(projector.max_step)
}

fn has_full_steps(from: Position, to: Position, projector: Projector) -> Bool {
  steps = length_in_steps(from, to, projector)
  steps > full_step_share * steps.ceil()
}

// A chord that's a little over a step long takes two points, so a shorter one may be cheaper.
fn saves_points(from: Position, farther: Position, nearer: Position, projector: Projector) -> Bool {
  long = length_in_steps(from, farther, projector)
  short = length_in_steps(from, nearer, projector)
  long.ceil() <= short.ceil() or long * short.ceil() >= short * long.ceil()
}

fn has_one_color(run: [Vertex]) -> Bool { run[1..].all(vertex => vertex.color == run[1].color) }

fn keeps_shape(run: [Vertex], distance: F64, detail: Detail) -> Bool {
  length = run[0].at.distance(run[run.size - 1].at)
  distance <= (max_bulge * length).clamp(F64(detail.fine), F64(detail.coarse))
}

fn last_corner(ahead: [Vertex], up_to: Int, projector: Projector) -> Int? {
  for index in reverse 1..up_to + 1 {
    if drawing.turn_at(ahead, index) is some(turn) and projector.is_sharp(turn) { return index }
  }

  none
}

// How far the run's vertices are from the chord between its ends.
fn straying(run: [Vertex]) -> F64 {
  (from, to) = (run[0].at, run[run.size - 1].at)
  var worst = 0.0
  for vertex in run[1..run.size - 1] {
    worst = max(worst, vertex.at.distance_squared_to_line(from, to))
  }

  worst.sqrt()
}
