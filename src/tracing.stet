// Turns figures into the points that a projector follows. Only this module can make a Frame.
import colors { Color }
import ./drawing { Figure }
import ./flipping { Flip, is_image_of }
import ./geometry { Position, home, is_within }
import ./joining { Gap }
import ./projector { Dwell, Projector }
import ./stepping { StepLimit, is_on_line, step_count }

part proofs/tracing

// `beam` is the color on the way to this point, or none for dark.
pub data Point { at: Position, beam: Color? }

pub const at_rest = Point { at: home, beam: none }

pub type Frame { pub readonly points: List<Point>, pub readonly projector: Projector }
  claim 1 <= @points.size <= @projector.budget
  claim has_short_steps(@points, @projector.max_step)
  claim @points[0] == at_rest and @points[@points.size - 1] == at_rest

pub spec fn has_short_steps(points: [Point], limit: Int) -> Bool {
  every i in 1..points.size { is_within(points[i - 1].at, points[i].at, limit) }
}

// Whether every lit move is part of one edge of one figure.
pub spec fn is_lit_only_along(points: [Point], figures: [Figure]) -> Bool {
  every i in 1..points.size {
    if points[i].beam is not none { is_along(points[i - 1].at, points[i].at, figures) }
  }
}

pub spec fn is_along(a: Position, b: Position, figures: [Figure]) -> Bool {
  opaque
  any figure in figures {
    any end in 0..figure.size { is_on_edge(a, figure, end) and is_on_edge(b, figure, end) }
  }
}

// The edge that ends at the first vertex is just that vertex.
pub spec fn is_on_edge(at: Position, figure: Figure, end: Int) -> Bool {
  0 <= end < figure.size and is_on_line(at, figure[max(end - 1, 0)].at, figure[end].at)
}

// Whether the beam goes all the way from one position to the other, straight and in this color.
pub spec fn lights(points: [Point], from: Position, to: Position, color: Color) -> Bool {
  opaque
  any first in 0..points.size {
    any last in first + 1..points.size { is_lit_run(points, first, last, from, to, color) }
  }
}

pub spec fn is_lit_run(
  points: [Point],
  first: Int,
  last: Int,
  from: Position,
  to: Position,
  color: Color,
) -> Bool {
  0 <= first < last < points.size
    and points[first].at == from
    and points[last].at == to
    and every i in first + 1..last + 1 {
      points[i].beam == color and is_on_line(points[i].at, from, to)
    }
}

// Whether the figure's first vertex is lit, and each of its edges that has a length.
pub spec fn draws(points: [Point], figure: Figure) -> Bool {
  opaque
  every end in 0..figure.size { draws_edge(points, figure, end) }
}

pub spec fn draws_edge(points: [Point], figure: Figure, end: Int) -> Bool {
  0 <= end < figure.size
    and ((end > 0 and figure[end - 1].at == figure[end].at)
      or lights(points, figure[max(end - 1, 0)].at, figure[end].at, figure[end].color))
}

// Whether the points are the same ones, in the same order and colors, but for the flip's signs.
pub spec fn is_mirror_image(image: [Point], points: [Point], flip: Flip) -> Bool {
  image.size == points.size and every i in 0..points.size {
    image[i].beam == points[i].beam and is_image_of(image[i].at, points[i].at, flip)
  }
}

// The limit also holds from one frame to the next, and when a frame repeats.
pub proof fn any_frame_can_follow(first: Frame, second: Frame) {
  require first.projector == second.projector
  claim has_short_steps(first.points + second.points, first.projector.max_step)
}

// The points that it takes to leave home, trace the figures in this order, and return.
pub spec fn points_needed(figures: [Figure], projector: Projector, gap: Gap) -> Int {
  if figures.is_empty() { return 1 }
  points_through(figures, projector, gap) + step_count(exit_of(figures), home, projector.max_step)
}

pub spec fn exit_of(figures: [Figure]) -> Position {
  last = figures.last() else return home
  last[last.size - 1].at
}

// Each figure takes a jump, a dwell, its edges, and a point to turn the beam off.
pub spec fn points_through(figures: [Figure], projector: Projector, gap: Gap) -> Int {
  last = figures.last() else return 1
  earlier = figures[..figures.size - 1]
  jump = step_count(exit_of(earlier), last[0].at, projector.max_step) + projector.jump_dwell
  points_through(earlier, projector, gap) + jump + lit_points(last, last.size, projector, gap) + 1
}

// The points that it takes to light the first `count` vertices.
pub spec fn lit_points(figure: Figure, count: Int, projector: Projector, gap: Gap) -> Int {
  if count < 1 or count > figure.size { return 0 }
  (from, to) = (figure[max(count - 2, 0)].at, figure[count - 1].at)
  earlier = lit_points(figure, count - 1, projector, gap)
  if count > 1 and from == to { return earlier }
  earlier + step_count(from, to, projector.max_step) + dwell_at(figure, count - 1, projector, gap)
}

// A figure takes at least a dark point and its repeats, a lit point, and another dark one.
pub fn max_figures(projector: Projector) -> Int { projector.budget / (projector.jump_dwell + 3) }

// How many points `trace` would make with no budget to stop it.
pub fn count_points(figures: [Figure], projector: Projector, gap: Gap) -> Int {
  claim result == points_needed(figures, projector, gap)

  var count = 1, here = home
  for index, figure in figures {
    invariant count == points_through(figures[..index], projector, gap)
    invariant here == exit_of(figures[..index])

    count += step_count(here, figure[0].at, projector.max_step) + projector.jump_dwell
    count += count_lit_points(figure, projector, gap) + 1
    here = figure[figure.size - 1].at
  }

  if figures.is_empty() { count } else { count + step_count(here, home, projector.max_step) }
}

fn count_lit_points(figure: Figure, projector: Projector, gap: Gap) -> Int {
  claim result == lit_points(figure, figure.size, projector, gap)

  var count = 0
  for end, vertex in figure {
    from = figure[max(end - 1, 0)].at
    if end > 0 and vertex.at == from { continue }
    count += step_count(from, vertex.at, projector.max_step) + dwell_at(figure, end, projector, gap)
  }

  count
}

// Traces the figures in the order given. Returns none if that takes more points than the budget.
pub fn trace(figures: [Figure], projector: Projector, gap: Gap) -> Frame? {
  claim if result is some(frame) {
    frame.projector == projector and is_lit_only_along(frame.points, figures)
  }

  claim if result is some(frame) {
    every figure in figures { draws(frame.points, figure) }
  }

  claim (result is none) == (points_needed(figures, projector, gap) > projector.budget)
  claim if result is some(frame) { frame.points.size == points_needed(figures, projector, gap) }
  claim if figures.is_empty() { result is not none }
  claim if figures.size > max_figures(projector) { result is none }

  var points: List<Point> = [at_rest]
  if figures.is_empty() { return Frame { points, projector } }

  for index in 0..figures.size {
    invariant points.size > index * (projector.jump_dwell + 3)
    invariant points.size == points_through(figures[..index], projector, gap)
    invariant points[points.size - 1].at == exit_of(figures[..index])

    spec before = points
    proof more_figures_take_more(figures, index + 1, projector, gap)
    if not trace_figure(edit points, figures, index, projector, gap) { return none }
    proof figures_stay_drawn(before, points, figures[..index])
  }

  spec before = points
  move(edit points, at_rest, 0, projector.max_step)
  proof figures_stay_drawn(before, points, figures)
  if points.size > projector.budget { return none }
  Frame { points, projector }
}

// Spends the rest of the budget at rest, so that every frame takes the same time to trace.
pub fn Frame.pad(edit self) {
  claim @points.size == @projector.budget and @projector == old @projector
  claim (old @points).is_prefix_of(@points)
  claim every i in old @points.size..@points.size { @points[i] == at_rest }

  @points.grow_to(@projector.budget, at_rest)
}

// Mirrors the points, along with the zones that they keep out of.
pub fn Frame.flipped(self, flip: Flip) -> Frame {
  claim is_mirror_image(result.points, @points, flip)
  claim result.projector == @projector.flipped(flip)

  Frame {
    points: @points.map(point => Point { ..point, at: flip.of(point.at) }),
    projector: @projector.flipped(flip),
  }
}

// What holds of a frame's points while they're being traced.
spec fn is_sound(points: [Point], figures: [Figure], limit: Int) -> Bool {
  points.size > 0
    and points[0] == at_rest
    and has_short_steps(points, limit)
    and is_lit_only_along(points, figures)
}

// Returns false as soon as the budget is overspent.
fn trace_figure(
  edit points: List<Point>,
  figures: [Figure],
  index: Size,
  projector: Projector,
  gap: Gap,
) -> Bool {
  require index < figures.size
  proved require is_sound(points, figures, projector.max_step)
  claim is_sound(points, figures, projector.max_step)
  claim if result { points.size >= old points.size + projector.jump_dwell + 3 }
  claim (old points).is_prefix_of(points)
  claim if result { draws(points, figures[index]) }

  spec exit = (old points)[old points.size - 1].at
  spec jump = step_count(exit, figures[index][0].at, projector.max_step)
  spec settled = old points.size + jump + projector.jump_dwell
  spec needed = settled + lit_points(figures[index], figures[index].size, projector, gap) + 1
  claim if result { points.size == needed } else { needed > projector.budget }
  claim if result {
    points[points.size - 1].at == figures[index][figures[index].size - 1].at
  }

  figure = figures[index]
  var here = figure[0].at
  move(edit points, Point { at: here, beam: none }, projector.jump_dwell, projector.max_step)
  for end, vertex in figure {
    invariant is_sound(points, figures, projector.max_step)
    invariant here == figure[max(end - 1, 0)].at and points[points.size - 1].at == here
    invariant points.size > old points.size + projector.jump_dwell + min(end, 1)
    invariant points.size == settled + lit_points(figure, end, projector, gap)

    if end > 0 and vertex.at == here { continue }
    target = Point { at: vertex.at, beam: vertex.color }
    spec before = points
    move(edit points, target, dwell_at(figure, end, projector, gap), projector.max_step)
    proof edges_stay_drawn(before, points, figure, end)
    prove is_lit_run(points, before.size - 1, points.size - 1, here, vertex.at, vertex.color)

    proof more_vertices_take_more(figure, end + 1, figure.size, projector, gap)
    if points.size > projector.budget { return false }
    here = vertex.at
  }

  // The beam goes off before the mirrors leave, so the jump is dark even on a projector that keeps
  // a point's color until it reaches the next.
  spec before = points
  move(edit points, Point { at: here, beam: none }, 0, projector.max_step)
  proof edges_stay_drawn(before, points, figure, figure.size)
  true
}

// A figure's start needs no dwell, since the mirrors have just settled there in the dark.
fn dwell_at(figure: Figure, index: Size, projector: Projector, gap: Gap) -> Dwell {
  require index < figure.size
  claim never panics

  is_end = figure[index..].all(vertex => vertex.at == figure[index].at)
  is_corner = drawing.turn_at(figure, index) is some(turn) and projector.is_sharp(turn)
  dwells = is_end or is_corner or ends_split_corner(figure, index, projector, gap)
  if dwells { projector.corner_dwell } else { 0 }
}

// A gap between two strokes can split a sharp corner into two gentle turns. The edges on both sides
// have to be longer than a gap, or a tight curve would count as a corner at every vertex.
fn ends_split_corner(figure: Figure, index: Size, projector: Projector, gap: Gap) -> Bool {
  if index < 2 or index >= figure.size - 1 { return false }
  (from, near) = (figure[index - 2].at, figure[index - 1].at)
  (far, to) = (figure[index].at, figure[index + 1].at)
  shorter_side = min(from.distance_squared(near), far.distance_squared(to))
  near.distance_squared(far) <= gap * gap < shorter_side
    and not projector.is_sharp(geometry.turn_degrees(from, near, far))
    and projector.is_sharp(geometry.turn_across(from, near, far, to))
}

// Goes straight to the target with the target's beam, and then repeats it `dwell` times.
fn move(edit points: List<Point>, target: Point, dwell: Dwell, limit: StepLimit) {
  require points.size > 0
  claim points.size > old points.size and (old points).is_prefix_of(points)
  claim points[points.size - 1] == target
  claim points.size
    == old points.size + step_count((old points)[old points.size - 1].at, target.at, limit) + dwell
  claim every i in old points.size..points.size {
    points[i].beam == target.beam and is_within(points[i - 1].at, points[i].at, limit)
  }

  claim every i in old points.size - 1..points.size {
    is_on_line(points[i].at, (old points)[old points.size - 1].at, target.at)
  }

  positions = stepping.steps(points[points.size - 1].at, target.at, limit)
  for at in positions[1..] { points.push(Point { at, beam: target.beam }) }
  points.grow_by(dwell, target)
}
