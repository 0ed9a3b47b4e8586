// Saves points by replacing runs of a figure's short edges with chords.
import colors { Color }
import ./chords { Chord, Detail, Tolerance, hugs, straying }
import ./drawing { Figure, Vertex, has_no_repeats, is_clear_figure, is_part_of }
import ./geometry { Position, is_near }
import ./projector { Projector }
import ./smoothing { Shortcut }
import ./zones { is_clear }

part proofs/coarsening

// The smoothing pass adds a slower search, for long chords across ripples.
pub type Pass = plain | smoothing

// Once a chord's points are this close to a full step apart, a longer chord would lose shape and
// save next to nothing.
const full_step_share = 0.95

// How many vertices to look at, beyond twice the best chord so far, for a better one. With no
// bound, each vertex of a tight scribble would search all the rest.
const patience = 64

// Whether each of the outline's chords keeps within `limit` of a run of the figure, and each of the
// figure's edges is within `limit` of a chord of its color.
pub spec fn is_outline_of(outline: Figure, figure: Figure, limit: Int) -> Bool {
  opaque
  outlines_up_to(outline, figure, figure.size - 1, limit)
}

pub spec fn outlines_up_to(outline: [Vertex], figure: Figure, last: Int, limit: Int) -> Bool {
  outline.size > 0
    and last < figure.size
    and outline[0] == figure[0]
    and (every i in 1..outline.size {
      outline[i - 1].at != outline[i].at
        and is_chord_of(outline[i - 1].at, outline[i].at, figure, limit)
    })
    and every i in 1..last + 1 {
      figure[i - 1].at == figure[i].at or stands_for(outline, figure[i - 1].at, figure[i], limit)
    }
}

pub spec fn is_chord_of(from: Position, to: Position, figure: Figure, limit: Int) -> Bool {
  opaque
  any start in 0..figure.size {
    any end in start..figure.size { hugs(figure[start..end + 1], from, to, limit) }
  }
}

pub spec fn stands_for(outline: [Vertex], from: Position, to: Vertex, limit: Int) -> Bool {
  opaque
  any end in 0..outline.size { is_beside_chord(outline, end, from, to, limit) }
}

pub spec fn is_beside_chord(
  outline: [Vertex],
  end: Int,
  from: Position,
  to: Vertex,
  limit: Int,
) -> Bool {
  0 <= end < outline.size
    and outline[end].color == to.color
    and is_near(from, outline[max(end - 1, 0)].at, outline[end].at, limit)
    and is_near(to.at, outline[max(end - 1, 0)].at, outline[end].at, limit)
}

// The outline that a figure gets when there's no budget to give up at.
pub spec fn outline_of(figure: Figure, pass: Pass, detail: Detail, projector: Projector) -> Figure {
  claim has_no_repeats(result)

  shortcuts = shortcuts_of(figure, pass, detail, projector)
  [figure[0]] + stops_after(figure, 0, figure[0].color, shortcuts, detail, projector)
}

pub spec fn stops_after(
  figure: Figure,
  start: Int,
  beam: Color,
  shortcuts: [Shortcut],
  detail: Detail,
  projector: Projector,
) -> [Vertex] {
  decreases figure.size - start
  claim result.size <= max(figure.size - 1 - start, 0)
  claim if 0 <= start < figure.size { has_no_repeats([figure[start]] + result) }

  if shortcuts.size > Size.max_items() { return [] }  // Only a spec's list can be that long.
  if start < 0 or start >= figure.size - 1 { return [] }
  end = next_stop(figure, start, beam, shortcuts, detail, projector)
  if figure[end].at == figure[start].at {
    return stops_after(figure, end, beam, shortcuts, detail, projector)
  }

  [figure[end]] + stops_after(figure, end, figure[end].color, shortcuts, detail, projector)
}

pub spec fn outlines_of(
  figures: [Figure],
  pass: Pass,
  detail: Detail,
  projector: Projector,
) -> [Figure] {
  figures.map(figure => outline_of(figure, pass, detail, projector))
}

pub spec fn chord_count(outlines: [Figure]) -> Int { outlines.sum(outline => outline.size - 1) }

// Returns each figure's outline, and the farthest that any strays. Returns none if they'd have more
// chords than the budget has points.
pub fn coarsen_all(
  figures: [Figure],
  pass: Pass,
  detail: Detail,
  projector: Projector,
) -> (List<Figure>, F64)? {
  claim if result is some((outlines, _)) {
    outlines.size == figures.size
      and every i in 0..figures.size { is_part_of(outlines[i], figures[i]) }
  }

  claim if result is some((outlines, distance)) {
    0.0 <= distance <= F64(detail.coarse) and every limit: Tolerance {
      if distance <= F64(limit) {
        every i in 0..figures.size { is_outline_of(outlines[i], figures[i], limit) }
      }
    }
  }

  claim if result is some((outlines, _)) {
    every i in 0..figures.size {
      if is_clear_figure(figures[i], projector.zones) {
        is_clear_figure(outlines[i], projector.zones)
      }
    }
  }

  spec unhurried = outlines_of(figures, pass, detail, projector)
  claim (result is none) == (chord_count(unhurried) > projector.budget)
  claim if result is some((outlines, _)) { outlines == unhurried }
  claim if figures.is_empty() { result is not none }

  var found = List<Figure>(), worst = 0.0, room: Int = projector.budget
  for done, figure in figures {
    invariant found == unhurried[..done]
      and room == projector.budget - chord_count(found)
      and room >= 0

    prove chord_count(unhurried) >= chord_count(found) + unhurried[done].size - 1 by {
      prove unhurried == found + [unhurried[done]] + unhurried[done + 1..]
    }

    (outline, distance) = try coarsen(figure, pass, detail, projector, edit room)
    found.push(outline)
    worst = max(worst, distance)
  }

  (found, worst)
}

// Returns the figure without the vertices that can be spared, and how far it strays from those.
// Each chord of any length takes a point from `room`. Returns none as soon as that's overspent.
fn coarsen(
  figure: Figure,
  pass: Pass,
  detail: Detail,
  projector: Projector,
  edit room: Int,
) -> (Figure, F64)? {
  proved require room >= 0

  spec unhurried = outline_of(figure, pass, detail, projector)
  claim (result is none) == (unhurried.size - 1 > old room)
  claim if result is some((outline, _)) {
    outline == unhurried and room == old room - (outline.size - 1)
  }

  claim if result is some((outline, _)) { is_part_of(outline, figure) }
  claim if result is some((outline, _)) and is_clear_figure(figure, projector.zones) {
    is_clear_figure(outline, projector.zones)
  }

  claim if result is some((outline, distance)) {
    0.0 <= distance <= F64(detail.coarse) and every limit: Tolerance {
      if distance <= F64(limit) { is_outline_of(outline, figure, limit) }
    }
  }

  shortcuts = shortcuts_of(figure, pass, detail, projector)
  var kept: List<Vertex> = [figure[0]], start = 0, worst = 0.0
  while start < figure.size - 1 {
    invariant kept
        + stops_after(figure, start, kept[kept.size - 1].color, shortcuts, detail, projector)
      == unhurried
    invariant room == old room - (kept.size - 1) and room >= 0
    invariant if is_clear_figure(figure, projector.zones) { is_clear_figure(kept, projector.zones) }
    invariant every limit: Tolerance {
      if worst <= F64(limit) { outlines_up_to(kept, figure, start, limit) }
    }

    spec before = kept
    end = next_stop(figure, start, kept[kept.size - 1].color, shortcuts, detail, projector)
    if figure[end].at != figure[start].at {
      room -= 1
      if room < 0 { return none }
      kept.push(figure[end])
    }

    worst = max(worst, straying(figure[start..end + 1]))
    prove every limit: Tolerance {
      if worst <= F64(limit) { outlines_up_to(kept, figure, end, limit) }
    } by {
      chord_extends_outline(before, kept, figure, start, end, limit)
    }

    start = end
  }

  (kept, worst)
}

fn shortcuts_of(
  figure: Figure,
  pass: Pass,
  detail: Detail,
  projector: Projector,
) -> List<Shortcut> {
  if pass is :smoothing { smoothing.shortcuts(figure, detail, projector) } else { [] }
}

// Returns the index of the vertex to go to from `start`.
fn next_stop(
  figure: [Vertex],
  start: Size,
  beam: Color,
  shortcuts: [Shortcut],
  detail: Detail,
  projector: Projector,
) -> Int {
  proved require start < figure.size - 1
  claim never panics
  claim terminates
  claim is_fair_chord(figure, start, result, detail, projector)
  claim result == start + 1 or figure[result].at != figure[start].at or figure[result].color == beam

  end = match shortcuts.get(shortcuts.partition_point(each => each.from < start)) {
    // No chord passes the start of a shortcut.
    some(next) if start < next.from < figure.size =>
      chord_end(figure[..next.from + 1], start, detail, projector)
    some(next) if may_skip(figure, start, next.to, detail, projector) => next.to
    else => chord_end(figure, start, detail, projector)
  }

  // A chord of no length isn't traced, so it can only stand for a tiny loop if the beam is there
  // already in the loop's color. Otherwise the loop would never be lit.
  if figure[end].at == figure[start].at and figure[end].color != beam { start + 1 } else { end }
}

spec fn is_fair_chord(
  figure: [Vertex],
  start: Int,
  end: Int,
  detail: Detail,
  projector: Projector,
) -> Bool {
  0 <= start < end < figure.size
    and (every i in start + 1..end + 1 { figure[i].color == figure[start + 1].color })
    and (end == start + 1 or straying(figure[start..end + 1]) <= F64(detail.coarse))
    and (end == start + 1 or is_clear(figure[start].at, figure[end].at, projector.zones))
}

// `end` may be any number, since the search that proposes shortcuts isn't proved.
fn may_skip(figure: [Vertex], start: Size, end: Int, detail: Detail, projector: Projector) -> Bool {
  claim if result { is_fair_chord(figure, start, end, detail, projector) }

  start < end < figure.size
    and Chord.across(figure[start..end + 1]).is_allowed(detail, projector.zones)
}

// Stretches a chord from `start` a little at a time, and returns the index of its best end.
fn chord_end(figure: [Vertex], start: Size, detail: Detail, projector: Projector) -> Int {
  proved require start < figure.size - 1
  claim is_fair_chord(figure, start, result, detail, projector)

  // Looking ahead in growing strides keeps the work in proportion to the vertices passed.
  from = figure[start].at
  var best = start + 1, end = start + 1
  while end < figure.size - 1 and not has_full_steps(from, figure[best].at, projector) {
    end = min(end + 1 + (end - start) / 16, figure.size - 1)
    if end - start > 2 * (best - start) + patience { break }

    chord = Chord.across(figure[start..end + 1])
    if chord.overreaches(detail) { break }
    is_better = saves_points(from, chord.to, figure[best].at, projector)
    if is_better and chord.is_allowed(detail, projector.zones) { best = end }
  }

  if best == start + 1 or best == figure.size - 1 { return best }

  // A chord that only just cuts a corner should stop at the corner.
  corner = last_corner(figure, start, best, projector) else return best
  if corner < best and may_skip(figure, start, corner, detail, projector) { corner } else { best }
}

fn length_in_steps(from: Position, to: Position, projector: Projector) -> F64 {
  from.distance(to) / F64(projector.max_step)
}

fn has_full_steps(from: Position, to: Position, projector: Projector) -> Bool {
  steps = length_in_steps(from, to, projector)
  steps > full_step_share * steps.ceil()
}

// A chord that's a little over a step long takes two points, so a shorter one may be cheaper.
fn saves_points(from: Position, farther: Position, nearer: Position, projector: Projector) -> Bool {
  long = length_in_steps(from, farther, projector)
  short = length_in_steps(from, nearer, projector)
  long.ceil() <= short.ceil() or long * short.ceil() >= short * long.ceil()
}

fn last_corner(figure: [Vertex], after: Size, up_to: Int, projector: Projector) -> Int? {
  for index in reverse after + 1..up_to + 1 {
    if drawing.turn_at(figure, index) is some(turn) and projector.is_sharp(turn) { return index }
  }

  none
}
