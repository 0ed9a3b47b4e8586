// Cuts away the stretches of a line that are in a zone, or too near one.
import ./drawing { Polyline }
import ./geometry { Position }
import ./zones { Count, Zone }

// A piece's ends are rounded, and it still has to leave room for the rounding of its points.
const margin = 2 * zones.rounding

// Part of an edge, in the steps of at most one unit that the edge is divided into.
data Stretch { first: Int, last: Int }

// Whether the zone takes something from the line.
pub fn touches(line: Polyline, zone: Zone) -> Bool {
  for end in 0..line.size {
    if not zone.is_missed_by(line[max(end - 1, 0)], line[end], margin) { return true }
  }

  false
}

// Returns the pieces that are left, in the line's order.
pub fn cut(line: Polyline, venue: [Zone]) -> List<Polyline> {
  if not venue.any(zone => touches(line, zone)) { return [line] }

  var pieces = List<Polyline>()
  for end in 1..line.size { add_edge(edit pieces, line[end - 1], line[end], venue) }

  if runs_on(pieces, line, venue) {
    opening = pieces.remove(0)
    pieces[pieces.size - 1].append(opening)
    pieces[pieces.size - 1].dedup()
  }

  // What's left of a line mustn't turn into a bright dot.
  pieces.retain(piece => piece.size > 1)
  pieces
}

fn add_edge(edit pieces: List<Polyline>, from: Position, to: Position, venue: [Zone]) {
  count = max(max((to.x - from.x).abs(), (to.y - from.y).abs()), 1)
  for Stretch { first, last } in stretches_left(from, to, count, venue) {
    (start, end) = (after_steps(from, to, first, count), after_steps(from, to, last, count))
    if first > 0 or pieces.last()?.last() != start { pieces.push([start]) }
    if end != start { pieces[pieces.size - 1].push(end) }
  }
}

// Each zone is measured against the whole edge, so that rounding doesn't add up from cut to cut.
fn stretches_left(from: Position, to: Position, count: Count, venue: [Zone]) -> List<Stretch> {
  var left: List<Stretch> = [Stretch { first: 0, last: count }]
  for zone in venue {
    if zone.is_missed_by(from, to, margin) { continue }
    stops = zone.steps_before(from, to, count, margin)
    resumes = count - zone.steps_before(to, from, count, margin)

    var rest = List<Stretch>()
    for Stretch { first, last } in left {
      if first <= stops { rest.push(Stretch { first, last: min(last, stops) }) }
      if last >= resumes { rest.push(Stretch { first: max(first, resumes), last }) }
    }

    if rest.is_empty() { return [] }
    left = rest
  }

  left
}

// Rounds to the nearest position.
fn after_steps(from: Position, to: Position, steps: Int, count: Count) -> Position {
  require 0 <= steps <= count

  Position {
    x: from.x + ((to.x - from.x) * steps + count / 2).floor_div(count),
    y: from.y + ((to.y - from.y) * steps + count / 2).floor_div(count),
  }
}

// Whether the last piece runs on into the first. A circle's ends can round to neighbors.
fn runs_on(pieces: [Polyline], line: Polyline, venue: [Zone]) -> Bool {
  (start, end) = (line[0], line[line.size - 1])
  pieces.size > 1
    and pieces[0][0] == start
    and pieces[pieces.size - 1].last() == end
    and end.distance_squared(start) <= 2
    and zones.allow(venue, end, start)
}
