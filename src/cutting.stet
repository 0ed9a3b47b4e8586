// Cuts away the stretches of a line that are in a zone, or too near one.
import ./drawing { Polyline, is_clear_line }
import ./geometry { Position }
import ./zones { Count, Zone, is_apart, is_near_step, keeps_off_between }

// A piece's ends are rounded, and it still has to leave room for the rounding of its points.
const margin = 2 * zones.rounding

// Part of an edge, in the steps of at most one unit that the edge is divided into.
data Stretch { first: Int, last: Int } where first <= last

spec fn keeps_off(
  stretch: Stretch,
  count: Int,
  from: Position,
  to: Position,
  venue: [Zone],
) -> Bool {
  0 <= stretch.first and stretch.last <= count and every zone in venue {
    keeps_off_between(stretch.first, stretch.last, count, from, to, zone, margin)
  }
}

// Whether the zone takes something from the line.
pub fn touches(line: Polyline, zone: Zone) -> Bool {
  claim result or every end in 0..line.size { is_apart(line[max(end - 1, 0)], line[end], zone, 1) }

  for end in 0..line.size {
    if not zone.is_missed_by(line[max(end - 1, 0)], line[end], margin) { return true }
  }

  false
}

// Returns the pieces that are left, in the line's order.
pub fn cut(line: Polyline, venue: [Zone]) -> List<Polyline> {
  claim every piece in result { is_clear_line(piece, venue) }

  if not venue.any(zone => touches(line, zone)) { return [line] }

  var pieces = List<Polyline>()
  for end in 1..line.size { add_edge(edit pieces, line[end - 1], line[end], venue) }

  if runs_on(pieces, line, venue) {
    opening = pieces.remove(0)
    edit closing = pieces[pieces.size - 1]
    closing.extend(if closing.last() == opening[0] { opening[1..] } else { opening[..] })
  }

  // What's left of a line mustn't turn into a bright dot.
  pieces.retain(piece => piece.size > 1)
  pieces
}

fn add_edge(edit pieces: List<Polyline>, from: Position, to: Position, venue: [Zone]) {
  proved require every piece in pieces { is_clear_line(piece, venue) }
  claim every piece in pieces { is_clear_line(piece, venue) }

  count = max(max((to.x - from.x).abs(), (to.y - from.y).abs()), 1)
  for Stretch { first, last } in stretches_left(from, to, count, venue) {
    (start, end) = (after_steps(from, to, first, count), after_steps(from, to, last, count))
    prove every zone in venue { is_apart(start, end, zone, 1) } by {
      zones.near_steps_keep_off(start, end, first, last, count, from, to, zone)
    }

    proof zones.clear_either_way(start, end, venue)
    if first > 0 or pieces.last()?.last() != start { pieces.push([start]) }
    if end != start { pieces[pieces.size - 1].push(end) }
  }
}

// Each zone is measured against the whole edge, so that rounding doesn't add up from cut to cut.
fn stretches_left(from: Position, to: Position, count: Count, venue: [Zone]) -> List<Stretch> {
  claim every stretch in result { keeps_off(stretch, count, from, to, venue) }

  var left: List<Stretch> = [Stretch { first: 0, last: count }]
  for done, zone in venue {
    invariant every stretch in left { keeps_off(stretch, count, from, to, venue[..done]) }

    if zone.is_missed_by(from, to, margin) { continue }

    stops = zone.steps_before(from, to, count, margin)
    resumes = count - zone.steps_before(to, from, count, margin)
    proof zones.steps_count_from_either_end(count - resumes, count, from, to, zone, margin)

    var rest = List<Stretch>()
    for Stretch { first, last } in left {
      invariant every stretch in rest { keeps_off(stretch, count, from, to, venue[..done + 1]) }

      if first <= stops { rest.push(Stretch { first, last: min(last, stops) }) }
      if last >= resumes { rest.push(Stretch { first: max(first, resumes), last }) }
    }

    if rest.is_empty() { return [] }
    left = rest
  }

  left
}

// Rounds to the nearest position.
fn after_steps(from: Position, to: Position, steps: Int, count: Count) -> Position {
  require 0 <= steps <= count
  claim is_near_step(result, steps, count, from, to)

  Position {
    x: from.x + ((to.x - from.x) * steps + count / 2).floor_div(count),
    y: from.y + ((to.y - from.y) * steps + count / 2).floor_div(count),
  }
}

// Whether the last piece runs on into the first. A circle's ends can round to neighbors.
fn runs_on(pieces: [Polyline], line: Polyline, venue: [Zone]) -> Bool {
  (start, end) = (line[0], line[line.size - 1])
  pieces.size > 1
    and pieces[0][0] == start
    and pieces[pieces.size - 1].last() == end
    and end.distance_squared(start) <= 2
    and zones.allow(venue, end, start)
}
