// Finds the nearest end among the lines that haven't been used yet.
import ./geometry { Position }
import ./zones { Zone }

// One end of a line, which is numbered by its place in the list given to `Ends.of`.
pub data End { line: Size, is_last: Bool }

// A k-d tree. The node in the middle of a range of `nodes` is the root of that range's subtree.
pub type Ends { nodes: List<Node>, pub readonly is_used: List<Bool> }

type Node {
  end: End,
  at: Position,
  bounds: Bounds,          // of the whole subtree
  is_spent: Bool = false,  // set when a search finds that the whole subtree is used
}

type Bounds { low: Position, high: Position }
type Nearest { end: End? = none, distance_squared: Int = Int.max_value() }

// Takes each line's first and last positions.
pub fn Ends.of(lines: [(Position, Position)]) -> Ends {
  claim result.is_used.size == lines.size and every is_used in result.is_used { not is_used }

  var nodes = List<Node>()
  for line, (first, last) in lines {
    for (at, is_last) in [(first, false), (last, true)] {
      nodes.push(Node { end: End { line, is_last }, at, bounds: Bounds { low: at, high: at } })
    }
  }

  arrange(edit nodes)
  Ends { nodes, is_used: List.filled(lines.size, false) }
}

pub fn Ends.has(self, line: Size) -> Bool { not @is_used[line] }

pub fn Ends.remove(edit self, line: Size) { @is_used[line] = true }

// Passes over any end that the beam can't reach, lit, because of the venue's zones.
pub fn Ends.nearest(edit self, to: Position, within: Int? = none, venue: [Zone] = []) -> End? {
  claim @is_used == old @is_used
  claim if result is some(end) { is_free(end, @is_used) }

  var nearest = Nearest {}
  if within is some(limit) { nearest.distance_squared = limit * limit + 1 }
  search(edit @nodes, @is_used, to, venue, edit nearest)
  nearest.end
}

pub spec fn is_free(end: End, is_used: [Bool]) -> Bool {
  end.line < is_used.size and not is_used[end.line]
}

fn arrange(edit nodes: [Node]) {
  if nodes.size < 2 { return }
  var bounds = nodes[0].bounds
  for node in nodes { bounds.include(node.at) }

  is_wide = bounds.high.x - bounds.low.x >= bounds.high.y - bounds.low.y
  nodes.sort_by_int(node => if is_wide { node.at.x } else { node.at.y })
  middle = nodes.size / 2
  nodes[middle].bounds = bounds
  arrange(edit nodes[..middle])
  arrange(edit nodes[middle + 1..])
}

fn search(edit nodes: [Node], is_used: [Bool], to: Position, venue: [Zone], edit nearest: Nearest) {
  claim if nearest.end != old nearest.end { nearest.end is some(end) and is_free(end, is_used) }

  if least_distance_squared(nodes, to) >= nearest.distance_squared { return }
  middle = nodes.size / 2
  end = nodes[middle].end
  distance_squared = to.distance_squared(nodes[middle].at)
  if not is_used[end.line] and distance_squared < nearest.distance_squared {
    if zones.allow(venue, to, nodes[middle].at) {
      nearest = Nearest { end, distance_squared }
    } else if venue.any(zone => nodes[middle].bounds.are_behind(zone, to)) {
      return  // Otherwise every search beside a thin zone would try all of the ends across it.
    }
  }

  // What's found in the nearer half often rules out the other.
  if least_distance_squared(nodes[..middle], to)
      <= least_distance_squared(nodes[middle + 1..], to) {
    search(edit nodes[..middle], is_used, to, venue, edit nearest)
    search(edit nodes[middle + 1..], is_used, to, venue, edit nearest)
  } else {
    search(edit nodes[middle + 1..], is_used, to, venue, edit nearest)
    search(edit nodes[..middle], is_used, to, venue, edit nearest)
  }

  nodes[middle].is_spent =
    is_used[end.line] and is_spent(nodes[..middle]) and is_spent(nodes[middle + 1..])
}

fn is_spent(nodes: [Node]) -> Bool { nodes.is_empty() or nodes[nodes.size / 2].is_spent }

// No unused end in the subtree is nearer than this.
fn least_distance_squared(nodes: [Node], to: Position) -> Int {
  if is_spent(nodes) { return Int.max_value() }
  Bounds { low, high } = nodes[nodes.size / 2].bounds
  to.distance_squared(Position { x: to.x.clamp(low.x, high.x), y: to.y.clamp(low.y, high.y) })
}

// A zone's shadow is convex, so it has the whole rectangle if it has the corners.
fn Bounds.are_behind(self, zone: Zone, seen_from: Position) -> Bool {
  [@low, @high, Position { ..@low, x: @high.x }, Position { ..@low, y: @high.y }].all(
    corner => not zone.is_missed_by(seen_from, corner, zones.rounding)
  )
}

fn Bounds.include(edit self, at: Position) {
  @low = Position { x: min(@low.x, at.x), y: min(@low.y, at.y) }
  @high = Position { x: max(@high.x, at.x), y: max(@high.y, at.y) }
}

test "it finds as near an end as trying them all does" (
  lines: List<(Position, Position)>,
  start: Position,
) {
  var ends = Ends.of(lines), unused = List.filled_by(lines.size, line => line), here = start
  while ends.nearest(here) is some(end) {
    (first, last) = lines[end.line]
    distances = unused.map(
      line => min(here.distance_squared(lines[line].0), here.distance_squared(lines[line].1))
    )
    expect unused.has(end.line)
    expect here.distance_squared(if end.is_last { last } else { first }) == distances.min()

    ends.remove(end.line)
    unused.retain(line => line != end.line)
    here = if end.is_last { first } else { last }
  }

  expect unused.is_empty()
}
