// Joins strokes whose ends touch, so that the beam can stay lit from one to the next.
import ./drawing {
  Figure, Stroke, Vertex, are_clear, has_edge, holds_stroke, is_clear_figure, vertex_of,
}
import ./ends { Ends }
import ./geometry { Position, is_within }
import ./zones { Zone, is_clear }

part proofs/joining

// Two ends touch if they're at most this far apart, with no zone between them.
pub type Gap = Int where 0 <= it <= 65535

// A stroke, by its place in the list of strokes, and the direction in which it's traced.
pub data Link { stroke: Size, is_reversed: Bool }
pub type Chain = List<Link> where it.size > 0

// Whether each stroke ends within `gap` of where the next one starts.
pub spec fn is_unbroken(chain: [Link], strokes: [Stroke], gap: Int) -> Bool {
  (every link in chain { link.stroke < strokes.size }) and every i in 1..chain.size {
    is_within(
      end_of(strokes[chain[i - 1].stroke], not chain[i - 1].is_reversed),
      end_of(strokes[chain[i].stroke], chain[i].is_reversed),
      gap,
    )
  }
}

pub spec fn has_clear_joints(chain: [Link], strokes: [Stroke], venue: [Zone]) -> Bool {
  (every link in chain { link.stroke < strokes.size }) and every i in 1..chain.size {
    is_clear(
      end_of(strokes[chain[i - 1].stroke], not chain[i - 1].is_reversed),
      end_of(strokes[chain[i].stroke], chain[i].is_reversed),
      venue,
    )
  }
}

pub spec fn end_of(stroke: Stroke, is_last: Bool) -> Position {
  stroke.line[if is_last { stroke.line.size - 1 } else { 0 }]
}

pub spec fn visits(chain: [Link], strokes: [Stroke], at: Position) -> Bool {
  any link in chain {
    link.stroke < strokes.size and strokes[link.stroke].line.has(at)
  }
}

// Whether both positions are vertices of one stroke, or of an unbroken chain of strokes.
pub spec fn are_connected(a: Position, b: Position, strokes: [Stroke], gap: Int) -> Bool {
  opaque
  any chain: Chain {
    is_unbroken(chain, strokes, gap) and visits(chain, strokes, a) and visits(chain, strokes, b)
  }
}

pub spec fn is_connected(figure: Figure, strokes: [Stroke], gap: Int) -> Bool {
  every a in figure {
    every b in figure { are_connected(a.at, b.at, strokes, gap) }
  }
}

// Whether the path only goes along the strokes' own edges, and across gaps between ends that touch.
pub spec fn follows_strokes(path: [Vertex], strokes: [Stroke], gap: Int) -> Bool {
  (every vertex in path { is_vertex(vertex.at, strokes) })
    and every i in 1..path.size { is_hop(path[i - 1].at, path[i].at, strokes, gap) }
}

pub spec fn is_hop(a: Position, b: Position, strokes: [Stroke], gap: Int) -> Bool {
  opaque
  a == b
    or is_edge(a, b, strokes)
    or is_edge(b, a, strokes)
    or (is_end(a, strokes) and is_end(b, strokes) and is_within(a, b, gap))
}

pub spec fn is_vertex(at: Position, strokes: [Stroke]) -> Bool {
  opaque
  any stroke in strokes { stroke.line.has(at) }
}

pub spec fn is_edge(from: Position, to: Position, strokes: [Stroke]) -> Bool {
  opaque
  any stroke in strokes {
    any i in 1..stroke.line.size { stroke.line[i - 1] == from and stroke.line[i] == to }
  }
}

pub spec fn is_end(at: Position, strokes: [Stroke]) -> Bool {
  opaque
  any stroke in strokes { at == end_of(stroke, false) or at == end_of(stroke, true) }
}

// How many times a chain traces the stroke at this index.
pub spec fn times_in(chain: [Link], stroke: Int) -> Int {
  chain.count(link => link.stroke == stroke)
}

pub spec fn has_no_dot(chain: [Link], strokes: [Stroke]) -> Bool {
  opaque
  every i in 0..strokes.size {
    if strokes[i].is_dot() { times_in(chain, i) == 0 }
  }
}

// Returns a figure for each chain.
pub fn join(strokes: [Stroke], gap: Gap, venue: [Zone]) -> List<Figure> {
  claim every figure in result { is_connected(figure, strokes, gap) }
  claim result.size <= strokes.size
  claim every figure in result { follows_strokes(figure, strokes, gap) }
  claim every stroke in strokes {
    any figure in result { holds_stroke(figure, stroke) }
  }

  claim if are_clear(strokes, venue) {
    every figure in result { is_clear_figure(figure, venue) }
  }

  found = chains(strokes, gap, venue)
  figures = found.map(chain => figure_of(chain, strokes))
  prove every i in 0..found.size { follows_strokes(figures[i], strokes, gap) } by {
    unbroken_chain_follows_strokes(found[i], strokes, gap)
  }

  prove every i in 0..found.size {
    if are_clear(strokes, venue) { is_clear_figure(figures[i], venue) }
  } by {
    clear_chain_makes_a_clear_figure(found[i], strokes, venue)
  }

  prove every index in 0..strokes.size {
    any figure in figures { holds_stroke(figure, strokes[index]) }
  } by {
    some_chain_holds(found, strokes, index)
  }

  figures
}

// Puts each stroke in one chain. A dot stays alone, since it would vanish inside a line. Otherwise,
// ends of different chains never touch.
pub fn chains(strokes: [Stroke], gap: Gap, venue: [Zone]) -> List<Chain> {
  claim every chain in result { is_unbroken(chain, strokes, gap) }
  claim every chain in result { has_clear_joints(chain, strokes, venue) }
  claim result.size <= strokes.size
  claim every index in 0..strokes.size { result.sum(chain => times_in(chain, index)) == 1 }
  claim every chain in result { chain.size == 1 or has_no_dot(chain, strokes) }

  var free = joinable_ends(strokes), found = List<Chain>()
  for stroke in 0..strokes.size {
    invariant every i in 0..strokes.size {
      if i < stroke or strokes[i].is_dot() { free.is_used[i] }
    }

    invariant every i in 0..strokes.size {
      found.sum(chain => times_in(chain, i))
        == Int(if strokes[i].is_dot() { i < stroke } else { free.is_used[i] })
    }

    if strokes[stroke].is_dot() {
      found.push([Link { stroke, is_reversed: false }])
      continue
    }

    if not free.has(stroke) { continue }
    free.remove(stroke)

    // It grows backward first, so that this stroke ends up running the way it was drawn.
    backward = extended([Link { stroke, is_reversed: true }], strokes, gap, venue, edit free)
    proof joints_are_clear_either_way(backward, strokes, venue)
    found.push(extended(turned_around(backward), strokes, gap, venue, edit free))
  }

  found
}

// Groups the indexes of the strokes that touch end to end, however they branch.
pub fn webs(strokes: [Stroke], gap: Gap, venue: [Zone]) -> List<List<Int>> {
  var free = joinable_ends(strokes), found = List<List<Int>>()
  for index, stroke in strokes {
    if stroke.is_dot() { found.push([index]) }
  }

  for first in 0..strokes.size {
    if not free.has(first) { continue }
    free.remove(first)
    var web: List<Int> = [first], done = 0
    while done < web.size {
      for tip in [strokes[web[done]].first(), strokes[web[done]].last()] {
        while free.nearest(tip, within: gap, venue: venue) is some(end) {
          free.remove(end.line)
          web.push(end.line)
        }
      }

      done += 1
    }

    found.push(web)
  }

  found
}

// The ends of all the strokes but dots.
fn joinable_ends(strokes: [Stroke]) -> Ends {
  claim result.is_used.size == strokes.size
  claim every i in 0..strokes.size { result.is_used[i] == strokes[i].is_dot() }

  var free = Ends.of(strokes.map(stroke => (stroke.first(), stroke.last())))
  for index, stroke in strokes {
    if stroke.is_dot() { free.remove(index) }
  }

  free
}

fn extended(
  take chain: Chain,
  strokes: [Stroke],
  gap: Gap,
  venue: [Zone],
  edit free: Ends,
) -> Chain {
  proved require is_unbroken(chain, strokes, gap), has_clear_joints(chain, strokes, venue)
  claim is_unbroken(result, strokes, gap) and has_clear_joints(result, strokes, venue)

  // It gains the strokes that it uses up, once each.
  claim free.is_used.size == old free.is_used.size
  claim every i in 0..free.is_used.size {
    (free.is_used[i] or not (old free.is_used)[i])
      and times_in(result, i) - times_in(old chain, i)
        == Int(free.is_used[i]) - Int((old free.is_used)[i])
  }

  loop {
    tip = chain[chain.size - 1].flipped().start(strokes)

    // The search isn't proved, so it only proposes an end.
    end = free.nearest(tip, within: gap, venue: venue) else return chain
    next = Link { stroke: end.line, is_reversed: end.is_last }
    start = next.start(strokes)
    if not touches(tip, start, gap) or not zones.allow(venue, tip, start) { return chain }
    free.remove(next.stroke)
    chain.push(next)
  }
}

fn touches(a: Position, b: Position, gap: Gap) -> Bool {
  claim result == is_within(a, b, gap)

  a.distance_squared(b) <= gap * gap
}

fn turned_around(chain: Chain) -> Chain {
  claim every stroke: Int { times_in(result, stroke) == times_in(chain, stroke) }

  chain.reversed().map(link => link.flipped())
}

fn Link.flipped(self) -> Link { Link { stroke: @stroke, is_reversed: not @is_reversed } }

fn Link.start(self, strokes: [Stroke]) -> Position {
  if @is_reversed { strokes[@stroke].last() } else { strokes[@stroke].first() }
}

fn figure_of(chain: Chain, strokes: [Stroke]) -> Figure {
  claim every vertex in result { visits(chain, strokes, vertex.at) }
  claim result == vertices_of(chain, strokes)

  var vertices = List<Vertex>()
  for link in chain {
    stroke = strokes[link.stroke]
    var part = stroke.line.map(at => Vertex { at, color: stroke.color })
    if link.is_reversed { part.reverse() }
    vertices.append(part)
  }

  vertices
}
