// Joins strokes whose ends touch, so that the beam can stay lit from one to the next.
import ./drawing { Figure, Stroke, Vertex }
import ./ends { Ends }
import ./geometry { Position, is_within }

// Two ends touch if they're at most this far apart.
pub type Gap = Int where 0 <= it <= 65535

// A stroke, by its place in the list of strokes, and the direction in which it's traced.
pub data Link { stroke: Size, is_reversed: Bool }
pub type Chain = List<Link> where it.size > 0

// Whether each stroke ends within `gap` of where the next one starts.
pub spec fn is_unbroken(chain: [Link], strokes: [Stroke], gap: Int) -> Bool {
  (every link in chain { link.stroke < strokes.size }) and every i in 1..chain.size {
    is_within(
      end_of(strokes[chain[i - 1].stroke], not chain[i - 1].is_reversed),
      end_of(strokes[chain[i].stroke], chain[i].is_reversed),
      gap,
    )
  }
}

pub spec fn end_of(stroke: Stroke, is_last: Bool) -> Position {
  stroke.line[if is_last { stroke.line.size - 1 } else { 0 }]
}

pub spec fn visits(chain: [Link], strokes: [Stroke], at: Position) -> Bool {
  any link in chain {
    link.stroke < strokes.size and strokes[link.stroke].line.has(at)
  }
}

// Whether both positions are vertices of one stroke, or of an unbroken chain of strokes.
pub spec fn are_connected(a: Position, b: Position, strokes: [Stroke], gap: Int) -> Bool {
  opaque
  any chain: Chain {
    is_unbroken(chain, strokes, gap) and visits(chain, strokes, a) and visits(chain, strokes, b)
  }
}

pub spec fn is_connected(figure: Figure, strokes: [Stroke], gap: Int) -> Bool {
  every a in figure {
    every b in figure { are_connected(a.at, b.at, strokes, gap) }
  }
}

// Returns a figure for each chain.
pub fn join(strokes: [Stroke], gap: Gap) -> List<Figure> {
  claim every figure in result { is_connected(figure, strokes, gap) }
  claim result.size <= strokes.size

  chains(strokes, gap).map(chain => figure_of(chain, strokes))
}

// Puts each stroke in one chain. A dot stays alone, since it would vanish inside a line. Otherwise,
// ends of different chains never touch.
pub fn chains(strokes: [Stroke], gap: Gap) -> List<Chain> {
  claim every chain in result { is_unbroken(chain, strokes, gap) }
  claim result.size <= strokes.size

  var free = Ends.of(strokes.map(stroke => (stroke.first(), stroke.last())))
  for index, stroke in strokes {
    if stroke.is_dot() { free.remove(index) }
  }

  var found = List<Chain>()
  for stroke in 0..strokes.size {
    if strokes[stroke].is_dot() {
      found.push([Link { stroke, is_reversed: false }])
      continue
    }

    if not free.has(stroke) { continue }
    free.remove(stroke)

    // It grows backward first, so that this stroke ends up running the way it was drawn.
    backward = extended([Link { stroke, is_reversed: true }], strokes, gap, edit free)
    found.push(extended(turned_around(backward), strokes, gap, edit free))
  }

  found
}

fn extended(take chain: Chain, strokes: [Stroke], gap: Gap, edit free: Ends) -> Chain {
  proved require is_unbroken(chain, strokes, gap)
  claim is_unbroken(result, strokes, gap)

  loop {
    tip = chain[chain.size - 1].flipped().start(strokes)

    // The search isn't proved, so it only proposes an end.
    end = free.nearest(tip, within: gap) else return chain
    next = Link { stroke: end.line, is_reversed: end.is_last }
    if not touches(tip, next.start(strokes), gap) { return chain }
    free.remove(next.stroke)
    chain.push(next)
  }
}

fn touches(a: Position, b: Position, gap: Gap) -> Bool {
  claim result == is_within(a, b, gap)

  a.distance_squared(b) <= gap * gap
}

fn turned_around(chain: Chain) -> Chain { chain.reversed().map(link => link.flipped()) }

fn Link.flipped(self) -> Link { Link { stroke: @stroke, is_reversed: not @is_reversed } }

fn Link.start(self, strokes: [Stroke]) -> Position {
  if @is_reversed { strokes[@stroke].last() } else { strokes[@stroke].first() }
}

fn figure_of(chain: Chain, strokes: [Stroke]) -> Figure {
  claim every vertex in result { visits(chain, strokes, vertex.at) }

  var vertices = List<Vertex>()
  for link in chain {
    stroke = strokes[link.stroke]
    var part = stroke.line.map(at => Vertex { at, color: stroke.color })
    if link.is_reversed { part.reverse() }
    vertices.append(part)
  }

  vertices
}
