// Lemmas about the figure that a chain of strokes makes.
part of joining

spec fn part_of(link: Link, strokes: [Stroke]) -> [Vertex] {
  stroke = strokes.get(link.stroke) else return []
  part = stroke.line.map(at => Vertex { at, color: stroke.color })
  if link.is_reversed { part.reversed() } else { part }
}

spec fn vertices_of(chain: [Link], strokes: [Stroke]) -> [Vertex] {
  last = chain.last() else return []
  vertices_of(chain[..chain.size - 1], strokes) + part_of(last, strokes)
}

proof fn unbroken_chain_follows_strokes(chain: [Link], strokes: [Stroke], gap: Int) {
  require chain.size > 0, is_unbroken(chain, strokes, gap)

  spec (path, last) = (vertices_of(chain, strokes), chain[chain.size - 1])
  claim follows_strokes(path, strokes, gap)
  claim path.size > 0
    and path[path.size - 1].at == end_of(strokes[last.stroke], not last.is_reversed)

  if chain.size > 1 {
    unbroken_chain_follows_strokes(chain[..chain.size - 1], strokes, gap)
  }
}

proof fn some_chain_holds(found: [Chain], strokes: [Stroke], index: Int) {
  require 0 <= index < strokes.size, found.sum(chain => times_in(chain, index)) > 0
  require every chain in found { chain.size == 1 or has_no_dot(chain, strokes) }
  claim any chain in found { holds_stroke(vertices_of(chain, strokes), strokes[index]) }

  if found.first_where(chain => times_in(chain, index) > 0) is some(chain) {
    if strokes[index].is_dot() {
      prove chain.size == 1 and chain[0].stroke == index
    } else {
      prove every i in 1..strokes[index].line.size {
        has_edge(
          vertices_of(chain, strokes),
          vertex_of(strokes[index], i - 1),
          vertex_of(strokes[index], i),
        )
      } by {
        chain_has_edge(chain, strokes, index, i)
      }
    }
  }
}

proof fn chain_has_edge(chain: [Link], strokes: [Stroke], index: Int, end: Int) {
  require 0 <= index < strokes.size, 1 <= end < strokes[index].line.size, times_in(chain, index) > 0

  spec (a, b) = (vertex_of(strokes[index], end - 1), vertex_of(strokes[index], end))
  claim has_edge(vertices_of(chain, strokes), a, b)

  spec (earlier, last) = (chain[..chain.size - 1], chain[chain.size - 1])
  if last.stroke != index { chain_has_edge(earlier, strokes, index, end) }
}

proof fn joints_are_clear_either_way(chain: Chain, strokes: [Stroke], venue: [Zone]) {
  require has_clear_joints(chain, strokes, venue)
  claim every i in 1..chain.size {
    is_clear(
      end_of(strokes[chain[i].stroke], chain[i].is_reversed),
      end_of(strokes[chain[i - 1].stroke], not chain[i - 1].is_reversed),
      venue,
    )
  }
}

proof fn clear_stroke_makes_a_clear_part(link: Link, strokes: [Stroke], venue: [Zone]) {
  require link.stroke < strokes.size, are_clear(strokes, venue)
  claim is_clear_figure(part_of(link, strokes), venue)
}

proof fn clear_chain_makes_a_clear_figure(chain: [Link], strokes: [Stroke], venue: [Zone]) {
  require chain.size > 0, has_clear_joints(chain, strokes, venue), are_clear(strokes, venue)

  spec (path, last) = (vertices_of(chain, strokes), chain[chain.size - 1])
  claim is_clear_figure(path, venue)
  claim path.size > 0
    and path[path.size - 1].at == end_of(strokes[last.stroke], not last.is_reversed)

  clear_stroke_makes_a_clear_part(last, strokes, venue)
  if chain.size > 1 {
    clear_chain_makes_a_clear_figure(chain[..chain.size - 1], strokes, venue)
  }
}
