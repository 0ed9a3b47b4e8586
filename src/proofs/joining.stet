// Lemmas about the figure that a chain of strokes makes.
part of joining

spec fn part_of(link: Link, strokes: [Stroke]) -> [Vertex] {
  stroke = strokes.get(link.stroke) else return []
  part = stroke.line.map(at => Vertex { at, color: stroke.color })
  if link.is_reversed { part.reversed() } else { part }
}

spec fn vertices_of(chain: [Link], strokes: [Stroke]) -> [Vertex] {
  last = chain.last() else return []
  vertices_of(chain[..chain.size - 1], strokes) + part_of(last, strokes)
}

proof fn unbroken_chain_follows_strokes(chain: [Link], strokes: [Stroke], gap: Int) {
  require chain.size > 0, is_unbroken(chain, strokes, gap)

  spec (path, last) = (vertices_of(chain, strokes), chain[chain.size - 1])
  claim follows_strokes(path, strokes, gap)
  claim path.size > 0
    and path[path.size - 1].at == end_of(strokes[last.stroke], not last.is_reversed)

  part_follows_its_stroke(last, strokes, gap)
  if chain.size > 1 {
    unbroken_chain_follows_strokes(chain[..chain.size - 1], strokes, gap)
    spec (before, part) = (vertices_of(chain[..chain.size - 1], strokes), part_of(last, strokes))
    prove is_end(before[before.size - 1].at, strokes) and is_end(part[0].at, strokes)
    prove is_hop(before[before.size - 1].at, part[0].at, strokes, gap)
    paths_join(before, part, strokes, gap)
  }
}

proof fn part_follows_its_stroke(link: Link, strokes: [Stroke], gap: Int) {
  require link.stroke < strokes.size

  spec (part, stroke) = (part_of(link, strokes), strokes[link.stroke])
  claim follows_strokes(part, strokes, gap)
  claim part.size > 0 and part[0].at == end_of(stroke, link.is_reversed)
  claim part[part.size - 1].at == end_of(stroke, not link.is_reversed)

  prove every at in stroke.line { is_vertex(at, strokes) }
  prove every i in 1..stroke.line.size { is_edge(stroke.line[i - 1], stroke.line[i], strokes) }
}

proof fn paths_join(a: [Vertex], b: [Vertex], strokes: [Stroke], gap: Int) {
  require a.size > 0, b.size > 0, is_hop(a[a.size - 1].at, b[0].at, strokes, gap)
  require follows_strokes(a, strokes, gap), follows_strokes(b, strokes, gap)
  claim follows_strokes(a + b, strokes, gap)
}

proof fn some_chain_holds(found: [Chain], strokes: [Stroke], index: Int) {
  require 0 <= index < strokes.size, found.sum(chain => times_in(chain, index)) > 0
  require every chain in found { chain.size == 1 or has_no_dot(chain, strokes) }
  claim any chain in found { holds_stroke(vertices_of(chain, strokes), strokes[index]) }

  if found.first_where(chain => times_in(chain, index) > 0) is some(chain) {
    if strokes[index].is_dot() {
      prove chain.size == 1 and chain[0].stroke == index
      prove vertices_of(chain, strokes) == part_of(chain[0], strokes)
    } else {
      prove every i in 1..strokes[index].line.size {
        has_edge(
          vertices_of(chain, strokes),
          vertex_of(strokes[index], i - 1),
          vertex_of(strokes[index], i),
        )
      } by {
        chain_has_edge(chain, strokes, index, i)
      }
    }

    prove holds_stroke(vertices_of(chain, strokes), strokes[index])
  }
}

proof fn chain_has_edge(chain: [Link], strokes: [Stroke], index: Int, end: Int) {
  require 0 <= index < strokes.size, 1 <= end < strokes[index].line.size, times_in(chain, index) > 0

  spec (a, b) = (vertex_of(strokes[index], end - 1), vertex_of(strokes[index], end))
  claim has_edge(vertices_of(chain, strokes), a, b)

  spec (earlier, last) = (chain[..chain.size - 1], chain[chain.size - 1])
  spec part = part_of(last, strokes)
  if last.stroke != index {
    chain_has_edge(earlier, strokes, index, end)
  } else if last.is_reversed {
    drawing.neighbors_make_an_edge(part, part.size - end, a, b)
  } else {
    drawing.neighbors_make_an_edge(part, end, a, b)
  }

  drawing.joining_keeps_edges(vertices_of(earlier, strokes), part, a, b)
}
