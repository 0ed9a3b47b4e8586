// Lemmas about building an outline, a chord at a time.
part of coarsening

proof fn chord_extends_outline(
  before: [Vertex],
  after: [Vertex],
  figure: Figure,
  start: Int,
  end: Int,
  limit: Int,
) {
  require 0 <= start < end < figure.size, outlines_up_to(before, figure, start, limit)

  spec (from, to, last) = (figure[start].at, figure[end].at, before[before.size - 1])

  require last.at == from, hugs(figure[start..end + 1], from, to, limit)
  require every i in start + 1..end + 1 { figure[i].color == figure[end].color }
  require after == if from == to { before } else { before + [figure[end]] }
  require from != to or end == start + 1 or figure[end].color == last.color

  claim outlines_up_to(after, figure, end, limit)

  prove every i in start..end + 1 {
    is_near(figure[i].at, after[max(after.size - 2, 0)].at, to, limit)
  }
}
