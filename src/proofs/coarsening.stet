// Lemmas about building an outline, a chord at a time.
part of coarsening

proof fn root_bounds_its_square(square: F64, limit: Tolerance) {
  require 0.0 <= square <= 1e21, square.sqrt() <= F64(limit)
  claim square <= F64(limit * limit) + 0.25
}

proof fn chord_extends_outline(
  before: [Vertex],
  after: [Vertex],
  figure: Figure,
  start: Int,
  end: Int,
  limit: Int,
) {
  require 0 <= start < end < figure.size, outlines_up_to(before, figure, start, limit)

  spec (from, to, last) = (figure[start].at, figure[end].at, before[before.size - 1])

  require last.at == from, hugs(figure[start..end + 1], from, to, limit)
  require every i in start + 1..end + 1 { figure[i].color == figure[end].color }
  require after == if from == to { before } else { before + [figure[end]] }
  require from != to or end == start + 1 or figure[end].color == last.color

  claim outlines_up_to(after, figure, end, limit)

  prove is_chord_of(from, to, figure, limit)
  prove every i in 1..start + 1 {
    if figure[i - 1].at != figure[i].at { stands_for(after, figure[i - 1].at, figure[i], limit) }
  } by {
    still_stands_for(before, after, figure[i - 1].at, figure[i], limit)
  }

  prove every i in start..end + 1 {
    is_near(figure[i].at, after[max(after.size - 2, 0)].at, to, limit)
  } by {
    prove figure[start..end + 1][i - start] == figure[i]
    prove is_near(figure[i].at, from, to, limit)
    if from == to {
      near_a_spot(figure[i].at, after[max(after.size - 2, 0)].at, to, limit)
    }
  }

  prove every i in start + 1..end + 1 {
    if figure[i - 1].at != figure[i].at { stands_for(after, figure[i - 1].at, figure[i], limit) }
  } by {
    prove is_beside_chord(after, after.size - 1, figure[i - 1].at, figure[i], limit)
  }
}

// What's near a spot is near any line that ends there.
proof fn near_a_spot(at: Position, from: Position, spot: Position, limit: Int) {
  require is_near(at, spot, spot, limit)
  claim is_near(at, from, spot, limit)
}

proof fn still_stands_for(
  before: [Vertex],
  after: [Vertex],
  from: Position,
  to: Vertex,
  limit: Int,
) {
  require before.is_prefix_of(after), stands_for(before, from, to, limit)
  claim stands_for(after, from, to, limit)

  prove every end in 0..before.size {
    if is_beside_chord(before, end, from, to, limit) {
      is_beside_chord(after, end, from, to, limit)
    }
  }
}
