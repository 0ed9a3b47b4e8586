// Lemmas about turning a figure around, and entering it at another vertex.
part of ordering

spec fn is_turned(visit: Visit, was: Visit) -> Bool {
  visit.figure == was.figure
    and visit.seam == was.seam
    and visit.entry == was.exit
    and visit.exit == was.entry
}

proof fn is_its_own_shape(figure: Figure) {
  claim is_same_shape(figure, figure)

  prove every i in 1..figure.size { has_edge(figure, figure[i - 1], figure[i]) }
}

proof fn moving_the_seam_keeps_the_shape(figure: Figure, seam: Int, moved: Figure) {
  require 0 < seam < figure.size, is_closed(figure), moved == figure[seam..] + figure[..seam + 1]
  claim is_same_shape(moved, figure)

  spec tail = figure.size - seam
  prove every i in 0..figure.size {
    figure[i] == moved[if i < seam { i + tail } else { i - seam }]
  }

  prove every i in 1..figure.size { has_edge(moved, figure[i - 1], figure[i]) } by {
    drawing.neighbors_make_an_edge(
      moved,
      if i <= seam { i + tail } else { i - seam },
      figure[i - 1],
      figure[i],
    )
  }

  prove every i in 1..moved.size {
    if i != tail { has_edge(figure, moved[i - 1], moved[i]) }
  } by {
    drawing.neighbors_make_an_edge(
      figure,
      if i < tail { i + seam } else { i - tail },
      moved[i - 1],
      moved[i],
    )
  }

  prove lies_on(moved, figure)
  prove lies_on(figure, moved)
}

proof fn reversing_keeps_the_shape(figure: Figure, forward: Figure, backward: Figure) {
  require is_same_shape(forward, figure), backward == forward.reversed()
  claim is_same_shape(backward, figure)

  spec size = forward.size
  prove lies_on(forward, figure) and lies_on(figure, forward)
  prove every i in 0..size { forward[i] == backward[size - 1 - i] }
  prove every i in 1..size {
    has_edge(backward, forward[i - 1], forward[i])
      and has_edge(backward, forward[i], forward[i - 1])
  } by {
    drawing.neighbors_make_an_edge(backward, size - i, forward[i - 1], forward[i])
    drawing.neighbors_make_an_edge(backward, size - i, forward[i], forward[i - 1])
  }

  prove every i in 1..size {
    backward[i - 1].at == backward[i].at or has_edge(figure, backward[i - 1], backward[i])
  } by {
    prove backward[i - 1] == forward[size - i] and backward[i] == forward[size - i - 1]
  }

  prove lies_on(backward, figure)
  prove lies_on(figure, backward)
}
