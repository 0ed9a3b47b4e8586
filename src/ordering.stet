// Chooses the order and direction of figures, to shorten the dark travel from home and back.
import ./drawing { Figure, is_part_of, is_same_shape }
import ./ends { Ends }
import ./geometry { Position, home }

// These keep the time spent improving a tour in proportion to its size.
const max_passes = 8
const longest_reversal = 64

type Visit {
  figure: Size,
  entry: Position,
  exit: Position,
  is_reversed: Bool = false,
  seam: Size = 0,  // the vertex at which a closed figure is entered and left
}

// Whether the tour visits each figure once, and only moves the seam of a closed one.
spec fn is_tour_of(tour: [Visit], figures: [Figure]) -> Bool {
  tour.size == figures.size
    and tour.all_distinct(visit => visit.figure)
    and every visit in tour { is_visit_of(visit, figures) }
}

spec fn is_visit_of(visit: Visit, figures: [Figure]) -> Bool {
  visit.figure < figures.size
    and (is_closed(figures[visit.figure]) or (visit.seam == 0 and visit.entry != visit.exit))
}

spec fn is_closed(figure: Figure) -> Bool { figure[0].at == figure[figure.size - 1].at }

pub fn order(figures: [Figure]) -> List<Figure> {
  claim result.size == figures.size

  // No figure is lost, and none gains or loses an edge.
  claim every figure in figures {
    any ordered in result { is_same_shape(ordered, figure) }
  }

  claim every ordered in result {
    any figure in figures { is_same_shape(ordered, figure) }
  }

  var tour = nearest_first(figures)
  for _ in 0..max_passes {
    has_moved_seams = move_seams(edit tour, figures)
    has_reversed_runs = reverse_runs(edit tour)
    if not has_moved_seams and not has_reversed_runs { break }
  }

  arranged = tour.map(visit => visit.arrange(figures[visit.figure]))
  proof pigeonhole_in_range(tour, visit => visit.figure, 0, figures.size)

  // There are as many visits as figures, and no two are to the same one, so none is missed.
  prove every index in 0..figures.size {
    any visit in tour { visit.figure == index }
  }

  arranged
}

fn nearest_first(figures: [Figure]) -> List<Visit> {
  claim is_tour_of(result, figures)

  tips = figures.map(figure => (figure[0].at, figure[figure.size - 1].at))
  var free = Ends.of(tips), tour = List<Visit>()
  for place in 0..figures.size {
    invariant every visit in tour { is_visit_of(visit, figures) and free.is_used[visit.figure] }

    end = free.nearest(exit_before(tour, place)) else panic("a figure is left for each place")
    free.remove(end.line)
    (entry, exit) = tips[end.line]
    var visit = Visit { figure: end.line, entry, exit }
    if end.is_last and entry != exit { visit.turn_around() }
    tour.push(visit)
  }

  tour
}

// Enters each closed figure where the detour is least. Returns whether anything changed.
fn move_seams(edit tour: [Visit], figures: [Figure]) -> Bool {
  proved require is_tour_of(tour, figures)
  claim is_tour_of(tour, figures)

  var has_changed = false
  for place in 0..tour.size {
    (before, after) = (exit_before(tour, place), entry_after(tour, place))
    edit visit = tour[place]
    if visit.entry != visit.exit { continue }
    for seam, vertex in figures[visit.figure] {
      current = before.distance(visit.entry) + visit.exit.distance(after)
      if is_shorter(before.distance(vertex.at) + vertex.at.distance(after), current) {
        visit = Visit { ..visit, seam, entry: vertex.at, exit: vertex.at }
        has_changed = true
      }
    }
  }

  has_changed
}

// One pass of 2-opt, which traces a run of figures backward wherever that shortens the jumps at its
// two ends. Returns whether anything changed.
fn reverse_runs(edit tour: [Visit]) -> Bool {
  claim every figures: List<Figure> {
    if is_tour_of(old tour, figures) { is_tour_of(tour, figures) }
  }

  var has_changed = false
  for first in 0..tour.size {
    for last in first..min(first + longest_reversal, tour.size) {
      (before, after) = (exit_before(tour, first), entry_after(tour, last))
      (entry, exit) = (tour[first].entry, tour[last].exit)
      current = before.distance(entry) + exit.distance(after)
      if is_shorter(before.distance(exit) + entry.distance(after), current) {
        reverse_run(edit tour, first, last)
        has_changed = true
      }
    }
  }

  has_changed
}

fn reverse_run(edit tour: [Visit], first: Size, last: Size) {
  claim every figures: List<Figure> {
    if is_tour_of(old tour, figures) { is_tour_of(tour, figures) }
  }

  tour[first..last + 1].reverse()
  for edit visit in tour[first..last + 1] { visit.turn_around() }
}

// Ignores a gain that may be only rounding.
fn is_shorter(proposed: F64, current: F64) -> Bool { proposed < current - 0.001 }

fn exit_before(tour: [Visit], place: Int) -> Position { tour.get(place - 1)?.exit else home }
fn entry_after(tour: [Visit], place: Int) -> Position { tour.get(place + 1)?.entry else home }

fn Visit.turn_around(edit self) {
  swap(edit @entry, edit @exit)
  @is_reversed = not @is_reversed
}

fn Visit.arrange(self, figure: Figure) -> Figure {
  claim is_part_of(result, figure)
  claim if @seam == 0 or is_closed(figure) { is_same_shape(result, figure) }

  var vertices = copy figure[@seam..]
  if @seam > 0 { vertices.extend(figure[..@seam + 1]) }
  if @is_reversed { vertices.reverse() }

  vertices
}
