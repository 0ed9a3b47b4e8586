import ./joining
import ./samples { Sketch, figure, strokes_of }

test "figures are put in order, and turned to face the way of travel" {
  expect order([
    figure([(50, 90), (50, 10)]),
    figure([(0, 20), (40, 90)]),
    figure([(40, 0), (10, 0)]),
  ]) == [figure([(10, 0), (40, 0)]), figure([(50, 10), (50, 90)]), figure([(40, 90), (0, 20)])]
}

test "a closed figure is entered at its nearest vertex" {
  expect order([figure([(90, 90), (10, 0), (90, 0), (90, 90)])])
    == [figure([(10, 0), (90, 0), (90, 90), (90, 90), (10, 0)])]
}

test "it doesn't swing from side to side, as always taking the nearest would" {
  dots = [10, -20, 60, -150, 400].map(x => figure([(x, 0)]))
  stops = [home] + order(dots).map(dot => dot[0].at) + [home]
  expect List.filled_by(6, i => stops[i].distance(stops[i + 1])).sum() == 2.0 * (150.0 + 400.0)
}

// Each edge that has a length, in both directions, with its color.
fn edges(figures: [Figure]) -> List<Text> {
  var found = List<Text>()
  for line in figures.flat_map(line => [line, line.reversed()]) {
    for i in 1..line.size {
      if line[i - 1].at != line[i].at {
        found.push("{line[i - 1].at} {line[i].at} {line[i].color}")
      }
    }
  }

  found.sorted()
}

test "ordering neither adds an edge nor loses one" (sketches: List<Sketch>) {
  figures = joining.join(strokes_of(sketches), 0, [])
  expect edges(order(figures)) == edges(figures)
}
