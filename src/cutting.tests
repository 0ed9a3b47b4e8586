import ./lines { Line, edges_of }
import ./samples { positions }
import ./stepping
import ./venues { Offset, Patches, box }

fn left_of(pairs: [(Int, Int)], venue: [Zone]) -> Text {
  cut(positions(pairs), venue).map(piece => piece.map(at => "{at.x},{at.y}").join(" ")).join(" | ")
}

fn pole() -> Zone { box((-10, 0), (10, 99)) }

test "a line stops short of each zone, and carries on after it" {
  expect left_of([(-50, 5), (50, 5), (50, 9)], [pole()]) == "-50,5 -13,5 | 13,5 50,5 50,9"
  expect left_of([(90, 5), (-50, 5)], [pole(), box((40, 0), (50, 9)), box((0, 0), (20, 9))])
    == "90,5 53,5 | 37,5 23,5 | -13,5 -50,5"
}

test "a line that crosses the whole field is cut as closely" {
  slope = Zone.polygon("slope", positions([(-32768, -32768), (32767, -32768), (32767, 32767)]))
  expect left_of([(-32768, 32767), (32767, -32768)], [slope]) == "-32768,32767 -3,2"
}

test "a dot, or a line along the edge, is kept whole or not at all" {
  y = each(5, 0, -2, -3)
  expect left_of([(0, y)], [pole()]) == if y == -3 { "0,-3" } else { "" }
  expect left_of([(-9, y), (9, y)], [pole()]) == if y == -3 { "-9,-3 9,-3" } else { "" }
}

test "a line that barely leaves a zone doesn't become a dot" {
  expect left_of([(0, 5), (13, 5), (0, 9)], [pole()]) == ""
}

test "a line that comes back the way it went is two pieces" {
  expect left_of([(50, 5), (0, 5), (40, 5)], [pole()]) == "50,5 13,5 | 13,5 40,5"
}

test "a closed line that loses one stretch is one piece, wherever it starts" {
  ring: List<(Int, Int)> = [(-50, 5), (0, 5), (50, 5), (50, -50), (-50, -50)]
  seam = each(0..5)
  expect left_of(ring[seam..] + ring[..seam + 1], [pole()])
    == "13,5 50,5 50,-50 -50,-50 -50,5 -13,5"
}

test "a line is closed if its ends differ only by rounding" {
  expect left_of([(-50, 5), (50, 5), (50, -50), (-51, 4)], [pole()])
    == "13,5 50,5 50,-50 -51,4 -50,5 -13,5"
  expect left_of([(-50, 5), (50, 5), (50, -50), (-50, 3)], [pole()])
    == "-50,5 -13,5 | 13,5 50,5 50,-50 -50,3"
}

type Route = List<(Offset, Offset)> where 1 <= it.size <= 5

test "the pieces keep out, add nothing, and lack only what's near a zone" (
  path: Route,
  patches: Patches,
  is_closed: Bool,
) {
  scale = each(1, 3, 20)
  venue = patches.filter_map(patch => patch.zone("zone", scale))
  var line: Polyline = positions(path.map(((x, y)) => (scale * x, scale * y)))
  if is_closed { line.push(line[0]) }
  line.dedup()

  (drawn, left) = (edges_of(line), cut(line, venue).flat_map(piece => edges_of(piece)))
  for Line { from, to, .. } in left {
    expect zones.allow(venue, from, to) and venue.all(zone => venues.distance(zone, from, to) > 1.0)

    // The tiny edge that closes a line may be new.
    expect drawn.any(edge => edge.passes(from, 1.0) and edge.passes(to, 1.0))
      or from.distance(to) < 2.0
  }

  // Flattening a curve may take the other 2 of the 8 units.
  for Line { from, to, .. } in drawn {
    for at in stepping.steps(from, to, 2) {
      expect left.any(edge => edge.passes(at, 2.0))
        or venue.any(zone => venues.distance(zone, at, at) <= 6.0)
    }
  }

  for zone in venue {
    nearest = drawn.map(edge => venues.distance(zone, edge.from, edge.to)).min() else panic("drawn")
    expect if touches(line, zone) { nearest <= 3.0 } else { nearest > 2.0 }
  }
}
