// Turns curves into short lines in the projector's field, and cuts off what's outside the page.
import ../drawing { Length, Polyline }
import ../geometry { Coordinate, Position }
import ./curves { Cubic, Subpath, max_magnitude }
import ./transforms { Vector }

// The farthest that a line may be from its curve, before rounding.
const flatness = 1.0

// Keeps a line that's drawn on the very edge of the page, and still rounds to a place inside it.
const margin = 0.25

pub data Piece { line: Polyline, length: Length }

// The page reaches `reach` from the origin along each axis. Returns a piece for each stretch of
// the subpath that's on the page.
pub fn flatten(subpath: Subpath, reach: Vector) -> List<Piece> {
  [first, ..] = subpath else return []
  var places: List<Vector> = [first.from]
  for curve in subpath {
    if not curve.controls().all(control => control.length() <= max_magnitude) {
      fail curves.too_far()
    }

    subdivide(curve, reach, edit places)
  }

  edge = reach.map(half => half + margin)
  if places.all(place => is_on_page(place, edge)) { return [rounded(places)] }

  var stretches = clip(places, edge)
  if closes_on_page(places, edge) {
    opening = stretches.remove(0)
    stretches[stretches.size - 1].append(opening)
  }

  // A line that only grazes the page mustn't turn into a bright dot.
  stretches.map(stretch => rounded(stretch)).filter(piece => piece.line.size > 1)
}

fn subdivide(curve: Cubic, reach: Vector, edit places: List<Vector>) {
  if is_flat(curve) or is_beside_page(curve, reach) { return places.push(curve.to) }
  (early, late) = curve.halves()
  subdivide(early, reach, edit places)
  subdivide(late, reach, edit places)
}

fn is_flat(curve: Cubic) -> Bool {
  chord = curve.to - curve.from
  direction = chord.normalize_or_zero()
  [curve.first - curve.from, curve.second - curve.from].all(control => {
    nearest = direction * control.dot(direction).clamp(0.0, chord.length())
    (control - nearest).length() <= flatness
  })
}

fn is_beside_page(curve: Cubic, reach: Vector) -> Bool {
  [-1.0, 1.0].any(side => {
    curve.controls().all(control => control.x * side > reach.x + margin)
      or curve.controls().all(control => control.y * side > reach.y + margin)
  })
}

fn is_on_page(place: Vector, edge: Vector) -> Bool {
  place.x.abs() <= edge.x and place.y.abs() <= edge.y
}

// Whether the last stretch runs on into the first. A circle's ends differ by rounding.
fn closes_on_page(places: [Vector], edge: Vector) -> Bool {
  (start, end) = (places[0], places[places.size - 1])
  is_on_page(start, edge) and is_on_page(end, edge) and (end - start).length() <= margin
}

fn clip(places: [Vector], edge: Vector) -> List<List<Vector>> {
  var stretches = List<List<Vector>>()
  for i in 1..places.size {
    (from, to) = (places[i - 1], places[i])
    (enters_x, leaves_x) = span_inside(from.x, to.x, edge.x) else continue
    (enters_y, leaves_y) = span_inside(from.y, to.y, edge.y) else continue
    (enters, leaves) = (max(enters_x, enters_y), min(leaves_x, leaves_y))
    if enters > leaves { continue }

    if i == 1 or not is_on_page(from, edge) { stretches.push([from.mix(to, enters)]) }
    stretches[stretches.size - 1].push(from.mix(to, leaves))
  }

  stretches
}

// The fractions of the way between which one coordinate is within `edge` of zero.
fn span_inside(from: F64, to: F64, edge: F64) -> (F64, F64)? {
  if min(from, to) > edge or max(from, to) < -edge { return none }
  if from == to { return (0.0, 1.0) }
  ((from.clamp(-edge, edge) - from) / (to - from), (to.clamp(-edge, edge) - from) / (to - from))
}

fn rounded(places: [Vector]) -> Piece {
  var line = places.map(place => Position { x: coordinate(place.x), y: coordinate(place.y) })
  line.dedup()
  Piece { line, length: drawing.length_through(places) }
}

fn coordinate(number: F64) -> Coordinate {
  number.round().to_int(-32768, 32767) else panic("the page is inside the field")
}
