// Zones to generate, and a plain way to measure against them that shares no code with the real one.
import ./geometry { Position }
import ./samples { positions }
import ./zones { Zone }

pub fn box(corner: (Int, Int), opposite: (Int, Int), name: Str = "box") -> Zone {
  [first, second] = positions([corner, opposite]) else panic("there are two")
  Zone.rectangle(name, first, second) catch _ { panic("a sample has an area") }
}

// A triangle or a rectangle, which is often a sliver.
pub data Patch { corners: [(Offset, Offset); 3], is_rectangle: Bool }
pub type Patches = List<Patch> where it.size <= 4
pub type Offset = Int where -30 <= it <= 30

// Returns none if it has no area.
pub fn Patch.zone(self, name: Str, scale: Int = 1, middle: Position = geometry.home) -> Zone? {
  corners = positions(@corners.map(((x, y)) => (middle.x + scale * x, middle.y + scale * y)))
  (if @is_rectangle {
    Zone.rectangle(name, corners[0], corners[1])
  } else {
    Zone.polygon(name, corners)
  }) catch _ {
    return none
  }
}

pub fn outline(zone: Zone) -> List<Position> { positions(zone.corners.map(at => (at.x, at.y))) }

// It's 0 just if the line touches the zone.
pub fn distance(zone: Zone, from: Position, to: Position) -> F64 {
  corners = outline(zone)
  edges = List.filled_by(corners.size, i => (corners[i], corners[(i + 1) % corners.size]))

  hands = edges.map(((a, b)) => hand(a, b, from))
  if not hands.has(1) or not hands.has(-1) { return 0.0 }

  var least = F64.infinity()
  for (a, b) in edges {
    if hand(a, b, from) * hand(a, b, to) < 0 and hand(from, to, a) * hand(from, to, b) < 0 {
      return 0.0
    }

    least = min(least, a.distance_squared_to_line(from, to))
    for end in [from, to] { least = min(least, end.distance_squared_to_line(a, b)) }
  }

  least.sqrt()
}

// 1 if `at` is to the left of the line, -1 if it's to the right, and 0 if it's on it.
pub fn hand(from: Position, to: Position, at: Position) -> Int {
  ((to.x - from.x) * (at.y - from.y) - (to.y - from.y) * (at.x - from.x)).sign()
}
