// Places in the projector's field, and the distances and angles between them.

// The range of an ILDA coordinate. x grows to the right, and y grows upward.
pub type Coordinate = Int where -32768 <= it <= 32767

pub data Position { x: Coordinate, y: Coordinate }

// Every frame starts and ends here, so any frame can follow any other without a jump.
pub const home = Position { x: 0, y: 0 }

pub spec fn is_within(a: Position, b: Position, limit: Int) -> Bool {
  opaque
  (b.x - a.x) * (b.x - a.x) + (b.y - a.y) * (b.y - a.y) <= limit * limit
}

// Whether `at` is within `limit` of the line between two positions, give or take the rounding of
// its squared distance.
pub spec fn is_near(at: Position, from: Position, to: Position, limit: Int) -> Bool {
  opaque
  (across, up) = (to.x - from.x, to.y - from.y)
  along = (at.x - from.x) * across + (at.y - from.y) * up
  aside = (at.y - from.y) * across - (at.x - from.x) * up
  length_squared = across * across + up * up
  is_within(at, from, limit)
    or is_within(at, to, limit)
    or (0 < along < length_squared and aside * aside < (limit * limit + 1) * length_squared)
}

pub fn Position.distance_squared(self, other: Position) -> Int {
  across = other.x - @x
  up = other.y - @y
  across * across + up * up
}

pub fn Position.distance(self, other: Position) -> F64 { F64(@distance_squared(other)).sqrt() }

// The line stops at its two ends.
pub fn Position.distance_squared_to_line(self, from: Position, to: Position) -> F64 {
  claim 0.0 <= result <= 1e21
  claim every limit in 1..65536 {
    if result <= F64(limit * limit) + 0.25 { is_near(self, from, to, limit) }
  }

  (across, up) = (to.x - from.x, to.y - from.y)
  along = (@x - from.x) * across + (@y - from.y) * up
  length_squared = from.distance_squared(to)
  if along <= 0 { return F64(@distance_squared(from)) }
  if along >= length_squared { return F64(@distance_squared(to)) }

  aside = (@y - from.y) * across - (@x - from.x) * up
  distance_squared = F64(aside) * F64(aside) / F64(length_squared)
  prove every limit in 1..65536 {
    if distance_squared <= F64(limit * limit) + 0.25 { is_near(self, from, to, limit) }
  } by {
    rounding_hides_little(aside, length_squared, limit * limit)
  }

  distance_squared
}

proof fn rounding_hides_little(aside: Int, length_squared: Int, bound: Int) {
  require aside.abs() <= 10_000_000_000, 1 <= length_squared <= 10_000_000_000
  require 0 <= bound <= 5_000_000_000
  require F64(aside) * F64(aside) / F64(length_squared) <= F64(bound) + 0.25
  claim aside * aside < (bound + 1) * length_squared
}

// The change of direction at `corner`, from 0 for straight on to 180 for straight back.
pub fn turn_degrees(from: Position, corner: Position, to: Position) -> F64 {
  turn_across(from, corner, corner, to)
}

// The change of direction from a line that ends at `near` to one that starts at `far`.
pub fn turn_across(from: Position, near: Position, far: Position, to: Position) -> F64 {
  (in_x, in_y) = (near.x - from.x, near.y - from.y)
  (out_x, out_y) = (to.x - far.x, to.y - far.y)
  F64((in_x * out_y - in_y * out_x).abs()).atan2(F64(in_x * out_x + in_y * out_y)).to_degrees()
}

expect home.distance(Position { x: -3, y: 4 }) == 5.0

test "the distance to a line is to its side, or else to its nearer end" {
  east = Position { x: 10, y: 0 }
  expect Position { x: 6, y: -4 }.distance_squared_to_line(home, east) == 16.0
  expect Position { x: each(-3, 13), y: 4 }.distance_squared_to_line(home, east) == 25.0
}

test "a turn is measured from straight on, to either side" {
  west = Position { x: -10, y: 0 }
  expect turn_degrees(west, home, Position { x: 7, y: 0 }) == 0.0
  expect turn_degrees(west, home, Position { x: 0, y: each(-5, 5) }) == 90.0
  expect turn_degrees(west, home, west) == 180.0
}
