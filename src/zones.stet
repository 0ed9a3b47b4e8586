// The places that light must never reach, and whether a line keeps out of them.
import ./flipping { Flip, is_image_of }
import ./geometry { Position }
import ./stepping { is_on_line }

part proofs/zones

// A convex polygon, which includes its edge.
pub type Zone {
  pub readonly name: Text,
  pub readonly corners: Corners,
  sides: List<Side>,  // its own, and those of its bounds
  bounds: Bounds,
}
  claim every side in @sides { has_behind(side, @corners) }
  claim every corner in @corners { is_inside(corner, @bounds) }

// The rectangle around a zone, which settles most questions quickly.
type Bounds { low: Corner, high: Corner }

// A zone may reach -32768, so its mirror image may reach a unit outside the field.
pub data Corner { x: Reach, y: Reach }
pub type Reach = Int where -32768 <= it <= 32768

pub type Corners = List<Corner> where it.size >= 3
pub type Outline = List<Position> where it.size >= 3

pub table Flaw | words: Str {
  no_area      | "has no area"
  not_convex   | "isn't convex"
}

// The way from one position to another.
pub data Direction { x: Span, y: Span }
pub type Span = Int where -65535 <= it <= 65535

// A straight line that has all of a zone on it or behind it.
type Side { outward: Direction, top: Height }

// How far along a direction a position is, in units that depend on that direction's length.
type Height = Int where -(1 << 32) <= it <= 1 << 32

// How far a line keeps from a zone, along one axis or the other.
pub type Margin = Int where 0 <= it <= 2

// A number of steps, of which no line needs more than it has units along one axis.
pub type Count = Int where 1 <= it <= 65535

// The points along a move are rounded, which shifts them by up to this much along each axis.
pub const rounding = 1

const axes = [
  Direction { x: 1, y: 0 },
  Direction { x: -1, y: 0 },
  Direction { x: 0, y: 1 },
  Direction { x: 0, y: -1 },
]

// Whether a straight line has all of the zone's corners on it or behind it, and both positions more
// than `margin` in front. With a margin of 0, that's to say that the move doesn't touch the zone.
pub spec fn is_apart(a: Position, b: Position, zone: Zone, margin: Int) -> Bool {
  opaque
  any side: Side {
    has_behind(side, zone.corners) and lead(a, side, margin) > 0 and lead(b, side, margin) > 0
  }
}

spec fn has_behind(side: Side, corners: [Corner]) -> Bool {
  every corner in corners {
    side.outward.x * corner.x + side.outward.y * corner.y <= side.top
  }
}

spec fn lead(at: Position, side: Side, margin: Int) -> Int {
  Direction { x, y } = side.outward
  x * at.x + y * at.y - side.top - margin * (x.abs() + y.abs())
}

spec fn is_inside(at: Corner, bounds: Bounds) -> Bool {
  bounds.low.x <= at.x <= bounds.high.x and bounds.low.y <= at.y <= bounds.high.y
}

// Whether the line keeps out of every zone, with room for its points to be rounded.
pub spec fn is_clear(a: Position, b: Position, venue: [Zone]) -> Bool {
  opaque
  every zone in venue { is_apart(a, b, zone, 1) }
}

// Whether `at` is within a unit, along each axis, of the place that's `steps` of `count` along.
pub spec fn is_near_step(
  at: Position,
  steps: Int,
  count: Int,
  from: Position,
  to: Position,
) -> Bool {
  opaque
  (count * (at.x - from.x) - steps * (to.x - from.x)).abs() <= count
    and (count * (at.y - from.y) - steps * (to.y - from.y)).abs() <= count
}

// Whether this range of the line's steps is in front of one side, before any rounding.
pub spec fn keeps_off_between(
  first: Int,
  last: Int,
  count: Int,
  from: Position,
  to: Position,
  zone: Zone,
  margin: Int,
) -> Bool {
  opaque
  last < first or any side: Side {
    has_behind(side, zone.corners) and every steps in first..last + 1 {
      leads_after(steps, count, lead(from, side, margin), lead(to, side, margin))
    }
  }
}

// A lead changes evenly along a line.
spec fn leads_after(steps: Int, count: Int, at_start: Int, at_end: Int) -> Bool {
  opaque
  (count - steps) * at_start + steps * at_end > 0
}

// The outline goes round it, either way.
pub fn Zone.polygon(name: Str, outline: Outline) -> Zone {
  claim if succeeds {
    result.corners == outline.map(at => Corner { x: at.x, y: at.y })
  }

  corners: Corners = outline.map(at => Corner { x: at.x, y: at.y })
  directions = copy axes[..] + outward_directions(outline)
  sides = directions.map(outward => Side.facing(outward, corners))
  Zone { name, corners, sides, bounds: Bounds.around(corners) }
}

pub fn Zone.rectangle(name: Str, corner: Position, opposite: Position) -> Zone {
  (beside, above) = (Position { ..corner, x: opposite.x }, Position { ..corner, y: opposite.y })
  Zone.polygon(name, [corner, beside, opposite, above])
}

pub fn Zone.flipped(self, flip: Flip) -> Zone {
  corners = @corners.map(corner => corner.flipped(flip))
  sides = @sides.map(side => Side { ..side, outward: side.outward.flipped(flip) })
  Zone { name: @name, corners, sides, bounds: @bounds.flipped(flip) }
}

// Whether the beam can be lit from one position to the other.
pub fn allow(zones: [Zone], from: Position, to: Position) -> Bool {
  claim if result { is_clear(from, to, zones) }

  zones.all(zone => zone.is_missed_by(from, to, rounding))
}

pub inline fn Zone.is_missed_by(self, from: Position, to: Position, margin: Margin) -> Bool {
  claim if result { is_apart(from, to, self, margin) }

  proof bounds_are_sides(self, from, to, margin)
  @bounds.are_missed_by(from, to, margin) or @is_parted_from(from, to, margin)
}

// Two convex shapes that don't touch are parted by a line along a side of one of them.
fn Zone.is_parted_from(self, from: Position, to: Position, margin: Margin) -> Bool {
  claim if result { is_apart(from, to, self, margin) }

  @sides.any(side => side.keeps_off(from, to, margin))
    or Side.facing(Direction.between(from, to).right(), @corners).keeps_off(from, to, margin)
    or Side.facing(Direction.between(to, from).right(), @corners).keeps_off(from, to, margin)
}

// A line is divided into `count` equal steps. Returns how many it can take and still keep off,
// or -1 if it starts too near.
pub fn Zone.steps_before(self, from: Position, to: Position, count: Count, margin: Margin) -> Int {
  claim keeps_off_between(0, result, count, from, to, self, margin)

  var most = -1
  for side in @sides {
    (at_start, at_end) = (side.room_at(from, margin), side.room_at(to, margin))
    if at_start <= 0 { continue }
    steps = if at_end > 0 { count } else { (at_start * count - 1) / (at_start - at_end) }
    most = max(most, steps)
  }

  most
}

fn Bounds.around(corners: Corners) -> Bounds {
  claim every corner in corners { is_inside(corner, result) }

  var low = corners[0], high = corners[0]
  for at in corners {
    low = Corner { x: min(low.x, at.x), y: min(low.y, at.y) }
    high = Corner { x: max(high.x, at.x), y: max(high.y, at.y) }
  }

  Bounds { low, high }
}

fn Bounds.flipped(self, flip: Flip) -> Bounds {
  (a, b) = (@low.flipped(flip), @high.flipped(flip))
  Bounds {
    low: Corner { x: min(a.x, b.x), y: min(a.y, b.y) },
    high: Corner { x: max(a.x, b.x), y: max(a.y, b.y) },
  }
}

fn Bounds.are_missed_by(self, from: Position, to: Position, margin: Margin) -> Bool {
  min(from.x, to.x) - margin > @high.x
    or max(from.x, to.x) + margin < @low.x
    or min(from.y, to.y) - margin > @high.y
    or max(from.y, to.y) + margin < @low.y
}

fn Side.facing(outward: Direction, corners: Corners) -> Side {
  claim has_behind(result, corners) and result.outward == outward

  var top = outward.height_of(corners[0].x, corners[0].y)
  for corner in corners { top = max(top, outward.height_of(corner.x, corner.y)) }
  Side { outward, top }
}

fn Side.keeps_off(self, from: Position, to: Position, margin: Margin) -> Bool {
  @room_at(from, margin) > 0 and @room_at(to, margin) > 0
}

// It's positive if the position is more than `margin` in front of the side.
fn Side.room_at(self, at: Position, margin: Margin) -> Int {
  claim result == lead(at, self, margin)

  @outward.height_of(at.x, at.y) - @top - margin * (@outward.x.abs() + @outward.y.abs())
}

// Returns a direction for each straight side. Fails unless the corners go once round a convex area.
fn outward_directions(corners: Outline) -> List<Direction> {
  edges = List
    .filled_by(corners.size, i => {
      Direction.between(corners[i], corners[(i + 1) % corners.size])
    })
    .filter(edge => edge != Direction { x: 0, y: 0 })
  bends = List.filled_by(edges.size, i => (edges[i], edges[(i + 1) % edges.size]))

  turns = bends.filter(((before, after)) => before.cross(after) != 0)
  if turns.is_empty() { fail Flaw.no_area }

  // A star turns one way too, but it starts to rise more than once.
  lefts = turns.count(((before, after)) => before.cross(after) > 0)
  doubles_back = bends.any(((before, after)) => before.cross(after) == 0 and before.dot(after) < 0)
  laps = bends.count(((before, after)) => before.y <= 0 and after.y > 0)
  if 0 < lefts < turns.size or doubles_back or laps != 1 { fail Flaw.not_convex }

  turns.map(((edge, _)) => if lefts > 0 { edge.right() } else { edge.left() })
}

fn Corner.flipped(self, flip: Flip) -> Corner { Corner { x: flip.of_x(@x), y: flip.of_y(@y) } }

fn Direction.flipped(self, flip: Flip) -> Direction {
  Direction { x: flip.of_x(@x), y: flip.of_y(@y) }
}

fn Direction.between(from: Position, to: Position) -> Direction {
  Direction { x: to.x - from.x, y: to.y - from.y }
}

fn Direction.left(self) -> Direction { Direction { x: -@y, y: @x } }
fn Direction.right(self) -> Direction { Direction { x: @y, y: -@x } }
fn Direction.dot(self, other: Direction) -> Int { @x * other.x + @y * other.y }
fn Direction.cross(self, other: Direction) -> Int { @x * other.y - @y * other.x }
fn Direction.height_of(self, x: Reach, y: Reach) -> Height { @x * x + @y * y }
