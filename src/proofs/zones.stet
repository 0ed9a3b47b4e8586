// Lemmas that what's near a line keeps out of a zone if the line does.
part of zones

proof fn side_parts(side: Side, a: Position, b: Position, zone: Zone, margin: Int) {
  claim if has_behind(side, zone.corners)
      and lead(a, side, margin) > 0
      and lead(b, side, margin) > 0 {
    is_apart(a, b, zone, margin)
  }
}

proof fn bounds_are_sides(zone: Zone, a: Position, b: Position, margin: Margin) {
  claim if zone.bounds.are_missed_by(a, b, margin) { is_apart(a, b, zone, margin) }

  spec (low, high) = (zone.bounds.low, zone.bounds.high)
  side_parts(Side { outward: Direction { x: 1, y: 0 }, top: high.x }, a, b, zone, margin)
  side_parts(Side { outward: Direction { x: -1, y: 0 }, top: -low.x }, a, b, zone, margin)
  side_parts(Side { outward: Direction { x: 0, y: 1 }, top: high.y }, a, b, zone, margin)
  side_parts(Side { outward: Direction { x: 0, y: -1 }, top: -low.y }, a, b, zone, margin)
}

proof fn small_error_weighs_little(weight: Int, error: Int, bound: Int) {
  require error.abs() <= bound
  claim weight * error >= -weight.abs() * bound
}

// Rounding takes no more than a unit from the margin.
proof fn near_step_leads(
  at: Position,
  steps: Int,
  count: Int,
  from: Position,
  to: Position,
  side: Side,
  margin: Int,
) {
  require count >= 1, is_near_step(at, steps, count, from, to)
  require leads_after(steps, count, lead(from, side, margin), lead(to, side, margin))
  claim lead(at, side, margin - 1) > 0

  spec (x, y) = (side.outward.x, side.outward.y)
  spec error_x = count * (at.x - from.x) - steps * (to.x - from.x)
  spec error_y = count * (at.y - from.y) - steps * (to.y - from.y)
  small_error_weighs_little(x, error_x, count)
  small_error_weighs_little(y, error_y, count)
  prove count * lead(at, side, margin - 1)
    == (count - steps) * lead(from, side, margin)
      + steps * lead(to, side, margin)
      + x * error_x
      + y * error_y
      + count * (x.abs() + y.abs())
}

proof fn earlier_step_leads(steps: Int, last: Int, count: Int, at_start: Int, at_end: Int) {
  require 0 <= steps <= last <= count, count >= 1, at_start > 0
  require at_end > 0 or last * (at_start - at_end) < at_start * count
  claim leads_after(steps, count, at_start, at_end)
}

pub proof fn near_steps_keep_off(
  a: Position,
  b: Position,
  first: Int,
  last: Int,
  count: Int,
  from: Position,
  to: Position,
  zone: Zone,
) {
  require count >= 1, first <= last, keeps_off_between(first, last, count, from, to, zone, 2)
  require is_near_step(a, first, count, from, to), is_near_step(b, last, count, from, to)
  claim is_apart(a, b, zone, 1)

  prove every side: Side {
    (at_start, at_end) = (lead(from, side, 2), lead(to, side, 2))
    if has_behind(side, zone.corners)
        and leads_after(first, count, at_start, at_end)
        and leads_after(last, count, at_start, at_end) {
      is_apart(a, b, zone, 1)
    }
  } by {
    near_step_leads(a, first, count, from, to, side, 2)
    near_step_leads(b, last, count, from, to, side, 2)
  }
}

// Counting a line's units along both axes together finds the step that a rounded point is near.
proof fn point_on_line_leads(at: Position, from: Position, to: Position, side: Side) {
  require is_on_line(at, from, to), lead(from, side, 1) > 0, lead(to, side, 1) > 0
  claim lead(at, side, 0) > 0

  spec count = (to.x - from.x).abs() + (to.y - from.y).abs()
  spec steps = (at.x - from.x).abs() + (at.y - from.y).abs()
  if count > 0 {
    prove is_near_step(at, steps, count, from, to)
    earlier_step_leads(steps, count, count, lead(from, side, 1), lead(to, side, 1))
    near_step_leads(at, steps, count, from, to, side, 1)
  }
}

pub proof fn rounded_move_keeps_out(
  a: Position,
  b: Position,
  from: Position,
  to: Position,
  venue: [Zone],
) {
  require is_clear(from, to, venue), is_on_line(a, from, to), is_on_line(b, from, to)
  claim every zone in venue { is_apart(a, b, zone, 0) } by {
    prove every side: Side {
      if has_behind(side, zone.corners) and lead(from, side, 1) > 0 and lead(to, side, 1) > 0 {
        is_apart(a, b, zone, 0)
      }
    } by {
      // The side that parts the line from the zone parts both of the points from it too.
      point_on_line_leads(a, from, to, side)
      point_on_line_leads(b, from, to, side)
    }
  }
}

pub proof fn clear_either_way(a: Position, b: Position, venue: [Zone]) {
  require is_clear(a, b, venue)
  claim is_clear(b, a, venue) and is_clear(a, a, venue) and is_clear(b, b, venue)
}

pub proof fn steps_count_from_either_end(
  steps: Int,
  count: Int,
  from: Position,
  to: Position,
  zone: Zone,
  margin: Int,
) {
  require 1 <= count <= 65535, keeps_off_between(0, steps, count, to, from, zone, margin)
  claim keeps_off_between(count - steps, count, count, from, to, zone, margin)

  prove every side: Side {
    every i in count - steps..count + 1 {
      (at_start, at_end) = (lead(from, side, margin), lead(to, side, margin))
      leads_after(i, count, at_start, at_end) == leads_after(count - i, count, at_end, at_start)
    }
  }
}

// The mirror image of the side that parts a move from a zone parts their mirror images.
pub proof fn images_are_apart(
  image_a: Position,
  image_b: Position,
  a: Position,
  b: Position,
  zone: Zone,
  flip: Flip,
) {
  require is_image_of(image_a, a, flip), is_image_of(image_b, b, flip)
  require is_apart(a, b, zone.flipped(flip), 0)
  claim is_apart(image_a, image_b, zone, 0)

  prove every side: Side {
    if has_behind(side, zone.flipped(flip).corners)
        and lead(a, side, 0) > 0
        and lead(b, side, 0) > 0 {
      is_apart(image_a, image_b, zone, 0)
    }
  } by {
    side_parts(Side { ..side, outward: side.outward.flipped(flip) }, image_a, image_b, zone, 0)
  }
}
