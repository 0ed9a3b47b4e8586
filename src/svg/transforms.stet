// SVG's `transform` attribute.
import scan
import vectors { Vec2, vec2 }
import ./values { Invalid }

pub type Vector = Vec2<F64>

// An affine map, given by where it takes the two axes and the origin.
pub data Transform {
  x_axis: Vector = Vec2 { x: 1.0, y: 0.0 },
  y_axis: Vector = Vec2 { x: 0.0, y: 1.0 },
  origin: Vector = Vec2 { x: 0.0, y: 0.0 },
}

// What a series of transforms comes to. The map's origin is a sum of moves, and is only as precise
// as the longest of them was, even if they cancel out.
pub data Placement { map: Transform = Transform {}, longest_move: F64 = 0.0 }

pub fn translation(x: F64, y: F64) -> Transform { Transform { origin: vec2(x, y) } }

pub fn scaling(x: F64, y: F64) -> Transform {
  Transform { x_axis: vec2(x, 0.0), y_axis: vec2(0.0, y) }
}

pub fn rotation(degrees: F64) -> Transform {
  (sine, cosine) = (degrees.to_radians().sin(), degrees.to_radians().cos())
  Transform { x_axis: vec2(cosine, sine), y_axis: vec2(-sine, cosine) }
}

pub fn Transform.apply(self, place: Vector) -> Vector { @origin + @apply_to_direction(place) }

pub fn Transform.apply_to_direction(self, direction: Vector) -> Vector {
  @x_axis * direction.x + @y_axis * direction.y
}

// Returns the map that applies `inner` first, and then this one.
pub fn Transform.after(self, inner: Transform) -> Transform {
  Transform {
    x_axis: @apply_to_direction(inner.x_axis),
    y_axis: @apply_to_direction(inner.y_axis),
    origin: @apply(inner.origin),
  }
}

// No length grows by more than this factor.
pub fn Transform.stretch(self) -> F64 { @x_axis.length().hypot(@y_axis.length()) }

fn Transform.has_area(self) -> Bool { @x_axis.x * @y_axis.y != @x_axis.y * @y_axis.x }

pub fn Placement.after(self, inner: Placement) -> Placement {
  offset = inner.map.origin
  move = (@map.x_axis * offset.x).length().hypot((@map.y_axis * offset.y).length())
  Placement {
    map: @map.after(inner.map),
    longest_move: max(max(@longest_move, move), inner.longest_move * @map.stretch()),
  }
}

pub fn Placement.after_map(self, map: Transform) -> Placement { @after(Placement { map }) }

// Whether some step was too large even to measure.
pub fn Placement.has_overflowed(self) -> Bool { @longest_move.is_nan() }

// Reads a list such as "translate(5 5) rotate(30)". Returns none if it flattens the plane to a line
// or a point, since SVG then shows nothing.
pub fn parse(text: Str) -> Placement? {
  if text.equals_no_case_ascii("none") { return Placement {} }
  var input = scan.new(text), whole = Placement {}, has_area = true
  loop {
    values.skip_separators(edit input)
    if input.is_at_end() {
      return if has_area { whole } else { none }
    }

    (name, rest) = input.eat_until(')').cut('(')
    if not input.eat(")") { fail Invalid { message: "a transform has no closing )" } }
    arguments = rest else fail Invalid { message: "a transform has no opening (" }
    step = named(name.trim(), values.numbers(arguments))
    whole = whole.after(step)

    // Each step is tested by itself, since rounding can leave their product a sliver of area.
    if not step.map.has_area() { has_area = false }
  }
}

fn named(name: Str, arguments: [F64]) -> Placement {
  map = match (name, arguments) {
    ("matrix", [a, b, c, d, e, f]) => Transform {
      x_axis: vec2(a, b),
      y_axis: vec2(c, d),
      origin: vec2(e, f),
    }
    ("translate", [x]) => translation(x, 0.0)
    ("translate", [x, y]) => translation(x, y)
    ("scale", [factor]) => scaling(factor, factor)
    ("scale", [x, y]) => scaling(x, y)
    ("rotate", [degrees]) => rotation(degrees)
    ("rotate", [degrees, x, y]) => return rotation_about(x, y, degrees)
    ("skewX", [degrees]) => Transform { y_axis: vec2(degrees.to_radians().tan(), 1.0) }
    ("skewY", [degrees]) => Transform { x_axis: vec2(1.0, degrees.to_radians().tan()) }
    else => fail Invalid {
      message: "there's no transform \"{name}\" of {arguments.size.with_noun("number", "numbers")}",
    }
  }

  Placement { map }
}

fn rotation_about(x: F64, y: F64, degrees: F64) -> Placement {
  Placement { map: translation(x, y) }.after_map(rotation(degrees)).after_map(translation(-x, -y))
}

test "each transform moves a point as SVG says" {
  for (text, x, y) in [
    ("", 1.0, 2.0),
    ("translate(5)", 6.0, 2.0),
    ("translate (5, 1), scale(2)", 7.0, 5.0),
    ("scale(2 -1)translate(5 1)", 12.0, -3.0),
    ("rotate(90)", -2.0, 1.0),
    ("rotate(90 1 1)", 0.0, 1.0),
    ("skewX(45)", 3.0, 2.0),
    ("skewY(45)", 1.0, 3.0),
    ("matrix(1 2 3 4 5 6)", 12.0, 16.0),
  ] {
    expect parse(text) is some(Placement { map, .. })
      and (map.apply(vec2(1.0, 2.0)) - vec2(x, y)).length() < 1e-9
  }
}

expect parse(each("scale(2", "scale)", "spin(2)", "rotate(1 2)")) fails Invalid { .. }
