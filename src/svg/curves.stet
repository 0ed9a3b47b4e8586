// Outlines made of cubic Bézier curves, which every SVG shape is turned into.
import math { pi }
import vectors { vec2 }
import ./transforms { Placement, Transform, Vector, rotation, scaling }
import ./values { Invalid }

// Past this many of the field's units, floats are too coarse to say where a line enters the page.
pub const max_magnitude = 1e13

// The farthest that an arc's curves may be from it, in the field's units.
const max_error = 0.5

// An arc that needs more than this reaches well past `max_magnitude`.
const max_curves = 1024

pub data Cubic { from: Vector, first: Vector, second: Vector, to: Vector }

// Each curve starts where the one before it ends.
pub type Subpath = List<Cubic>

// An elliptical arc, as a path's A command gives it.
pub data Arc { radii: Vector, tilt_degrees: F64, is_large: Bool, is_clockwise: Bool, to: Vector }

// An arc's chord, seen where its ellipse is a circle and the chord's middle is the origin.
type Span {
  start: Vector,
  half_length: F64,
  tilt_degrees: F64,
  squeeze: Vector,  // each of the ellipse's radii, as a share of the longer
  to_page: Transform,
}

// The circle through a chord's ends. `small_angle` is half of the shorter way round, in radians.
type Circle { radius: F64, small_angle: F64, is_half_turn: Bool }

pub fn line(from: Vector, to: Vector) -> Cubic { Cubic { from, first: from, second: to, to } }

pub fn quadratic(from: Vector, control: Vector, to: Vector) -> Cubic {
  Cubic { from, first: from.mix(control, 2.0 / 3.0), second: to.mix(control, 2.0 / 3.0), to }
}

// The curve stays inside the polygon around these.
pub fn Cubic.controls(self) -> [Vector; 4] { [@from, @first, @second, @to] }

pub fn Cubic.transformed(self, map: Transform) -> Cubic {
  Cubic {
    from: map.apply(@from),
    first: map.apply(@first),
    second: map.apply(@second),
    to: map.apply(@to),
  }
}

pub fn Cubic.halves(self) -> (Cubic, Cubic) {
  (early, between, late) = (@from.mix(@first, 0.5), @first.mix(@second, 0.5), @second.mix(@to, 0.5))
  (before, after) = (early.mix(between, 0.5), between.mix(late, 0.5))
  middle = before.mix(after, 0.5)
  (
    Cubic { from: @from, first: early, second: before, to: middle },
    Cubic { from: middle, first: after, second: late, to: @to },
  )
}

// `to_field` says how large the arc will be, and so how finely it has to be followed.
pub fn Arc.curves(self, from: Vector, to_field: Placement) -> Subpath {
  if from == @to { return [] }
  if @radii.x == 0.0 or @radii.y == 0.0 { return [line(from, @to)] }

  span = @span(from)
  scale = scale_of(to_field.after_map(span.to_page))
  chord_error = span.rounding_error(from, @to)
  circle = span.circle(@radii.max_abs_component(), chord_error)
  if not chord_error * scale * circle.sensitivity() <= max_error {
    fail Invalid { message: "an arc's numbers are too large to say where it goes" }
  }

  half_angle = if @is_large { pi - circle.small_angle } else { circle.small_angle }
  to_page = span.to_page.after(span.facing(@is_clockwise))
  bow(circle.radius, half_angle, scale).map(curve => curve.transformed(to_page))
}

fn Arc.span(self, from: Vector) -> Span {
  squeeze = @radii.abs() / @radii.max_abs_component()
  tilt_degrees = @tilt_degrees.floor_mod(180.0)
  start = rotation(-tilt_degrees).apply((from - @to) * 0.5).over(squeeze)
  to_page = Transform { origin: from.mix(@to, 0.5) }
    .after(rotation(tilt_degrees))
    .after(scaling(squeeze.x, squeeze.y))
  Span { start, half_length: start.x.hypot(start.y), tilt_degrees, squeeze, to_page }
}

// How much the rounding of the arc's ends may have changed the chord. Across a thin ellipse that
// counts for more, unless the chord is exactly along an axis.
fn Span.rounding_error(self, from: Vector, to: Vector) -> F64 {
  is_aligned = @tilt_degrees == 0.0 and (from.x == to.x or from.y == to.y)
  shrinkage = if is_aligned {
    (from - to).length() / 2.0 / @half_length
  } else {
    min(@squeeze.x, @squeeze.y)
  }

  4.0 * F64.epsilon() * (from.length() + to.length()) / shrinkage
}

// A radius that's too small to span the chord grows until it does. One that spans it only to within
// rounding makes an exact half turn too.
fn Span.circle(self, given_radius: F64, chord_error: F64) -> Circle {
  is_half_turn = given_radius <= @half_length + chord_error
  radius = if is_half_turn { @half_length } else { given_radius }
  Circle { radius, small_angle: (@half_length / radius).asin(), is_half_turn }
}

// How far the center moves for each unit that the chord changes. That's a long way if the radius
// only just spans the chord, unless it's a half turn, whose center is the chord's middle.
fn Circle.sensitivity(self) -> F64 {
  if @is_half_turn { 1.0 } else { @small_angle.tan() }
}

// Turns the x axis toward the arc's start, and the y axis toward the side that it bulges on.
fn Span.facing(self, is_clockwise: Bool) -> Transform {
  along = @start / @half_length
  outward = along.perpendicular() * (if is_clockwise { 1.0 } else { -1.0 })
  Transform { x_axis: along, y_axis: outward }
}

// An arc above a chord on the x axis, from right to left. It's measured from the chord's middle,
// since a flat arc's center can be too far away for a float to place it.
fn bow(radius: F64, half_angle: F64, scale: F64) -> Subpath {
  count = curve_count(2.0 * half_angle, radius * half_angle * 2.0 * scale)
  step = 2.0 * half_angle / F64(count)
  joints = List.filled_by(count + 1, index => {
    angle = half_angle - step * F64(index)
    rise = radius * ((half_angle + angle) / 2.0).sin() * ((half_angle - angle) / 2.0).sin() * 2.0
    (vec2(radius * angle.sin(), rise), vec2(-angle.cos(), angle.sin()) * (radius * handle_of(step)))
  })

  List.filled_by(count, index => {
    ((from, leaving), (to, arriving)) = (joints[index], joints[index + 1])
    Cubic { from, first: from + leaving, second: to - arriving, to }
  })
}

// The arc that the tip of `spoke`, of length 1, sweeps as it turns about the origin.
pub fn around(spoke: Vector, radians: F64, to_field: Placement) -> Subpath {
  count = curve_count(radians, radians * scale_of(to_field))
  step = radians / F64(count)
  List.filled_by(count, index => {
    from = rotation((step * F64(index)).to_degrees()).apply(spoke)
    to = rotation((step * F64(index + 1)).to_degrees()).apply(spoke)
    Cubic {
      from,
      first: from + from.perpendicular() * handle_of(step),
      second: to - to.perpendicular() * handle_of(step),
      to,
    }
  })
}

// How far a control point is from its end of an arc, as a share of the radius.
fn handle_of(radians: F64) -> F64 { 4.0 / 3.0 * (radians / 4.0).tan() }

// How many curves an arc needs, if it's this long in the field. Each covers at most 45 degrees, and
// its error falls with the sixth power of its angle.
fn curve_count(radians: F64, length: F64) -> Int {
  eighths = radians / (pi / 4.0) - 1e-6  // Rounding shouldn't cost an extra curve.
  error_of_one = 1.82e-5 * length * radians.powi(5)
  count = max(max(eighths, (error_of_one / max_error).pow(1.0 / 6.0)), 1.0)
  count.ceil().to_int(1, max_curves) else fail too_far()
}

// Fails if the map only gets an arc to the page by taking one huge number from another.
fn scale_of(to_field: Placement) -> F64 {
  if not to_field.longest_move <= max_magnitude { fail too_far() }
  to_field.map.stretch()
}

pub fn too_far() -> Invalid { Invalid { message: "it reaches too far off the page" } }
