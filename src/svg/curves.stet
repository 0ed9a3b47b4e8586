// Outlines made of cubic Bézier curves, which every SVG shape is turned into.
import math { pi, tau }
import vectors { vec2 }
import ./transforms { Transform, Vector, rotation, scaling }

pub data Cubic { from: Vector, first: Vector, second: Vector, to: Vector }

// Each curve starts where the one before it ends.
pub type Subpath = List<Cubic>

// An elliptical arc, as a path's A command gives it.
pub data Arc { radii: Vector, tilt_degrees: F64, is_large: Bool, is_clockwise: Bool, to: Vector }

pub fn line(from: Vector, to: Vector) -> Cubic { Cubic { from, first: from, second: to, to } }

pub fn quadratic(from: Vector, control: Vector, to: Vector) -> Cubic {
  Cubic { from, first: from.mix(control, 2.0 / 3.0), second: to.mix(control, 2.0 / 3.0), to }
}

// The curve stays inside the polygon around these.
pub fn Cubic.controls(self) -> [Vector; 4] { [@from, @first, @second, @to] }

pub fn Cubic.transformed(self, map: Transform) -> Cubic {
  Cubic {
    from: map.apply(@from),
    first: map.apply(@first),
    second: map.apply(@second),
    to: map.apply(@to),
  }
}

pub fn Cubic.halves(self) -> (Cubic, Cubic) {
  (early, between, late) = (@from.mix(@first, 0.5), @first.mix(@second, 0.5), @second.mix(@to, 0.5))
  (before, after) = (early.mix(between, 0.5), between.mix(late, 0.5))
  middle = before.mix(after, 0.5)
  (
    Cubic { from: @from, first: early, second: before, to: middle },
    Cubic { from: middle, first: after, second: late, to: @to },
  )
}

pub fn Arc.curves(self, from: Vector) -> Subpath {
  if from == @to { return [] }
  if @radii.x == 0.0 or @radii.y == 0.0 { return [line(from, @to)] }

  // The work is done where the ellipse is a circle, and the chord's middle is the origin.
  (wide, tall) = (@radii.x.abs(), @radii.y.abs())
  to_circle = scaling(1.0 / wide, 1.0 / tall).after(rotation(-@tilt_degrees))
  to_page = Transform { origin: from.mix(@to, 0.5) }
    .after(rotation(@tilt_degrees))
    .after(scaling(wide, tall))
  start = to_circle.apply((from - @to) * 0.5)

  // Radii that are too small to span the chord grow until they do.
  radius = max(start.length(), 1.0)
  offset = max(1.0 / start.length_squared() - 1.0, 0.0).sqrt()
  center = vec2(start.y, -start.x) * (if @is_large == @is_clockwise { -offset } else { offset })

  small_angle = 2.0 * (start.length() / radius).asin()
  angle = if @is_large { tau - small_angle } else { small_angle }
  around(center, start - center, if @is_clockwise { angle } else { -angle })
    .map(curve => curve.transformed(to_page))
}

// The arc that `spoke`'s tip sweeps as it turns about `center`. Each curve covers at most 45
// degrees, which is true to 5 parts in a million.
pub fn around(center: Vector, spoke: Vector, radians: F64) -> Subpath {
  eighths = radians.abs() / (pi / 4.0) - 1e-6  // Rounding shouldn't cost an extra curve.
  count = eighths.ceil().to_int_clamped(1, 8)
  step = radians / F64(count)
  handle = 4.0 / 3.0 * (step / 4.0).tan()
  List.filled_by(count, index => {
    from = rotation((step * F64(index)).to_degrees()).apply(spoke)
    to = rotation((step * F64(index + 1)).to_degrees()).apply(spoke)
    Cubic {
      from: center + from,
      first: center + from + vec2(-from.y, from.x) * handle,
      second: center + to - vec2(-to.y, to.x) * handle,
      to: center + to,
    }
  })
}
