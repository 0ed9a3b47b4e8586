// Arcs, circles and ellipses of every size.
import math { pi }
import vectors { vec2 }
import ../doodles { Heading }
import ../geometry
import ../samples { positions }
import ./elements { Problem }
import ./sources { on_page }
import ./transforms { Vector }

// An ellipse that goes through the middle of the page, at `degrees` from the end of its x axis.
data Rim { digits: Digits, tall_tenths: Tenths, degrees: Heading, tilt: Heading }
type Digits = Int where 0 <= it <= 14
type Tenths = Int where 3 <= it <= 10

fn Rim.radii(self, least: F64) -> Vector {
  vec2(1.0, F64(@tall_tenths) / 10.0) * least * 3.0.powi(@digits)
}

// The place that's this much farther round. It's precise even if the center isn't.
fn Rim.place(self, radii: Vector, radians: F64) -> Vector {
  middle = F64(@degrees).to_radians() + radians / 2.0
  from_middle = vec2(-middle.sin(), middle.cos()).times(radii) * (2.0 * (radians / 2.0).sin())
  transforms.rotation(F64(@tilt)).apply(from_middle)
}

fn Rim.spoke(self) -> Vector { transforms.rotation(F64(@degrees)).x_axis }

// This is by the ellipse's equation, which the reader doesn't use.
fn Rim.distance(self, radii: Vector, place: Vector) -> F64 {
  offset = transforms.rotation(-F64(@tilt)).apply(place).over(radii)
  slope = (@spoke() + offset).over(radii)
  (offset.dot(@spoke()) + offset.length_squared() / 2.0).abs() / slope.x.hypot(slope.y)
}

// The arc from one place round to another. One unit of its numbers is `zoom` of the field's.
fn Rim.arc(self, radii: Vector, from: F64, to: F64, zoom: F64) -> Text {
  (start, end, size) = (@place(radii, from) / zoom, @place(radii, to) / zoom, radii / zoom)
  flags = "{Int((to - from).abs() > pi)} {Int(to > from)}"
  "<path d='M{start.x} {start.y} A{size.x} {size.y} {@tilt} {flags} {end.x} {end.y}'/>"
}

// Each edge has to be within rounding of the rim, and the line has to reach the page's middle.
fn expect_on_rim(shape: Str, rim: Rim, radii: Vector, zoom: F64) {
  var nearest = F64.infinity()
  for drawn in on_page("<g transform='scale({zoom})'>{shape}</g>").strokes {
    for i in 1..drawn.line.size {
      (from, to) = (drawn.line[i - 1], drawn.line[i])
      nearest = min(nearest, geometry.home.distance_squared_to_line(from, to).sqrt())
      for share in [0.0, 0.5, 1.0] {
        place = vec2(F64(from.x), F64(-from.y)).mix(vec2(F64(to.x), F64(-to.y)), share)
        expect rim.distance(radii, place) < 2.0
      }
    }
  }

  expect nearest < 2.0
}

test "an ellipse is traced on its rim, however it's drawn and however large it is" (rim: Rim) {
  (radii, zoom) = (rim.radii(each(3000.0, 900_000.0)), each(1.0, 1e-6, 1e9))
  (size, center) = (radii / zoom, rim.spoke().times(radii) / -zoom)
  corner = center - size
  common = "rx='{size.x}' ry='{size.y}' transform='rotate({rim.tilt})'"
  for shape in [
    "<ellipse cx='{center.x}' cy='{center.y}' {common}/>",
    "<rect x='{corner.x}' y='{corner.y}' width='{2.0 * size.x}' height='{2.0 * size.y}' {common}/>",
    rim.arc(radii, -0.3, 1.0, zoom),
    rim.arc(radii, 1.0, 1.0 - pi, zoom),
    rim.arc(radii, -2.0, 3.0, zoom),
  ] {
    expect_on_rim(shape, rim, radii, zoom)
  }
}

test "a short arc is traced on its rim, whatever its radius" (rim: Rim) {
  (radii, zoom) = (rim.radii(each(1e5, 1e12, 1e18, 1e290)), each(1.0, 1e-6, 1e9))
  radians = min(each(2e4, 1e9) / radii.x, 1.0) * each(1.0, -1.0)
  expect_on_rim(rim.arc(radii, -radians, radians / 2.0, zoom), rim, radii, zoom)
}

test "a curve whose numbers are too large to place it is refused" {
  expect on_page(
    each(
      "<circle cx='-1e13' r='1e13'/>",
      "<ellipse rx='1e300' ry='5'/>",
      "<path d='M0 0 A3e17 3e17 0 1 1 900 900'/>",
      "<path d='M0 0 A1e308 1e308 0 1 1 900 900'/>",
      "<circle cx='1e20' r='900' transform='translate(-1e20)'/>",
      "<path d='M1e20 0 a900 900 0 0 1 0 900' transform='translate(-1e20)'/>",
      "<circle r='900' transform='translate(1e20) translate(500) translate(-1e20)'/>",
      "<path d='M-1e12 -1e12 A1.00000000000001e12 1.00000000000001e12 0 0 0 1e12 -1e12'/>",
      "<path d='M0 0 A900 1e-14 90 0 1 0 1800'/>",
    )
  ) fails Problem { .. }
}

test "an arc that's seen edge on is a line" {
  for (arc, end) in [
    ("900 6e-14 0 0 1 1900 100", (1900, -100)),
    ("6e-14 900 0 0 1 100 1900", (100, -1900)),
  ] {
    line = on_page("<path d='M100 100 A{arc}'/>").strokes[0].line
    [from, to] = positions([(100, -100), end]) else panic("there are two")
    expect line.last() == to and line.all(at => at.distance_squared_to_line(from, to) == 0.0)
  }
}
