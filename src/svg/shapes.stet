// The outlines of SVG's shape elements.
import math { pi, tau }
import vectors { vec2 }
import ./curves { Cubic, Subpath }
import ./elements { Element }
import ./path_data
import ./transforms { Placement, Vector, scaling, translation }
import ./values { Invalid }

pub type Shape = path | line | polyline | polygon | rect | circle | ellipse

pub fn Shape.takes_markers(self) -> Bool { self is :path | :line | :polyline | :polygon }

// Percentages are of `page`, which is the page's width and height. The curves are in the shape's
// own units, and `to_field` only says how finely to follow an arc.
pub fn outline(shape: Shape, element: Element, page: Vector, to_field: Placement) -> List<Subpath> {
  match shape {
    :path => path_data.parse(element.attribute("d") else "", to_field)
    :line => [[curves.line(place(element, "x1", "y1", page), place(element, "x2", "y2", page))]]
    :polyline => [through(listed_places(element))]
    :polygon => {
      places = listed_places(element)
      [through(places + places.first_items(1))]
    }
    :rect => [rectangle(element, page, to_field)]
    :circle => {
      radius = size(element, "r", (page.length_squared() / 2.0).sqrt()) else 0.0
      [ellipse(place(element, "cx", "cy", page), vec2(radius, radius), to_field)]
    }
    :ellipse => [ellipse(place(element, "cx", "cy", page), radii_of(element, page), to_field)]
  }
}

fn place(element: Element, x_name: Str, y_name: Str, page: Vector) -> Vector {
  vec2(
    values.length(element.attribute(x_name) else "0", page.x),
    values.length(element.attribute(y_name) else "0", page.y),
  )
}

fn size(element: Element, name: Str, whole: F64) -> F64? {
  length = values.length(try element.attribute(name), whole)
  if length < 0.0 { fail Invalid { message: "{name} is negative" } }
  length
}

// One radius stands for both.
fn radii_of(element: Element, page: Vector) -> Vector {
  (wide, tall) = (size(element, "rx", page.x), size(element, "ry", page.y))
  vec2(wide else tall else 0.0, tall else wide else 0.0)
}

fn listed_places(element: Element) -> List<Vector> {
  numbers = values.numbers(element.attribute("points") else "")
  if numbers.size % 2 == 1 { fail Invalid { message: "the last of its points has no y" } }
  numbers.chunks(2).map(pair => vec2(pair[0], pair[1]))
}

fn through(places: [Vector]) -> Subpath {
  List.filled_by(max(places.size - 1, 0), i => curves.line(places[i], places[i + 1]))
}

fn ellipse(
  center: Vector,
  radii: Vector,
  to_field: Placement,
  spoke: Vector = vec2(1.0, 0.0),
  radians: F64 = tau,
) -> Subpath {
  if radii.x == 0.0 or radii.y == 0.0 { return [] }
  to_page = translation(center.x, center.y).after(scaling(radii.x, radii.y))
  curves.around(spoke, radians, to_field.after_map(to_page))
    .map(curve => curve.transformed(to_page))
}

fn rectangle(element: Element, page: Vector, to_field: Placement) -> Subpath {
  half =
    vec2(size(element, "width", page.x) else 0.0, size(element, "height", page.y) else 0.0) * 0.5
  if half.x == 0.0 or half.y == 0.0 { return [] }
  center = place(element, "x", "y", page) + half
  asked = radii_of(element, page)
  radii = vec2(min(asked.x, half.x), min(asked.y, half.y))

  // Clockwise from the top left.
  corners = [vec2(-1.0, -1.0), vec2(1.0, -1.0), vec2(1.0, 1.0), vec2(-1.0, 1.0)]
  if radii.x == 0.0 or radii.y == 0.0 {
    return through(List.filled_by(5, i => center + half.times(corners[i % 4])))
  }

  arcs = List.filled_by(4, i => {
    previous_side = corners[i].mix(corners[(i + 3) % 4], 0.5)
    ellipse(center + (half - radii).times(corners[i]), radii, to_field, previous_side, pi / 2.0)
  })

  var whole = List<Cubic>()
  for i, arc in arcs {
    whole.extend(arc)
    whole.push(curves.line(arc[arc.size - 1].to, arcs[(i + 1) % 4][0].from))
  }

  whole
}
