// Reads an SVG file as one frame's drawing.
import colors
import vectors { vec2 }
import ../cutting
import ../drawing { Cut, Drawing, Omission, Polyline, Reason, Stroke, are_clear }
import ../zones { Zone }
import ./elements { Element, Location }
import ./flattening { Piece }
import ./shapes { Shape }
import ./styles { Style }
import ./transforms { Transform, Vector, scaling, translation }
import ./values { Invalid }

const field_reach = 32767.0

// Editors round a page's width and height, which stretches it by up to this share.
const max_stretch = 0.01

// The page is centered in the field, and its longer side fills it.
type Page { size: Vector, reach: Vector, to_field: Transform }

// What an element passes on to its children.
type Context { style: Style, to_field: Transform }

type Role = group | untraceable | ignored

// For an element that isn't a shape. Definitions, metadata and editors' own elements are ignored.
table role_of(name: Str) -> Role {
  "g" or "a"                               => :group
  "text" or "flowRoot" or "image" or "use" => :untraceable
  "svg" or "switch" or "foreignObject"     => :untraceable
  else                                     => :ignored
}

// The strokes are what's left outside the venue's zones.
pub fn read(text: Str, venue: [Zone] = []) -> Drawing {
  claim if succeeds { are_clear(result.strokes, venue) }

  root = elements.parse(text)
  if root.name != "svg" { fail root.problem("this isn't an SVG file") }
  refuse_indirect_changes(root)

  page = page_of(root) catch invalid { fail root.problem(invalid.message) }
  var found = Drawing {}
  if Context { style: Style {}, to_field: page.to_field }.inside(root) is some(context) {
    add_children(edit found, root, context, page, venue)
  }

  if strokes_and_cuts(found) > 0 { refuse_conditions(root) }
  found
}

// These can hide or move any shape from anywhere in the file.
fn refuse_indirect_changes(element: Element) {
  // HTML's elements for a style sheet work inside SVG too, under any prefix.
  is_style = element.name == "style" or element.name.ends_with(":style")
  if (is_style and element.has_text) or element.attribute("rel") == "stylesheet" {
    fail element.problem("style sheets aren't supported, so export with presentation attributes")
  }

  if element.name is "script" | "set" or element.name.starts_with("animate") {
    fail element.problem("animation inside a file isn't supported, so export a file for each frame")
  }

  for child in element.children { refuse_indirect_changes(child) }
}

// For an element that gave strokes. Where nothing is traced, it doesn't matter whether it shows.
fn refuse_conditions(element: Element) {
  for name in ["systemLanguage", "requiredExtensions"] {
    if element.attributes.has(name) {
      fail element.problem("{name} isn't supported, since the viewer decides whether it shows")
    }
  }
}

// A shape that a zone removes still counts, so that what's refused doesn't depend on the venue.
fn strokes_and_cuts(found: Drawing) -> Int { found.strokes.size + found.cuts.size }

fn page_of(root: Element) -> Page {
  [left, top, width, height] = view_box(root)
    else fail Invalid { message: "a viewBox has four numbers" }
  size = vec2(width, height)
  scale = 2.0 * field_reach / max(width, height)
  if not (width > 0.0 and height > 0.0 and 0.0 < scale < F64.infinity()) {
    fail Invalid { message: "the page's size is out of range" }
  }

  // Viewers disagree on what this does.
  if transforms.parse(root.attribute("transform") else "")?.changes_nothing() != true {
    fail Invalid { message: "its own transform isn't supported, so put that on a group" }
  }

  if is_stretched_or_cropped(root, size) {
    fail Invalid { message: "a stretched or cropped page isn't supported, so match its viewBox" }
  }

  // SVG's y grows downward, and a projector's upward.
  to_field = scaling(scale, -scale).after(translation(-left - width / 2.0, -top - height / 2.0))
  Page { size, reach: size * (scale / 2.0), to_field }
}

// A size such as "100%" depends on the viewer, so it's taken to have the viewBox's shape.
fn is_stretched_or_cropped(root: Element, view: Vector) -> Bool {
  framing = root.attribute("preserveAspectRatio") else ""
  if not framing.contains("none") and not framing.contains("slice") { return false }
  size = stated_size(root) catch Invalid(_) { return false }
  (size.x * view.y / (size.y * view.x) - 1.0).abs() > max_stretch
}

fn view_box(root: Element) -> List<F64> {
  if root.attribute("viewBox") is some(numbers) { return values.numbers(numbers) }
  size = stated_size(root)
  [0.0, 0.0, size.x, size.y]
}

fn stated_size(root: Element) -> Vector {
  (some(width), some(height)) = (root.attribute("width"), root.attribute("height"))
    else fail Invalid { message: "it needs a viewBox, or a width and a height" }
  vec2(values.length(width, none), values.length(height, none))
}

// Returns none if nothing in the element is shown.
fn Context.inside(self, element: Element) -> Context? {
  style = try (@style.of_child(element) catch invalid { fail element.problem(invalid.message) })
  own = transforms.parse(element.attribute("transform") else "") catch invalid {
    fail element.problem(invalid.message)
  }

  Context { style, to_field: @to_field.after(try own) }
}

fn add_children(edit found: Drawing, parent: Element, outer: Context, page: Page, venue: [Zone]) {
  proved require are_clear(found.strokes, venue)
  claim are_clear(found.strokes, venue)

  for element in parent.children {
    (shape, role) = (Shape.from_name(element.name), role_of(element.name))
    if shape is none and role is :ignored { continue }
    context = outer.inside(element) else continue
    count_before = strokes_and_cuts(found)
    if role is :group {
      add_children(edit found, element, context, page, venue)
    } else if context.style.visibility is :hidden {
      continue
    } else if shape is some(kind) {
      add_shape(edit found, kind, element, context, page, venue) catch invalid {
        fail element.problem(invalid.message)
      }
    } else {
      omit(edit found, name_of(element), :not_a_shape)
    }

    if strokes_and_cuts(found) > count_before {
      refuse_conditions(element)
      if shape is not none and context.style.doubt() is some(problem) { fail problem }
    }
  }
}

fn add_shape(
  edit found: Drawing,
  shape: Shape,
  element: Element,
  context: Context,
  page: Page,
  venue: [Zone],
) {
  proved require are_clear(found.strokes, venue)
  claim are_clear(found.strokes, venue)

  style = context.style
  if shape.takes_markers() and style.has_markers() {
    omit(edit found, "the markers of {name_of(element)}", :markers)
  }

  color = style.beam() else return omit(edit found, name_of(element), :no_stroke)
  if color == colors.rgb(0, 0, 0) { return omit(edit found, name_of(element), :black) }
  if style.width is :hidden { return omit(edit found, name_of(element), :no_width) }

  on_page = shapes.outline(shape, element, page.size, context.to_field).flat_map(subpath => {
    flattening.flatten(subpath.map(curve => curve.transformed(context.to_field)), page.reach)
  })

  touched = venue.filter_map(zone => {
    is_touched =
      on_page.any(piece => shows(piece.line, style) and cutting.touches(piece.line, zone))
    if is_touched { copy zone.name } else { none }
  })

  pieces =
    on_page.flat_map(piece => if shows(piece.line, style) { cut(piece, venue) } else { [piece] })
  if not touched.is_empty() {
    is_removed = not pieces.any(piece => shows(piece.line, style))
    found.cuts.push(Cut { name: name_of(element), zones: touched, is_removed })
  }

  for index, Piece { line, length } in pieces {
    name = if pieces.size > 1 { "part {index + 1} of {name_of(element)}" } else { name_of(element) }
    if shows(line, style) {
      found.strokes.push(Stroke { name, importance: style.importance, color, line, length })
    } else {
      omit(edit found, name, :no_length)
    }
  }
}

fn cut(piece: Piece, venue: [Zone]) -> List<Piece> {
  cutting.cut(piece.line, venue).map(line => {
    Piece { line, length: if line == piece.line { piece.length } else { drawing.length_of(line) } }
  })
}

fn shows(line: Polyline, style: Style) -> Bool { line.size > 1 or style.shows_dots }

fn omit(edit found: Drawing, name: Str, reason: Reason) {
  found.omissions.push(Omission { name, reason })
}

fn name_of(element: Element) -> Text {
  Location { line, column, is_first_on_line } = element.start
  if element.attribute("id") is some(id) { return "{element.name} #{id} on line {line}" }
  if is_first_on_line { return "{element.name} on line {line}" }
  "{element.name} on line {line}, column {column}"
}
