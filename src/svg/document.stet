// Reads an SVG file as one frame's drawing.
import colors { Color }
import vectors { vec2 }
import ../drawing { Cut, Drawing, Omission, Reason, Stroke, are_clear }
import ../zones { Zone }
import ./elements { Element, Location }
import ./flattening { Piece }
import ./parts { Part }
import ./shapes { Shape }
import ./styles { Style }
import ./transforms { Placement, Transform, Vector, scaling, translation }
import ./values { Invalid }

const field_reach = 32767.0

// Editors round a page's width and height, which stretches it by up to this share.
const max_stretch = 0.01

// The page is centered in the field, and its longer side fills it.
type Page { size: Vector, reach: Vector, to_field: Placement }

// What an element passes on to its children.
type Context { style: Style, to_field: Placement }

type Paint = lit(Color) | unlit(Reason)

type Role = group | untraceable | ignored

// For an element that isn't a shape. Definitions, metadata and editors' own elements are ignored.
table role_of(name: Str) -> Role {
  "g" or "a"                               => :group
  "text" or "flowRoot" or "image" or "use" => :untraceable
  "svg" or "switch" or "foreignObject"     => :untraceable
  else                                     => :ignored
}

// The strokes are what's left outside the venue's zones.
pub fn read(text: Str, venue: [Zone] = []) -> Drawing {
  claim if succeeds { are_clear(result.strokes, venue) }

  root = elements.parse(text)
  if root.name != "svg" { fail root.problem("this isn't an SVG file") }
  refuse_indirect_changes(root)

  page = page_of(root) catch invalid { fail root.problem(invalid.message) }
  var found = Drawing {}
  if Context { style: Style {}, to_field: page.to_field }.inside(root) is some(context) {
    has_light = add_children(edit found, root, context, page, venue)
    if has_light { refuse_conditions(root) }
  }

  found
}

// These can hide or move any shape from anywhere in the file.
fn refuse_indirect_changes(element: Element) {
  // HTML's elements for a style sheet work inside SVG too, under any prefix.
  is_style = element.name == "style" or element.name.ends_with(":style")
  if (is_style and element.has_text) or element.attribute("rel") == "stylesheet" {
    fail element.problem("style sheets aren't supported, so export with presentation attributes")
  }

  if element.name is "script" | "set" or element.name.starts_with("animate") {
    fail element.problem("animation inside a file isn't supported, so export a file for each frame")
  }

  for child in element.children { refuse_indirect_changes(child) }
}

// For an element that has light. Where nothing is traced, it doesn't matter whether it shows.
fn refuse_conditions(element: Element) {
  for name in ["systemLanguage", "requiredExtensions"] {
    if element.attributes.has(name) {
      fail element.problem("{name} isn't supported, since the viewer decides whether it shows")
    }
  }
}

fn page_of(root: Element) -> Page {
  [left, top, width, height] = view_box(root)
    else fail Invalid { message: "a viewBox has four numbers" }
  size = vec2(width, height)
  scale = 2.0 * field_reach / max(width, height)
  if not (width > 0.0 and height > 0.0 and 0.0 < scale < F64.infinity()) {
    fail Invalid { message: "the page's size is out of range" }
  }

  // Viewers disagree on what this does.
  is_unmoved = transforms.parse(root.attribute("transform") else "") is some(own)
    and own.map == Transform {}
    and not own.has_overflowed()
  if not is_unmoved {
    fail Invalid { message: "its own transform isn't supported, so put that on a group" }
  }

  if is_stretched_or_cropped(root, size) {
    fail Invalid { message: "a stretched or cropped page isn't supported, so match its viewBox" }
  }

  // SVG's y grows downward, and a projector's upward.
  to_field = Placement { map: scaling(scale, -scale) }.after_map(
    translation(-left - width / 2.0, -top - height / 2.0)
  )
  Page { size, reach: size * (scale / 2.0), to_field }
}

// A size such as "100%" depends on the viewer, so it's taken to have the viewBox's shape.
fn is_stretched_or_cropped(root: Element, view: Vector) -> Bool {
  framing = root.attribute("preserveAspectRatio") else ""
  if not framing.contains("none") and not framing.contains("slice") { return false }
  size = stated_size(root) catch Invalid(_) { return false }
  (size.x * view.y / (size.y * view.x) - 1.0).abs() > max_stretch
}

fn view_box(root: Element) -> List<F64> {
  if root.attribute("viewBox") is some(numbers) { return values.numbers(numbers) }
  size = stated_size(root)
  [0.0, 0.0, size.x, size.y]
}

fn stated_size(root: Element) -> Vector {
  (some(width), some(height)) = (root.attribute("width"), root.attribute("height"))
    else fail Invalid { message: "it needs a viewBox, or a width and a height" }
  vec2(values.length(width, none), values.length(height, none))
}

// Returns none if nothing in the element is shown.
fn Context.inside(self, element: Element) -> Context? {
  style = try (@style.of_child(element) catch invalid { fail element.problem(invalid.message) })
  own = transforms.parse(element.attribute("transform") else "") catch invalid {
    fail element.problem(invalid.message)
  }

  Context { style, to_field: @to_field.after(try own) }
}

// Returns whether any child puts light on the page. Light that a zone removes still counts, so that
// what's refused doesn't depend on the venue.
fn add_children(
  edit found: Drawing,
  parent: Element,
  outer: Context,
  page: Page,
  venue: [Zone],
) -> Bool {
  proved require are_clear(found.strokes, venue)
  claim are_clear(found.strokes, venue)

  var any_has_light = false
  for element in parent.children {
    (shape, role) = (Shape.from_name(element.name), role_of(element.name))
    if shape is none and role is :ignored { continue }
    context = outer.inside(element) else continue
    has_light = if role is :group {
      add_children(edit found, element, context, page, venue)
    } else if context.style.visibility is :hidden {
      false
    } else if shape is some(kind) {
      add_shape(edit found, kind, element, context, page, venue) catch invalid {
        fail element.problem(invalid.message)
      }
    } else {
      omit(edit found, name_of(element), :not_a_shape)
      false
    }

    if not has_light { continue }
    refuse_conditions(element)
    if shape is not none and context.style.doubt() is some(problem) { fail problem }
    any_has_light = true
  }

  any_has_light
}

// Returns whether it puts light on the page, before the zones cut it.
fn add_shape(
  edit found: Drawing,
  shape: Shape,
  element: Element,
  context: Context,
  page: Page,
  venue: [Zone],
) -> Bool {
  proved require are_clear(found.strokes, venue)
  claim are_clear(found.strokes, venue)

  if shape.takes_markers() and context.style.has_markers() {
    omit(edit found, "the markers of {name_of(element)}", :markers)
  }

  match paint_of(context.style) {
    :unlit(reason) => {
      omit(edit found, name_of(element), reason)
      false
    }
    :lit(color) => {
      drawn = parts_on_page(shape, element, context, page)
      left = parts.outside(drawn, venue)
      add_cut(edit found, element, parts.zones_touching(drawn, venue), left)
      add_parts(edit found, element, left, color, context.style.importance)
      parts.have_light(drawn)
    }
  }
}

fn paint_of(style: Style) -> Paint {
  color = style.beam() else return :unlit(:no_stroke)
  if color == colors.rgb(0, 0, 0) { return :unlit(:black) }
  if style.width is :hidden { return :unlit(:no_width) }
  :lit(color)
}

fn parts_on_page(shape: Shape, element: Element, context: Context, page: Page) -> List<Part> {
  var drawn = List<Part>()
  for subpath in shapes.outline(shape, element, page.size, context.to_field) {
    in_field = subpath.map(curve => curve.transformed(context.to_field.map))
    for piece in flattening.flatten(in_field, page.reach) {
      drawn.push(Part.of(piece, context.style.shows_dots))
    }
  }

  drawn
}

fn add_cut(edit found: Drawing, element: Element, touched: [Text], left: [Part]) {
  if touched.is_empty() { return }
  is_removed = not parts.have_light(left)
  found.cuts.push(Cut { name: name_of(element), zones: touched, is_removed })
}

fn add_parts(
  edit found: Drawing,
  element: Element,
  take left: List<Part>,
  color: Color,
  importance: Int,
) {
  claim every venue: List<Zone> {
    if are_clear(old found.strokes, venue) and parts.keep_out(old left, venue) {
      are_clear(found.strokes, venue)
    }
  }

  has_several = left.size > 1
  for index, part in take left {
    name = if has_several { "part {index + 1} of {name_of(element)}" } else { name_of(element) }
    match part {
      :lit(Piece { line, length }) =>
        found.strokes.push(Stroke { name, importance, color, line, length })
      :speck => omit(edit found, name, :no_length)
    }
  }
}

fn omit(edit found: Drawing, name: Str, reason: Reason) {
  found.omissions.push(Omission { name, reason })
}

fn name_of(element: Element) -> Text {
  Location { line, column, is_first_on_line } = element.start
  if element.attribute("id") is some(id) { return "{element.name} #{id} on line {line}" }
  if is_first_on_line { return "{element.name} on line {line}" }
  "{element.name} on line {line}, column {column}"
}
