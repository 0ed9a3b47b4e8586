// The properties that say whether an element's outline is drawn, and in what color.
import colors { Color }
import html/css_syntax
import ./elements { Element, Problem }
import ./values { Invalid }

// Ignoring one of these would put light where the drawing has none.
const refused_properties: List<Text> = [
  "clip-path", "mask", "mask-image", "stroke-dasharray", "transform-origin", "transform-box",
  "translate", "rotate", "scale", "offset", "offset-path",
]

// The shorthand `marker` sets all three.
const marker_properties: List<Text> = ["marker-start", "marker-mid", "marker-end"]

// Any value but `none` is taken to show a shape, but only these are trusted to override a function.
const display_words: List<Text> = [
  "none", "inline", "block", "inline-block", "contents", "flow", "flow-root", "flex", "inline-flex",
  "grid", "inline-grid", "list-item", "run-in", "table", "inline-table",
]

const unit_letters = ascii_set_where(letter => letter is 'a'..='z' | '%')

// What one property says about whether a shape shows. Where a function such as var() decides, the
// shape is taken to show, so that it's refused just if it would be traced.
pub type Showing = shown | hidden | in_doubt(Problem)

pub data Style {
  stroke: Text = "none",
  current_color: Text = "black",
  stroke_opacity: F64 = 1.0,
  opacity: F64 = 1.0,  // the product of this element's and its ancestors'
  display: Showing = :shown,
  visibility: Showing = :shown,
  width: Showing = :shown,
  shows_dots: Bool = false,  // A line of no length only shows if it has round or square caps.
  has_start_marker: Bool = false,
  has_mid_marker: Bool = false,
  has_end_marker: Bool = false,
  importance: Int = 0,
}

data Declaration { property: Text, value: Text, is_important: Bool }

// Returns the style of a child element, or none if it and all inside it are switched off.
pub fn Style.of_child(self, element: Element) -> Style? {
  properties = properties_of(element)
  display = showing_of("display", properties.get("display") else "", element) else :shown
  if display is :hidden { return none }

  // A child's `display` can't bring back what its group's may have switched off.
  var style = copy self
  if display is not :shown { style.display = display }

  for name, value in properties {
    if value is "inherit" | "unset" { continue }
    match name {
      "stroke" => style.stroke = value
      "color" => style.current_color = value
      "stroke-opacity" => style.stroke_opacity = parse_opacity(value)
      "opacity" => style.opacity *= parse_opacity(value)
      "visibility" => style.visibility = showing_of(name, value, element) else @visibility
      "stroke-width" => style.width = showing_of(name, value, element) else @width
      "stroke-linecap" => style.shows_dots = value is "round" | "square"
      "marker-start" => style.has_start_marker = is_marker(value) else @has_start_marker
      "marker-mid" => style.has_mid_marker = is_marker(value) else @has_mid_marker
      "marker-end" => style.has_end_marker = is_marker(value) else @has_end_marker
      else => if is_refused(name.trim_prefix("-webkit-"), value, element) {
        fail Invalid { message: "{name}: {value} isn't supported" }
      }
    }
  }

  if element.attribute("data-importance") is some(number) {
    style.importance = number.to_int()
      else fail Invalid { message: "data-importance has to be a whole number" }
  }

  style
}

// The beam's color, or none if there's no stroke. What's see-through on the page is dim in the air.
pub fn Style.beam(self) -> Color? {
  if @stroke == "none" { return none }
  name = if @stroke == "currentcolor" { @current_color } else { @stroke }
  color = colors.parse(name) else fail Invalid { message: "\"{name}\" isn't a plain color" }
  share = @opacity * @stroke_opacity * F64(color.alpha()) / 255.0
  colors.rgb(dimmed(color.red(), share), dimmed(color.green(), share), dimmed(color.blue(), share))
}

pub fn Style.has_markers(self) -> Bool { @has_start_marker or @has_mid_marker or @has_end_marker }

// Why a shape with this style can't be traced, if it can't be told whether it shows.
pub fn Style.doubt(self) -> Problem? {
  @display.doubt() else @visibility.doubt() else @width.doubt()
}

fn Showing.doubt(self) -> Problem? {
  if self is :in_doubt(problem) { problem } else { none }
}

// Returns none for a value that's invalid. Other properties' values aren't checked here.
fn showing_of(property: Str, value: Str, element: Element) -> Showing? {
  is_shown = match property {
    "display" => is_displayed(value)
    "visibility" => is_visible(value)
    "stroke-width" => is_above_zero(value)
    else => return :shown
  }

  if has_function(value) {
    return :in_doubt(
      element.problem("{property}: {value} isn't supported, so give it a plain value")
    )
  }

  if try is_shown { :shown } else { :hidden }
}

fn has_function(value: Str) -> Bool { value.has('(') and css_syntax.strip_comments(value).has('(') }

fn is_refused(property: Str, value: Str, element: Element) -> Bool {
  is_harmless = value == "none"
    or (property == "stroke-dasharray" and is_all_zeros(value))
    or (property == "rotate" and element.name == "text")
  not is_harmless and (refused_properties.has(property) or is_geometry(property, element))
}

fn is_all_zeros(dashes: Str) -> Bool {
  lengths = dashes.split_in(values.separators).filter(length => not length.is_empty())
  not lengths.is_empty() and lengths.all(length => is_above_zero(length) == false)
}

// These are read elsewhere, and only as attributes.
fn is_geometry(property: Str, element: Element) -> Bool {
  property is "transform" | "d" | "points" | "cx" | "cy" | "r" | "rx" | "ry" | "x" | "y"
    or (element.name == "rect" and property is "width" | "height")
}

// A declaration in `style` overrides the attribute of the same name, and an important one
// overrides the others.
fn properties_of(element: Element) -> Map<Text, Text> {
  var properties = Map<Text, Text>()
  if element.attribute("marker") is some(value) {
    for name in marker_properties { properties[name] = parse_value(value).0 }
  }

  for name, value in element.attributes {
    if not is_geometry(name, element) { properties[name] = parse_value(value).0 }
  }

  style = css_syntax.strip_comments(element.attribute("style") else "")
  declarations = css_syntax.split_outside(style, ";").filter_map(text => parse_declaration(text))
  for Declaration { property, value, .. } in declarations.sorted_by(each => each.is_important) {
    for name in longhands_of(property) {
      // CSS passes over a value that's invalid, and a function before it then still decides.
      is_function = properties.get(name) is some(earlier) and has_function(earlier)
      if not is_function or is_valid(name, value, element) { properties[name] = value }
    }
  }

  properties
}

fn parse_declaration(text: Str) -> Declaration? {
  (name, some(written_value)) = text.cut(':') else return none
  (value, is_important) = parse_value(written_value)
  Declaration { property: normalized(name), value, is_important }
}

fn is_valid(property: Str, value: Str, element: Element) -> Bool {
  value is "inherit" | "unset" | "initial" | "revert"
    or showing_of(property, value, element) is not none
}

fn longhands_of(property: Str) -> List<Text> {
  if property == "marker" { marker_properties } else { [property] }
}

// Also returns whether it's marked as important.
fn parse_value(text: Str) -> (Text, Bool) {
  if text.cut_last('!') is (value, some(mark)) and normalized(mark) == "important" {
    return (normalized(value), true)
  }

  (normalized(text), false)
}

fn normalized(word: Str) -> Text { word.trim().lower_ascii() }

fn is_displayed(display: Str) -> Bool? {
  if display.is_empty() or not display.words().all(word => display_words.has(word)) { return none }
  display != "none"
}

table is_visible(visibility: Str) -> Bool? {
  "visible" or "initial" => true
  "hidden" or "collapse" => false
  else                   => none
}

table is_marker(value: Str) -> Bool? {
  "none" or "initial"              => false
  "" or "revert" or "revert-layer" => none
  else                             => true
}

// The unit doesn't matter. Returns none for what isn't a width, which CSS passes over.
fn is_above_zero(width: Str) -> Bool? {
  number = try width.trim_chars(unit_letters).to_float()
  if number < 0.0 { none } else { number > 0.0 }
}

// CSS clamps an opacity that's out of range.
fn parse_opacity(text: Str) -> F64 { values.length(text, 1.0).clamp(0.0, 1.0) }

fn dimmed(channel: u8, share: F64) -> u8 {
  u8((F64(channel) * share).round().to_int_clamped(0, 255))
}
