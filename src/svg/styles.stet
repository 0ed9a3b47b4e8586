// The properties that say whether an element's outline is drawn, and in what color.
import colors { Color }
import html/css_syntax
import ./elements { Element }
import ./values { Invalid }

// Ignoring one of these would put light where the drawing has none.
const refused_properties: List<Text> = [
  "clip-path", "mask", "stroke-dasharray", "transform", "transform-origin", "transform-box",
  "translate", "rotate", "scale", "offset-path", "d",
]

const unit_letters = ascii_set_where(letter => letter is 'a'..='z' | '%')

pub data Style {
  stroke: Text = "none",
  current_color: Text = "black",
  stroke_opacity: F64 = 1.0,
  opacity: F64 = 1.0,  // the product of this element's and its ancestors'
  is_visible: Bool = true,
  has_width: Bool = true,
  shows_dots: Bool = false,  // A line of no length only shows if it has round or square caps.
  importance: Int = 0,
}

// Returns the style of a child element, or none if it and all inside it are switched off.
pub fn Style.of_child(self, element: Element) -> Style? {
  properties = properties_of(element)
  if properties.get("display") == "none" { return none }

  var style = copy self
  for name, value in properties {
    if value == "inherit" { continue }
    match name {
      "stroke" => style.stroke = value
      "color" => style.current_color = value
      "stroke-opacity" => style.stroke_opacity = parse_opacity(value)
      "opacity" => style.opacity *= parse_opacity(value)
      "visibility" => style.is_visible = value == "visible"
      "stroke-width" => style.has_width = is_above_zero(value) else @has_width
      "stroke-linecap" => style.shows_dots = value is "round" | "square"
      else => if value != "none" and refused_properties.has(name) {
        fail Invalid { message: "{name}: {value} isn't supported" }
      }
    }
  }

  if element.attribute("data-importance") is some(number) {
    style.importance = number.to_int()
      else fail Invalid { message: "data-importance has to be a whole number" }
  }

  style
}

// The beam's color, or none if there's no stroke. What's see-through on the page is dim in the air.
pub fn Style.beam(self) -> Color? {
  if @stroke == "none" { return none }
  name = if @stroke == "currentcolor" { @current_color } else { @stroke }
  color = colors.parse(name) else fail Invalid { message: "\"{name}\" isn't a plain color" }
  share = @opacity * @stroke_opacity * F64(color.alpha()) / 255.0
  colors.rgb(dimmed(color.red(), share), dimmed(color.green(), share), dimmed(color.blue(), share))
}

// A declaration in `style` overrides the attribute of the same name.
fn properties_of(element: Element) -> Map<Text, Text> {
  var properties = Map<Text, Text>()
  for name, value in element.attributes {
    // As attributes these are geometry, which is read elsewhere.
    if name is not "transform" | "d" | "points" { properties[name] = normalized(value) }
  }

  declarations = css_syntax.strip_comments(element.attribute("style") else "")
  for declaration in css_syntax.split_outside(declarations, ";") {
    if declaration.cut(':') is (name, some(value)) {
      properties[normalized(name)] = normalized(value)
    }
  }

  properties
}

fn normalized(word: Str) -> Text { word.trim().trim_suffix("!important").trim().lower_ascii() }

// The unit doesn't matter. Returns none for what isn't a width, which CSS passes over.
fn is_above_zero(width: Str) -> Bool? {
  number = try width.trim_chars(unit_letters).to_float()
  if number < 0.0 { none } else { number > 0.0 }
}

// CSS clamps an opacity that's out of range.
fn parse_opacity(text: Str) -> F64 { values.length(text, 1.0).clamp(0.0, 1.0) }

fn dimmed(channel: u8, share: F64) -> u8 {
  u8((F64(channel) * share).round().to_int_clamped(0, 255))
}
