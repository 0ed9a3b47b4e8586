import math { pi }
import ../doodles { Heading }
import ../geometry
import ../samples { positions, stroke }
import ../venues { box }
import ./elements { Problem }
import ./sources { Spelling, Styling, on_page, spelled, with_attributes }

test "groups pass on their transform, color and importance" {
  found = on_page("""
    <g transform="translate(100 0)" data-importance="2">
      <path id="tail" transform="scale(2)" d="M0 0 L5 5 M7 0 H9"/>
    </g>
    <line x2="3"/>
    """)

  expect found == Drawing {
    strokes: [
      stroke([(100, 0), (110, -10)], "part 1 of path #tail on line 2", 2),
      stroke([(114, 0), (118, 0)], "part 2 of path #tail on line 2", 2),
      stroke([(0, 0), (3, 0)], "line on line 4"),
    ],
  }
}

test "the page's longer side fills the field, and nothing is drawn past its shorter one" {
  size = each("viewBox='0,0,70,10'", "width='70px' height='10'")
  found = read("<svg {size}><path stroke='red' d='M0 0 H70 V99'/></svg>")
  expect found.strokes[0].line == positions([(-32767, 4681), (32767, 4681), (32767, -4681)])
}

test "what the designer can't see isn't drawn or listed" {
  expect on_page(
    each(
      "<defs><line x2='3'/></defs><style/>",
      "<g display='none'><line x2='3'/><text/></g>",
      "<line x2='3' visibility='hidden'/>",
      "<line x1='40000' x2='50000'/>",
    )
  ) == Drawing {}
}

test "what can't be traced is listed" {
  found = on_page("<use/><line x2='3' stroke='none'/><line x2='3' stroke='#000'/><line/>")
  expect found.strokes.is_empty()
  expect found.omissions.map(left => left.reason) == [:not_a_shape, :no_stroke, :black, :no_length]
}

expect on_page("<line stroke-linecap='round'/>").strokes
  == [stroke([(0, 0)], "line on line 1, column 55")]

test "a problem names its element and line" {
  expect on_page("<g>\n<circle r='-1'/></g>") fails Problem {
    line: 2,
    message: "<circle>: r is negative",
  }
}

expect on_page(each("<defs><style>a</style></defs>", "<line><animate/></line>")) fails Problem {
  ..,
}

expect read(
  each("<html/>", "<svg/>", "<svg viewBox='0 0 0 5'/>", "<svg width='1e308in' height='1'/>")
) fails Problem { .. }

test "a stroke of no width isn't lit" {
  expect on_page("<line x2='3' stroke-width='0'/>").strokes.is_empty()
}

test "a shape that's scaled to nothing isn't lit or listed" {
  expect on_page("<circle r='9' stroke-linecap='round' transform='scale({each("0", "1 0")})'/>")
    == Drawing {}
}

// Whether an element switches an inherited property on or off, and how it's written.
type Switch = inherits | on | off | off_in_style

table Warp | transform: Str                      | has_area: Bool {
  unmoved  | ""                                  | true
  turned   | "rotate(40)"                        | true
  mirrored | "scale(-1 2)"                       | true
  shrunk   | "scale(1e-4)"                       | true
  pinched  | "scale(0)"                          | false
  squashed | "rotate(30) scale(1 0) rotate(-20)" | false
  folded   | "matrix(1 2 2 4 5 6)"               | false
}

data Layer { color: Switch, width: Switch, visibility: Switch, opacity: Switch, warp: Warp }
type Layers = List<Layer> where 1 <= it.size <= 4

fn Layer.attributes(self) -> Text {
  switches = [
    (@color, "stroke", "blue", "none"),
    (@width, "stroke-width", ".001em", "0.0px"),
    (@visibility, "visibility", "visible", "hidden"),
    (@opacity, "stroke-opacity", ".5", "0"),
  ]

  stylings = switches.filter_map(((switch, property, on, off)) => match switch {
    :on => Styling { property, value: on, spelling: :attribute }
    :off => Styling { property, value: off, spelling: :attribute }
    :off_in_style => Styling { property, value: off, spelling: :declaration }
    :inherits => none
  })

  "transform='{@warp.transform}' {spelled(stylings)}"
}

// The innermost element that sets a property decides it.
fn is_on(switches: [Switch]) -> Bool {
  switches.last_where(switch => switch is not :inherits) is none | some(:on)
}

test "a line is lit just if SVG would paint it, whatever groups it's in" (layers: Layers) {
  // Most layers switch something off, so the line is also tried with less that could hide it.
  plain = Layer { color: :on, width: :on, visibility: :on, opacity: :on, warp: :unmoved }
  last = layers[layers.size - 1]
  own = each(last, plain, Layer { ..plain, width: last.width }, Layer { ..plain, warp: last.warp })
  groups = layers[..layers.size - 1]
  found = on_page(
    groups.map(group => "<g {group.attributes()}>").join("")
      + "<line x2='300' stroke-linecap='round' {own.attributes()}/>"
      + "</g>".repeat(groups.size)
  )

  all = groups + [own]
  is_shown = all.all(layer => layer.warp.has_area) and is_on(all.map(layer => layer.visibility))
  is_painted = is_on(all.map(layer => layer.color))
    and is_on(all.map(layer => layer.width))
    and is_on(all.map(layer => layer.opacity))
  expect found.strokes.size == Int(is_shown and is_painted)
  expect found.omissions.size == Int(is_shown and not is_painted)
}

test "a mirrored or cropped page isn't traced as if it were plain" {
  setup = each(
    "transform='scale(1 -1)'",
    "width='200' height='100' preserveAspectRatio='xMidYMid slice'",
    "width='200' height='100' preserveAspectRatio='none'",
  )

  expect read(
    "<svg viewBox='0 0 100 100' {setup}><path stroke='red' d='M10 10h30'/></svg>"
  ) fails Problem { .. }
}

type Side = Int where 1 <= it <= 6

table Framing | attribute: Str                          | keeps_proportions: Bool {
  unstated    | ""                                      | true
  whole       | "preserveAspectRatio='xMinYMax meet'"   | true
  stretched   | "preserveAspectRatio='none'"            | false
  cropped     | "preserveAspectRatio=' xMidYMid slice'" | false
}

test "a page is traced just if it shows its whole viewBox as that's drawn" (
  view: (Side, Side),
  window: (Side, Side),
  framing: Framing,
  warp: Warp,
) {
  page = "<svg viewBox='0 0 {view.0} {view.1}'"
  line = "\n<path stroke='red' d='M0 0 L1 1'/></svg>"
  (width, height) = each((Int(window.0), Int(window.1)), (3 * view.0, 3 * view.1))
  transform = each(warp.transform, "scale(1)")
  source = "{page} width='{width}cm' height='{10 * height}mm' {framing.attribute} "
    + "transform='{transform}'>{line}"

  is_in_proportion = framing.keeps_proportions or width * view.1 == height * view.0
  if is_in_proportion and transform is "" | "scale(1)" {
    expect read(source) == read("{page}>{line}")
  } else {
    expect read(source) fails Problem { .. }
  }
}

test "a page's size may be rounded, or left to the viewer" {
  size = each("width='707' height='101'", "width='100%' height='30'", "")
  expect read("<svg viewBox='0 0 70.4 10' preserveAspectRatio='none' {size}/>") == Drawing {}
}

test "a shape that an entity hides isn't lit, and one that it holds isn't lost" {
  doctype = "<!DOCTYPE svg [<!ENTITY off 'display:none'><!ENTITY tick '<line x2=\"3\"/>'>]>"
  body = each("<line x2='3' style='&off;'/>", "&tick;")
  expect read("{doctype}<svg viewBox='0 0 9 9' stroke='red'>{body}</svg>") fails Problem { .. }
}

test "a line break in a path may be escaped" {
  expect on_page("<path d='M0 0&#10;&#x9;h3'/>") == on_page("<path d='M0 0 h3'/>")
}

test "a shape may have any prefix that stands for SVG" {
  expect on_page("<s:line xmlns:s='http://www.w3.org/2000/svg' x2='3'/>")
    == on_page("<line x2='3'/>")
}

test "a shape that an important declaration hides isn't lit" {
  hidden = each("display:none !IMPORTANT", "display:none!important; display:inline")
  expect on_page("<line x2='3' style='{hidden}'/>") == Drawing {}
}

test "CSS that isn't understood is refused" {
  expect on_page(
    each(
      "<circle r='900' style='r:5px'/>",
      "<line x2='3' style='mask-image:url(#m)'/>",
      "<h:style xmlns:h='http://www.w3.org/1999/xhtml'>line \{ display: none }</h:style>",
      "<link xmlns='http://www.w3.org/1999/xhtml' rel='stylesheet' href='a.css'/>",
    )
  ) fails Problem { .. }
}

test "a shape whose visibility is reset isn't lost" {
  expect on_page("<line x2='3' style='visibility:{each("initial", "unset")}'/>").strokes.size == 1
}

test "a circle that the page's edge cuts once is one stroke" {
  expect on_page("<circle cx='-30000' r='9000'/>").strokes.map(arc => arc.name)
    == ["circle on line 1, column 55"]
}

table MarkerProperty | word: Str      | sets: Str {
  start              | "marker-start" | "start"
  mid                | "marker-mid"   | "mid"
  end                | "marker-end"   | "end"
  shorthand          | "marker"       | "start mid end"
}

// `has_marker` is none if the value leaves that to the parent.
table MarkerValue | word: Str   | has_marker: Bool? {
  arrow           | "url(#Tip)" | true
  cleared         | "NONE"      | false
  initial         | "initial"   | false
  inherit         | "inherit"   | none
  unset           | "unset"     | none
  revert          | "revert"    | none
}

data Marking { property: MarkerProperty, value: MarkerValue, spelling: Spelling }
type Markings = List<Marking> where it.size <= 4

fn attributes_of(markings: [Marking]) -> Text {
  spelled(markings.map(given => {
    Styling { property: given.property.word, value: given.value.word, spelling: given.spelling }
  }))
}

// What the markings say of one of the three places. Each outranks those before it here.
fn has_marker_at(place: Str, markings: [Marking]) -> Bool? {
  attributes = markings.filter(given => given.spelling is :attribute)
  by_rank = attributes.filter(given => given.property is :shorthand)
    + attributes.filter(given => given.property is not :shorthand)
    + markings.filter(given => given.spelling is :declaration)
    + markings.filter(given => given.spelling is :important)
  (try by_rank.last_where(given => given.property.sets.contains(place))).value.has_marker
}

test "markers are listed just if a shape has one, however it gets it" (
  page: Markings,
  group: Markings,
  own: Markings,
) {
  found = read(
    "<svg viewBox='0 0 9 9' stroke='red' {attributes_of(page)}><g {attributes_of(group)}>"
      + "<path id='a' d='M1 1h1 M2 2h1' {attributes_of(own)}/></g></svg>"
  )

  has_markers = ["start", "mid", "end"].any(place => {
    has_marker_at(place, own)
      else has_marker_at(place, group)
      else has_marker_at(place, page)
      else false
  })

  expect found.strokes.size == 2
  expect found.omissions.map(left => left.name)
    == List.filled(Int(has_markers), "the markers of path #a on line 1")
}

test "each shape that can have markers lists them unless it's hidden, even if it isn't lit" {
  tag = each("path", "line", "polyline", "polygon", "rect", "circle", "ellipse", "text")
  (look, is_hidden) = each(
    ("", false),
    ("stroke='none'", false),
    ("stroke='black'", false),
    ("stroke-width='0'", false),
    ("transform='translate(99999)'", false),
    ("display='none'", true),
    ("visibility='hidden'", true),
    ("transform='scale(0)'", true),
  )

  shape =
    "<{tag} id='a' d='M0 0h9' x2='9' points='0 0 9 9' width='9' height='9' r='9' rx='9' {look}/>"
  (plain, marked) = (on_page(shape), on_page("<g marker-mid='url(#dot)'>{shape}</g>"))
  is_listed = not is_hidden and tag is "path" | "line" | "polyline" | "polygon"
  expect marked.strokes == plain.strokes
  expect marked.omissions.map(left => left.name)
    == List.filled(Int(is_listed), "the markers of {tag} #a on line 1")
      + plain.omissions.map(left => left.name)
}

// What a file may have before a shape.
table Filler | text: Str {
  space      | " "
  tab        | "\t"
  newline    | "\n"
  windows    | "\r\n"
  letters    | "é😀"
  escape     | "&amp;"
  comment    | "<!-- <line/>\n-->"
  wrapped    | "<g\n/>"
}

table Listed | tag: Str | rest: Str {
  drawn      | "line"   | " x2='3'/>"
  left_out   | "text"   | ">é</text>"
  with_id    | "image"  | " id='a'/>"
}

test "a name leads to its element, however the file is laid out" (
  layout: List<(List<Filler>, Listed)>,
  has_byte_order_mark: Bool,
) {
  var source = "<svg viewBox='0 0 9 9' stroke='red'>", drawn = List<Text>(), left_out = List<Text>()
  for (fillers, listed) in layout {
    for filler in fillers { source.add(filler.text) }

    lines = source.split('\n').list()
    before = lines[lines.size - 1]
    name = if listed is :with_id {
      "{listed.tag} #a on line {lines.size}"
    } else if before.trim().is_empty() {
      "{listed.tag} on line {lines.size}"
    } else {
      "{listed.tag} on line {lines.size}, column {before.char_count() + 1}"
    }

    if listed is :drawn { drawn.push(name) } else { left_out.push(name) }
    source.add("<{listed.tag}{listed.rest}")
  }

  found = read("{if has_byte_order_mark { "\u{feff}" } else { "" }}{source}</svg>")
  expect found.strokes.map(line => line.name) == drawn
  expect found.omissions.map(left => left.name) == left_out
}

table Content | source: Str                                    | is_traced: Bool {
  line        | "<line x2='3' ?/>"                             | true
  dot         | "<line stroke-linecap='round' ?/>"             | true
  linked      | "<a ?><circle r='9'/></a>"                     | true
  unhidden    | "<g visibility='hidden' ?><line x2='3' visibility='visible'/></g>" | true
  hidden      | "<line x2='3' visibility='hidden' ?/>"         | false
  off         | "<g display='none' ?><line x2='3'/></g>"       | false
  off_page    | "<line x1='40000' x2='50000' ?/>"              | false
  unstroked   | "<line x2='3' stroke='none' ?/>"               | false
  defined     | "<defs><line x2='3' ?/></defs>"                | false
  text        | "<text ?>GO</text>"                            | false
  switch      | "<switch ?><g ?><line x2='3' ?/></g></switch>" | false
}

type Contents = List<(Content, Bool)> where it.size <= 3

// Each ? is a place for the condition, and each Bool says whether it's put there.
test "a condition is refused just if something under it would be traced" (contents: Contents) {
  name = each("systemLanguage", "requiredExtensions")
  condition = "{name}='{each("fr", "")}'"
  (on_root, on_group) = each(("", ""), (condition, ""), ("", condition))
  page = "<svg viewBox='-32767 -32767 65534 65534' stroke='red'"
  plain = contents.map(((content, _)) => content.source.replace(" ?", ""))
  marked = contents.map(((content, has_own)) => {
    content.source.replace(" ?", if has_own { " {condition}" } else { "" })
  })

  source = "{page} {on_root}><g {on_group}>\n{marked.join("\n")}</g></svg>"
  is_outside = on_root != "" or on_group != ""
  if contents.any(((content, has_own)) => content.is_traced and (has_own or is_outside)) {
    expect read(source) fails Problem { message, .. } and message.contains(name)
  } else {
    expect read(source) == read("{page}><g>\n{plain.join("\n")}</g></svg>")
  }
}

table Dash | length: Str | is_zero: Bool {
  zero     | "0"         | true
  decimal  | ".00"       | true
  pixels   | "0PX"       | true
  share    | "0%"        | true
  exponent | "+0e3em"    | true
  whole    | "10"        | false
  tiny     | "0.001mm"   | false
}

type Dashes = List<Dash> where 1 <= it.size <= 4

test "dashes are refused just if one of their lengths isn't zero" (dashes: Dashes) {
  lengths = dashes.map(dash => dash.length).join(each(" ", ",", " ,&#10;"))
  attribute = each("stroke-dasharray='{lengths}'", "style='stroke-dasharray: {lengths} !important'")
  tag = each("svg", "g", "line")
  if dashes.all(dash => dash.is_zero) {
    expect with_attributes(attribute, tag) == with_attributes("", tag)
  } else {
    expect with_attributes(attribute, tag) fails Problem { .. }
  }
}

test "whatever could be refused is harmless when it's none, on any element" {
  name = each("transform", "clip-path", "mask", "stroke-dasharray", "rotate", "scale", "translate")
  value = each("none", " None ")
  attribute = each("{name}='{value}'", "style='{name}:{value}'")
  tag = each("svg", "g", "line", "text")
  expect with_attributes(attribute, tag) == with_attributes("", tag)
}

test "turning text is harmless, since it isn't traced, but turning anything else isn't" {
  attribute = each("rotate='5'", "rotate='5 -10,15'", "style='rotate:5deg'")
  expect with_attributes(attribute, "text") == with_attributes("", "text")
  expect with_attributes(attribute, each("svg", "g", "line")) fails Problem { .. }
}

fn hall() -> List<Zone> {
  [box((-10, 0), (10, 32767), "pole"), box((90, -99), (200, 99), "desk")]
}

test "each piece that's left is a part of its shape, with its color and importance" {
  found = on_page("<path id='a' data-importance='2' d='M100 0h9 M150 -5H-50'/>", hall())
  expect found == Drawing {
    strokes: [
      stroke([(87, 5), (13, 5)], "part 1 of path #a on line 1", 2),
      stroke([(-13, 5), (-50, 5)], "part 2 of path #a on line 1", 2),
    ],
    cuts: [Cut { name: "path #a on line 1", zones: ["pole", "desk"], is_removed: false }],
  }
}

test "a circle that loses one stretch is one stroke, however its ends are rounded" {
  (radius, y) = (each("50", "50.5"), each("0", "0.5", "-0.5"))
  found =
    on_page("<circle id='a' r='{radius}' cy='{y}' transform='rotate({each(0..360)})'/>", hall())
  expect found.strokes.map(drawn => drawn.name) == ["circle #a on line 1"]
}

test "a closed shape has a piece for each stretch that the page or a zone takes" {
  found = on_page("<rect x='-50' y='-50' width='100' height='40000'/>", hall())
  expect found.strokes.map(drawn => drawn.line) == [
    positions([(-50, -32767), (-50, 50), (-13, 50)]),
    positions([(13, 50), (50, 50), (50, -32767)]),
  ]
}

test "a zone takes a dot, but nothing that's unlit, hidden or off the page" {
  expect on_page("<path id='a' d='M0 -5z' stroke-linecap='round'/>", hall())
    == Drawing { cuts: [Cut { name: "path #a on line 1", zones: ["pole"], is_removed: true }] }

  body = each("<path d='M0 -5z'/>", "<line x2='3' stroke='#000'/>", "<line x2='3' display='none'/>")
  expect on_page(body, hall()) == on_page(body)

  short_page = "<svg viewBox='-32767 -50 65534 100'><path stroke='red' d='M-50 0V-90H50V0'/></svg>"
  expect read(short_page, [box((-10, 60), (10, 999))]) == read(short_page)
}

test "a condition is refused even if a zone removes the stroke" {
  expect on_page("<g systemLanguage='fr'><line x2='3'/></g>", hall()) fails Problem { .. }
  expect read(
    "<svg viewBox='-9 -9 18 18' systemLanguage='fr'><path stroke='red' d='M0 0v-1'/></svg>",
    hall(),
  ) fails Problem { .. }
}

table Property | css: Str       | on: Str   | off: Str {
  display      | "display"      | "inline"  | "none"
  visibility   | "visibility"   | "visible" | "hidden"
  width        | "stroke-width" | "2px"     | "0"
}

type Value = on | off | inherit | function
data Rule { property: Property, value: Value, spelling: Spelling }
type Rules = List<Rule> where it.size <= 3

// `function` gives what to write in a function's place.
fn written(rules: [Rule], function: fn(Property) -> Text) -> Text {
  spelled(rules.map(rule => {
    value: Text = match rule.value {
      :on => rule.property.on
      :off => rule.property.off
      :inherit => "inherit"
      :function => function(rule.property)
    }

    Styling { property: rule.property.css, value, spelling: rule.spelling }
  }))
}

// The rules are the page's, a group's, and those of what's in the group.
fn styled(content: Content, rules: [Rules; 3], function: fn(Property) -> Text) -> Drawing {
  (page, group) = (written(rules[0], function), written(rules[1], function))
  own = written(rules[2], function)
  inside = content.source.replace("?", "{own}\n")  // A name mustn't depend on their length.
  read("<svg viewBox='0 0 99 99' stroke='red' {page}><g {group}>\n{inside}</g></svg>")
}

test "a function is refused just if its value could change what's traced" (rules: [Rules; 3]) {
  content = each(Content.line, :dot, :linked, :off_page, :unstroked, :defined, :text)
  function = each("var(--a)", "CALC(2px - 2px)", "env(a, none)")
  shown = styled(content, rules, property => property.on)
  if shown.strokes == styled(content, rules, property => property.off).strokes {
    expect styled(content, rules, _ => function) == shown
  } else {
    expect styled(content, rules, _ => function) fails Problem { message, .. }
      and message.contains(function.lower_ascii())
  }
}

test "a function isn't overridden by a value that CSS passes over" {
  (name, junk) = (each(Property.all).css, each("null", "", "-1", "revert-layer"))
  attributes = each(
    "{name}='var(--a)' style='{name}:{junk}'",
    "style='{name}:var(--a);{name}:{junk}'",
    "style='{name}:{junk}!important;{name}:var(--a)'",
  )
  expect with_attributes(attributes, each("svg", "g", "line")) fails Problem { .. }
}

test "a function is refused on its own line, even if a zone removes the stroke" {
  source = "\n<g {each(Property.all).css}='var(--a)'>\n<line x2='3'/></g>"
  expect on_page(source, [box((-9, -9), (9, 9))]) fails Problem { line: 2, .. }
}

// An ellipse that goes through the middle of the page, at `degrees` from the end of its x axis.
data Rim { digits: Digits, tall_tenths: Tenths, degrees: Heading, tilt: Heading }
type Digits = Int where 0 <= it <= 14
type Tenths = Int where 3 <= it <= 10

fn Rim.radii(self, least: F64) -> Vector {
  vec2(1.0, F64(@tall_tenths) / 10.0) * least * 3.0.powi(@digits)
}

// The place that's this much farther round. It's precise even if the center isn't.
fn Rim.place(self, radii: Vector, radians: F64) -> Vector {
  middle = F64(@degrees).to_radians() + radians / 2.0
  from_middle = vec2(-middle.sin(), middle.cos()).times(radii) * (2.0 * (radians / 2.0).sin())
  transforms.rotation(F64(@tilt)).apply(from_middle)
}

fn Rim.spoke(self) -> Vector { transforms.rotation(F64(@degrees)).x_axis }

// This is by the ellipse's equation, which the reader doesn't use.
fn Rim.distance(self, radii: Vector, place: Vector) -> F64 {
  offset = transforms.rotation(-F64(@tilt)).apply(place).over(radii)
  slope = (@spoke() + offset).over(radii)
  (offset.dot(@spoke()) + offset.length_squared() / 2.0).abs() / slope.x.hypot(slope.y)
}

// The arc from one place round to another. One unit of its numbers is `zoom` of the field's.
fn Rim.arc(self, radii: Vector, from: F64, to: F64, zoom: F64) -> Text {
  (start, end, size) = (@place(radii, from) / zoom, @place(radii, to) / zoom, radii / zoom)
  flags = "{Int((to - from).abs() > pi)} {Int(to > from)}"
  "<path d='M{start.x} {start.y} A{size.x} {size.y} {@tilt} {flags} {end.x} {end.y}'/>"
}

// Each edge has to be within rounding of the rim, and the line has to reach the page's middle.
fn expect_on_rim(shape: Str, rim: Rim, radii: Vector, zoom: F64) {
  var nearest = F64.infinity()
  for drawn in on_page("<g transform='scale({zoom})'>{shape}</g>").strokes {
    for i in 1..drawn.line.size {
      (from, to) = (drawn.line[i - 1], drawn.line[i])
      nearest = min(nearest, geometry.home.distance_squared_to_line(from, to).sqrt())
      for share in [0.0, 0.5, 1.0] {
        place = vec2(F64(from.x), F64(-from.y)).mix(vec2(F64(to.x), F64(-to.y)), share)
        expect rim.distance(radii, place) < 2.0
      }
    }
  }

  expect nearest < 2.0
}

test "an ellipse is traced on its rim, however it's drawn and however large it is" (rim: Rim) {
  (radii, zoom) = (rim.radii(each(3000.0, 900_000.0)), each(1.0, 1e-6, 1e9))
  (size, center) = (radii / zoom, rim.spoke().times(radii) / -zoom)
  corner = center - size
  common = "rx='{size.x}' ry='{size.y}' transform='rotate({rim.tilt})'"
  for shape in [
    "<ellipse cx='{center.x}' cy='{center.y}' {common}/>",
    "<rect x='{corner.x}' y='{corner.y}' width='{2.0 * size.x}' height='{2.0 * size.y}' {common}/>",
    rim.arc(radii, -0.3, 1.0, zoom),
    rim.arc(radii, 1.0, 1.0 - pi, zoom),
    rim.arc(radii, -2.0, 3.0, zoom),
  ] {
    expect_on_rim(shape, rim, radii, zoom)
  }
}

test "a short arc is traced on its rim, whatever its radius" (rim: Rim) {
  (radii, zoom) = (rim.radii(each(1e5, 1e12, 1e18, 1e290)), each(1.0, 1e-6, 1e9))
  radians = min(each(2e4, 1e9) / radii.x, 1.0) * each(1.0, -1.0)
  expect_on_rim(rim.arc(radii, -radians, radians / 2.0, zoom), rim, radii, zoom)
}

test "a curve whose numbers are too large to place it is refused" {
  expect on_page(
    each(
      "<circle cx='-1e13' r='1e13'/>",
      "<ellipse rx='1e300' ry='5'/>",
      "<path d='M0 0 A3e17 3e17 0 1 1 900 900'/>",
      "<path d='M0 0 A1e308 1e308 0 1 1 900 900'/>",
      "<circle cx='1e20' r='900' transform='translate(-1e20)'/>",
      "<path d='M1e20 0 a900 900 0 0 1 0 900' transform='translate(-1e20)'/>",
      "<circle r='900' transform='translate(1e20) translate(500) translate(-1e20)'/>",
      "<path d='M-1e12 -1e12 A1.00000000000001e12 1.00000000000001e12 0 0 0 1e12 -1e12'/>",
      "<path d='M0 0 A900 1e-14 90 0 1 0 1800'/>",
    )
  ) fails Problem { .. }
}

test "an arc that's seen edge on is a line" {
  for (arc, end) in [
    ("900 6e-14 0 0 1 1900 100", (1900, -100)),
    ("6e-14 900 0 0 1 100 1900", (100, -1900)),
  ] {
    line = on_page("<path d='M100 100 A{arc}'/>").strokes[0].line
    [from, to] = positions([(100, -100), end]) else panic("there are two")
    expect line.last() == to and line.all(at => at.distance_squared_to_line(from, to) == 0.0)
  }
}
