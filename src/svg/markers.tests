// Markers, such as arrowheads, which are listed and not traced.
import ./document { read }
import ./sources { Spelling, Styling, on_page, spelled }

table MarkerProperty | word: Str      | sets: Str {
  start              | "marker-start" | "start"
  mid                | "marker-mid"   | "mid"
  end                | "marker-end"   | "end"
  shorthand          | "marker"       | "start mid end"
}

// `has_marker` is none if the value leaves that to the parent.
table MarkerValue | word: Str   | has_marker: Bool? {
  arrow           | "url(#Tip)" | true
  cleared         | "NONE"      | false
  initial         | "initial"   | false
  inherit         | "inherit"   | none
  unset           | "unset"     | none
  revert          | "revert"    | none
}

data Marking { property: MarkerProperty, value: MarkerValue, spelling: Spelling }
type Markings = List<Marking> where it.size <= 4

fn attributes_of(markings: [Marking]) -> Text {
  spelled(markings.map(given => {
    Styling { property: given.property.word, value: given.value.word, spelling: given.spelling }
  }))
}

// What the markings say of one of the three places. Each outranks those before it here.
fn has_marker_at(place: Str, markings: [Marking]) -> Bool? {
  attributes = markings.filter(given => given.spelling is :attribute)
  by_rank = attributes.filter(given => given.property is :shorthand)
    + attributes.filter(given => given.property is not :shorthand)
    + markings.filter(given => given.spelling is :declaration)
    + markings.filter(given => given.spelling is :important)
  (try by_rank.last_where(given => given.property.sets.contains(place))).value.has_marker
}

test "markers are listed just if a shape has one, however it gets it" (
  page: Markings,
  group: Markings,
  own: Markings,
) {
  found = read(
    "<svg viewBox='0 0 9 9' stroke='red' {attributes_of(page)}><g {attributes_of(group)}>"
      + "<path id='a' d='M1 1h1 M2 2h1' {attributes_of(own)}/></g></svg>"
  )

  has_markers = ["start", "mid", "end"].any(place => {
    has_marker_at(place, own)
      else has_marker_at(place, group)
      else has_marker_at(place, page)
      else false
  })

  expect found.strokes.size == 2
  expect found.omissions.map(left => left.name)
    == List.filled(Int(has_markers), "the markers of path #a on line 1")
}

test "each shape that can have markers lists them unless it's hidden, even if it isn't lit" {
  tag = each("path", "line", "polyline", "polygon", "rect", "circle", "ellipse", "text")
  (look, is_hidden) = each(
    ("", false),
    ("stroke='none'", false),
    ("stroke='black'", false),
    ("stroke-width='0'", false),
    ("transform='translate(99999)'", false),
    ("display='none'", true),
    ("visibility='hidden'", true),
    ("transform='scale(0)'", true),
  )

  shape =
    "<{tag} id='a' d='M0 0h9' x2='9' points='0 0 9 9' width='9' height='9' r='9' rx='9' {look}/>"
  (plain, marked) = (on_page(shape), on_page("<g marker-mid='url(#dot)'>{shape}</g>"))
  is_listed = not is_hidden and tag is "path" | "line" | "polyline" | "polygon"
  expect marked.strokes == plain.strokes
  expect marked.omissions.map(left => left.name)
    == List.filled(Int(is_listed), "the markers of {tag} #a on line 1")
      + plain.omissions.map(left => left.name)
}
