// How the list and the refusals lead to an element.
import ./document { read }
import ./elements { Problem }
import ./sources { on_page }

test "a problem names its element and line" {
  expect on_page("<g>\n<circle r='-1'/></g>") fails Problem {
    line: 2,
    message: "<circle>: r is negative",
  }
}

// What a file may have before a shape.
table Filler | text: Str {
  space      | " "
  tab        | "\t"
  newline    | "\n"
  windows    | "\r\n"
  letters    | "é😀"
  escape     | "&amp;"
  comment    | "<!-- <line/>\n-->"
  wrapped    | "<g\n/>"
}

table Listed | tag: Str | rest: Str {
  drawn      | "line"   | " x2='3'/>"
  left_out   | "text"   | ">é</text>"
  with_id    | "image"  | " id='a'/>"
}

test "a name leads to its element, however the file is laid out" (
  layout: List<(List<Filler>, Listed)>,
  has_byte_order_mark: Bool,
) {
  var source = "<svg viewBox='0 0 9 9' stroke='red'>", drawn = List<Text>(), left_out = List<Text>()
  for (fillers, listed) in layout {
    for filler in fillers { source.add(filler.text) }

    lines = source.split('\n').list()
    before = lines[lines.size - 1]
    name = if listed is :with_id {
      "{listed.tag} #a on line {lines.size}"
    } else if before.trim().is_empty() {
      "{listed.tag} on line {lines.size}"
    } else {
      "{listed.tag} on line {lines.size}, column {before.char_count() + 1}"
    }

    if listed is :drawn { drawn.push(name) } else { left_out.push(name) }
    source.add("<{listed.tag}{listed.rest}")
  }

  found = read("{if has_byte_order_mark { "\u{feff}" } else { "" }}{source}</svg>")
  expect found.strokes.map(line => line.name) == drawn
  expect found.omissions.map(left => left.name) == left_out
}
