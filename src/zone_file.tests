import ./samples { positions }
import ./venues { outline }

test "a file gives its zones in order, without its comments and blank lines" {
  lines = ["# Town hall", "crowd -32768,-32768 32767,-12000", "", " \t", " Cam_2-b\t0,0  9,0 0,9 "]
  found = parse(each("", "\u{feff}") + lines.join(each("\n", "\r\n")))
  expect found.map(zone => zone.name) == ["crowd", "Cam_2-b"]
  expect outline(found[0])
    == positions([(-32768, -32768), (32767, -32768), (32767, -12000), (-32768, -12000)])
  expect outline(found[1]) == positions([(0, 0), (9, 0), (0, 9)])
}

test "a mistake is refused with its line" {
  for (line, complaint) in [
    ("crowd 0,0 5,5", "crowd is already a zone"),
    ("café 0,0 5,5", "starts with a name"),
    ("0,0 5,5 0,5", "starts with a name"),
    (" # indented", "starts with a name"),
    ("desk", "desk needs two corners or more"),
    ("desk 0,0", "desk needs two corners or more"),
    ("desk 0,0 0,5", "desk has no area"),
    ("desk 0,0 5,5 5,5", "desk has no area"),
    ("desk 0,0 9,9 9,0 0,9", "desk isn't convex"),
    ("desk 0,0 5,5 # front", "not #"),
  ] {
    expect parse("# Hall\n\ncrowd 0,0 9,9\n{line}\nstage 0,0 9,9") fails Mistake {
      line: 4,
      message,
    } and message.contains(complaint)
  }
}

test "a corner is two whole numbers in the field" {
  word =
    each("5", "5,", ",5", "5,5,5", "5.0,5", "1e3,5", "32768,5", "5,-32769", "9".repeat(30) + ",5")
  expect parse("desk 0,0 {word}") fails Mistake {
    line: 1,
    message: "a corner is X,Y in whole numbers from -32768 to 32767, not {word}",
  }
}

table Ending          | text: Str {
  line_feed           | "\n"
  carriage_return     | "\r"
  both                | "\r\n"
  vertical_tab        | "\u{b}"
  form_feed           | "\u{c}"
  next_line           | "\u{85}"
  line_separator      | "\u{2028}"
  paragraph_separator | "\u{2029}"
}

type Entry = zone | comment | blank

test "each zone is read and each line is counted, however the lines end" (
  lines: List<(Entry, Ending)>,
) {
  var text = each("", "\u{feff}"), names = List<Text>()
  for index, (entry, ending) in lines {
    match entry {
      :zone => {
        names.push("z{index}")
        text.add("z{index} 0,0 9,9")
      }
      :comment => text.add("# Å… old 0,0 9,9")  // These share bytes with U+0085 and U+2028.
      :blank => if text.ends_with("\r") and ending is :line_feed { text.add(" ") }
    }

    text.add(ending.text)
  }

  expect parse(text).map(zone => zone.name) == names
  expect parse(text + "desk 0,0") fails Mistake { line, .. } and line == lines.size + 1
}
