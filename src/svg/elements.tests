test "elements are read with their attributes and lines, and the rest is passed over" {
  root = parse("""
    \u{feff}<?xml version="1.0"?>
    <!DOCTYPE svg [ <!ENTITY ns "x"> ]>
    <svg a="1 > 0" b = 'say "é"'><!-- <g> -->
      <g><line/></g >
      <style><![CDATA[ <g> ]]></style>
    </svg>
    """)

  expect root.attributes == Map<Text, Text>.of_pairs([("a", "1 > 0"), ("b", `say "é"`)])
  expect root.children.map(
    child => "{child.name} {child.line} {child.children.size} {child.has_text}"
  ) == ["g 4 1 false", "style 5 0 true"]
}

expect parse("<svg><svg:g></svg:g></svg>").children[0].name == "g"

expect parse("<?xml-stylesheet href='a.css'?><svg/>") fails Problem {
  line: 1,
  message: "style sheets aren't supported",
}

expect parse("") fails Problem { line: 1, message: "expected an element" }
expect parse("GIF89a") fails Problem { line: 1, message: "this isn't an SVG file" }
expect parse("<svg>\n<g></svg>") fails Problem { line: 2, message: "expected </g>" }
expect parse("<svg><g/>") fails Problem { line: 1, message: "expected </svg>" }
expect parse("<svg/><svg/>") fails Problem { line: 1, message: "expected the end of the file" }
expect parse("<svg a=1/>") fails Problem { line: 1, message: "expected a value in quotes" }
expect parse("<svg a='1\n/>") fails Problem { line: 1, message: "the closing ' is missing" }
expect parse("<svg a='1' a='2'/>") fails Problem { line: 1, message: "a is given twice" }
expect parse("<g>".repeat(2000)) fails Problem { message: "the elements are nested too deeply", .. }
