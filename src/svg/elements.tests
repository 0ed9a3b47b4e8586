test "elements are read with their attributes and lines, and the rest is passed over" {
  root = parse("""
    \u{feff}<?xml version="1.0"?>
    <!DOCTYPE svg [ <!ENTITY ns "x"> ]>
    <svg a="1 > 0" b = 'say "é"'><!-- <g> -->
      <g><line/></g >
      <style><![CDATA[ <g> ]]></style>
    </svg>
    """)

  expect root.attributes == Map<Text, Text>.of_pairs([("a", "1 > 0"), ("b", `say "é"`)])
  expect root.children.map(
    child => "{child.name} {child.start.line} {child.children.size} {child.has_text}"
  ) == ["g 4 1 false", "style 5 0 true"]
}

expect parse("<svg><svg:g></svg:g></svg>").children[0].name == "g"

expect parse("<?xml-stylesheet href='a.css'?><svg/>") fails Problem {
  line: 1,
  message: "style sheets aren't supported",
}

expect parse("") fails Problem { line: 1, message: "expected an element" }
expect parse("GIF89a") fails Problem { line: 1, message: "this isn't an SVG file" }
expect parse("<svg>\n<g></svg>") fails Problem { line: 2, message: "expected </g>" }
expect parse("<svg><g/>") fails Problem { line: 1, message: "expected </svg>" }
expect parse("<svg/><svg/>") fails Problem { line: 1, message: "expected the end of the file" }
expect parse("<svg a=1/>") fails Problem { line: 1, message: "expected a value in quotes" }
expect parse("<svg a='1\n/>") fails Problem { line: 1, message: "the closing ' is missing" }
expect parse("<svg a='1' a='2'/>") fails Problem { line: 1, message: "a is given twice" }
expect parse("<g>".repeat(2000)) fails Problem { message: "the elements are nested too deeply", .. }

type Escape = unescaped | decimal | hex | named
type Prefix = unprefixed | svg | ns0

fn escaped(letter: Char, escape: Escape) -> Text {
  match (escape, letter) {
    (:decimal, _) => "&#{Int(letter)};"
    (:hex, _) => "&#x{Int(letter).hex(1)};"
    (_, '&') => "&amp;"
    (_, '<') => "&lt;"
    (_, '"') => "&quot;"
    (:named, '>') => "&gt;"
    (:named, '\'') => "&apos;"
    else => "{letter}"
  }
}

test "an element reads the same however XML spells it" (
  picks: List<(u8, Escape)>,
  prefix: Prefix,
  is_declared_outside: Bool,
) {
  alphabet = "&#;x1amp<>\"' \né😀".char_list()
  letters = picks.map(((pick, escape)) => (alphabet[Int(pick) % alphabet.size], escape))
  spelled = letters.map(((letter, escape)) => escaped(letter, escape)).join("")
  tag = if prefix is :unprefixed { "g" } else { "{prefix.name}:g" }
  binding = "xmlns:{prefix.name}='http://www.w3.org/2000/svg'"
  (outside, inside) = if is_declared_outside { (binding, "") } else { ("", binding) }
  root = parse("<svg {outside}><a><{tag} {inside} id=\"{spelled}\">{spelled}</{tag}></a></svg>")

  element = root.children[0].children[0]
  expect element.name == "g"
  expect element.attributes["id"] == letters.map(((letter, _)) => "{letter}").join("")
}

test "an entity of the file's own is refused wherever it could change the drawing" (at: u8) {
  entity = each("&st0;", "&Shape-1.b;", "&copy;")
  var content = "a&amp;b c"
  content.insert([0, 1, 6, 9][at % 4], entity)
  source = each("<g style='{content}'/>", "<g d='{content}'/>", "<g>{content}</g>")
  expect parse("<svg>{source}</svg>") fails Problem { .. }
}

test "Illustrator's namespaces, a stray ampersand and an editor's prefix are let be" {
  root = parse("<svg xmlns:i='&ns_ai;'><i:path requiredExtensions='&ns_ai;' id='R&D'/></svg>")
  expect root.children[0].name == "i:path" and root.children[0].attributes["id"] == "R&D"
}

expect parse("<svg>\n<g id='&#xD800;'/></svg>") fails Problem {
  line: 2,
  message: "the entity &#xD800; isn't supported",
}
