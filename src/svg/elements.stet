// Reads as much of XML as a drawing needs: elements, their attributes and where they start.
import scan { Scanner }

pub data Element {
  name: Text,
  start: Location,  // of its <
  attributes: Map<Text, Text> = Map(),
  children: List<Element> = [],
  has_text: Bool = false,
}

// Lines and columns count from 1, and a column is a character.
pub data Location { line: Int = 1, column: Int = 1, is_first_on_line: Bool = true }

// Carries on from the last location that it found, since one line may hold a whole drawing.
type Locator { offset: Size, location: Location = Location {} }

// Why a file can't be used.
pub data Problem { line: Int, message: Text }

const svg_namespace = "http://www.w3.org/2000/svg"

const blanks = ascii_set(" \t\r\n")
const name_enders = ascii_set(" \t\r\n<>/=\"'")
const declaration_marks = ascii_set("[>")

// Returns the root element.
pub fn parse(text: Str) -> Element {
  parse_document(text) catch failure {
    match failure {
      scan.ParseError(error) => fail Problem { line: error.line, message: error.message }
      TooDeep(_) => fail Problem { line: 1, message: "the elements are nested too deeply" }
    }
  }
}

pub fn Element.attribute(self, name: Str) -> Str? { @attributes.get(name)?.trim() }

pub fn Element.problem(self, message: Str) -> Problem {
  Problem { line: @start.line, message: "<{@name}>: {message}" }
}

fn parse_document(text: Str) -> Element {
  var input = scan.new(text)
  _ = input.eat("\u{feff}")
  var locator = Locator { offset: input.offset() }
  if skip_to_tag(edit input) { fail input.error_at(0, "this isn't an SVG file") }
  var svg_prefixes = Set<Text>.of(["svg"])
  root = parse_element(edit input, edit locator, edit svg_prefixes)
  if skip_to_tag(edit input) or not input.is_at_end() {
    fail input.error("expected the end of the file")
  }

  root
}

fn parse_element(
  edit input: Scanner,
  edit locator: Locator,
  edit svg_prefixes: Set<Text>,
) -> Element {
  max_depth 1000  // This only keeps the stack from overflowing.

  start = locator.catch_up(input)
  if not input.eat("<") { fail input.error("expected an element") }
  tag = parse_name(edit input)
  attributes = parse_attributes(edit input)
  for name, value in attributes {
    if value == svg_namespace and name.strip_prefix("xmlns:") is some(prefix) {
      svg_prefixes.add(prefix)
    }
  }

  var element = Element { name: without_prefix(tag, svg_prefixes), start, attributes }
  if input.eat("/>") { return element }
  input.expect_token(">")

  loop {
    if skip_to_tag(edit input) { element.has_text = true }
    if input.is_at_end() or input.rest.starts_with("</") { break }
    element.children.push(parse_element(edit input, edit locator, edit svg_prefixes))
  }

  if not (input.eat("</{tag}") and input.eat_token(">")) { fail input.error("expected </{tag}>") }

  element
}

fn Locator.catch_up(edit self, input: Scanner) -> Location {
  for letter in input.text_since(@offset).chars {
    if letter == '\n' {
      @location = Location { line: @location.line + 1 }
    } else {
      @location.column += 1
      if letter is not ' ' | '\t' | '\r' { @location.is_first_on_line = false }
    }
  }

  @offset = input.offset()
  @location
}

// Other prefixes stay, so that an editor's own elements aren't taken for shapes.
fn without_prefix(tag: Str, svg_prefixes: Set<Text>) -> Str {
  if tag.cut(':') is (prefix, some(name)) and svg_prefixes.has(prefix) { name } else { tag }
}

fn parse_attributes(edit input: Scanner) -> Map<Text, Text> {
  var attributes = Map<Text, Text>()
  while input.skip_to_token() is some(next) and next is not '/' | '>' {
    name = parse_name(edit input)
    if attributes.has(name) { fail input.error("{name} is given twice") }
    input.expect_token("=")
    input.skip_while(blanks)
    quote = if input.rest.starts_with("'") { "'" } else { "\"" }
    if not input.eat(quote) { fail input.error("expected a value in quotes") }
    value = read_through(edit input, quote)

    // Illustrator names its namespaces by entities, which can't change the drawing.
    is_namespace = name.starts_with("xmlns") or name == "requiredExtensions"
    attributes[name] = if is_namespace { value } else { unescaped(value, input) }
  }

  attributes
}

fn parse_name(edit input: Scanner) -> Text {
  name = input.eat_until_one_of(name_enders)
  if name.is_empty() { fail input.error("expected a name") }
  name
}

// Passes over text, comments and declarations. Returns whether there was any text.
fn skip_to_tag(edit input: Scanner) -> Bool {
  var has_text = false
  loop {
    text = input.eat_until('<')
    if not unescaped(text, input).is_blank() { has_text = true }
    if input.eat("<![CDATA[") {
      if not read_through(edit input, "]]>").is_blank() { has_text = true }
    } else if input.eat("<!--") {
      _ = read_through(edit input, "-->")
    } else if input.eat("<?xml-stylesheet") {
      fail input.error("style sheets aren't supported")
    } else if input.eat("<?") {
      _ = read_through(edit input, "?>")
    } else if input.eat("<!") {
      _ = input.eat_until_one_of(declaration_marks)
      if input.eat("[") { _ = read_through(edit input, "]") }
      _ = read_through(edit input, ">")
    } else {
      return has_text
    }
  }
}

// Refuses an entity that the file declares itself, since it could stand for any style or shape.
fn unescaped(take text: Text, input: Scanner) -> Text {
  if not text.has('&') { return text }
  pieces = text.split('&').list()
  var plain: Text = pieces[0]
  for piece in pieces[1..] {
    if piece.cut(';') is (name, some(rest)) {
      plain.push_char(
        letter_named(name) else fail input.error("the entity &{name}; isn't supported")
      )
      plain.add(rest)
    } else {
      plain.add("&{piece}")
    }
  }

  plain
}

table letter_named(name: Str) -> Char? {
  "amp"  => '&'
  "lt"   => '<'
  "gt"   => '>'
  "quot" => '"'
  "apos" => '\''
  else   => letter_numbered(name)
}

// Reads "#38" or "#x26".
fn letter_numbered(name: Str) -> Char? {
  number = try name.strip_prefix("#")
  code = try number.trim_prefix("x").parse_digits(if number.starts_with("x") { 16 } else { 10 })
  Char.of(try u32.of(code))
}

// Returns what comes before `end`, and consumes both.
fn read_through(edit input: Scanner, end: Str) -> Text {
  start = input.offset()
  passed: Text = input.eat_until_text(end)
  if not input.eat(end) { fail input.error_at(start, "the closing {end} is missing") }
  passed
}
