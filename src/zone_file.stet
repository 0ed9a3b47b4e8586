// Reads a venue's zones, from a line such as `crowd -32768,-32768 32767,-12000` for each.
import ./geometry { Coordinate, Position }
import ./zones { Zone }

// Why a line can't be used. Lines count from 1.
pub data Mistake { line: Int, message: Text }

type BadZone { message: Text }

// An editor may show any of these as a new line, so a comment mustn't run on past one. The pair
// comes first, so that it counts once.
const line_endings: List<Text> = ["\r\n", "\r", "\u{b}", "\u{c}", "\u{85}", "\u{2028}", "\u{2029}"]

// Returns the zones in the file's order.
pub fn parse(text: Str) -> List<Zone> {
  var found = List<Zone>(), names = Set<Text>()
  for index, line in lines_of(text) {
    if line.starts_with("#") { continue }
    words = line.words().list()
    name = words.first() else continue
    zone = parse_zone(name, words[1..]) catch bad {
      fail Mistake { line: index + 1, message: bad.message }
    }

    if names.has(name) {
      fail Mistake { line: index + 1, message: "{name} is already a zone" }
    }

    names.add(name)
    found.push(zone)
  }

  found
}

fn lines_of(take text: Text) -> List<Text> {
  for ending in line_endings { text = text.replace(ending, "\n") }
  text.lines().map(line => copy line)
}

fn parse_zone(name: Str, words: [Str]) -> Zone {
  if not name.bytes.all(byte => byte.is_letter() or byte.is_digit() or byte is '-' | '_') {
    fail BadZone { message: "a zone starts with a name of ASCII letters, digits, - and _" }
  }

  var corners = List<Position>()
  for word in words {
    corners.push(parse_corner(word) else fail BadZone {
      message: "a corner is X,Y in whole numbers from -32768 to 32767, not {word}",
    })
  }

  if corners.size < 2 { fail BadZone { message: "{name} needs two corners or more" } }
  (if corners.size == 2 {
    Zone.rectangle(name, corners[0], corners[1])
  } else {
    Zone.polygon(name, corners)
  }) catch flaw {
    fail BadZone { message: "{name} {flaw.words}" }
  }
}

fn parse_corner(word: Str) -> Position? {
  (x, some(y)) = word.cut(',') else return none
  Position { x: try Coordinate.of(try x.to_int()), y: try Coordinate.of(try y.to_int()) }
}
