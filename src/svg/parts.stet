// The parts of one shape that the page's edge and the zones leave.
import ../cutting
import ../drawing { is_clear_line }
import ../zones { Zone }
import ./flattening { Piece }

// A speck has no length and no cap. It's never lit, so zones let it be, but it's listed in its
// turn.
pub type Part = lit(Piece) | speck

pub fn Part.of(take piece: Piece, shows_dots: Bool) -> Part {
  if piece.line.size > 1 or shows_dots { :lit(piece) } else { :speck }
}

pub fn have_light(parts: [Part]) -> Bool { parts.any(part => part is :lit(_)) }

// Returns the name of each zone that takes something from the parts.
pub fn zones_touching(parts: [Part], venue: [Zone]) -> List<Text> {
  venue.filter_map(zone => {
    is_touched = parts.any(part => part is :lit(piece) and cutting.touches(piece.line, zone))
    if is_touched { copy zone.name } else { none }
  })
}

pub fn outside(parts: [Part], venue: [Zone]) -> List<Part> {
  claim keep_out(result, venue)

  parts.flat_map(part => if part is :lit(piece) { cut(piece, venue) } else { [Part.speck] })
}

pub spec fn keep_out(parts: [Part], venue: [Zone]) -> Bool {
  every part in parts {
    if part is :lit(piece) { is_clear_line(piece.line, venue) }
  }
}

fn cut(piece: Piece, venue: [Zone]) -> List<Part> {
  claim keep_out(result, venue)

  cutting.cut(piece.line, venue).map(line => {
    length = if line == piece.line { piece.length } else { drawing.length_as_rounded(line) }
    Part.lit(Piece { line, length })
  })
}
