// Decides which of a frame's strokes are minor.
import ./drawing { Stroke }
import ./joining { Gap }

// Orders strokes of equal importance. Those that touch share a size and go one after the other,
// since a gap in the middle of a figure costs more points than it saves.
data TieBreak { size_class: Int = 0, figure: Int = 0, place_in_figure: Int = 0 }

TieBreak is Ordered

// Returns the strokes in the order in which they'd be dropped.
pub fn minor_first(strokes: [Stroke], gap: Gap) -> List<Stroke> {
  claim is_permutation(result, strokes)
  claim every later in 0..result.size {
    every earlier in 0..later { result[earlier].importance <= result[later].importance }
  }

  ties = tie_breaks(strokes, gap)
  pairs = List.filled_by(strokes.size, index => (strokes[index], ties[index]))
  pairs.sorted_by(((stroke, tie)) => (stroke.importance, tie)).map(((stroke, _)) => stroke)
}

fn tie_breaks(strokes: [Stroke], gap: Gap) -> List<TieBreak> {
  var ties = List.filled(strokes.size, TieBreak {})
  indexes = List.filled_by(strokes.size, index => index)
  for _, members in indexes.group_by(index => strokes[index].importance) {
    equals = members.map(index => strokes[index])
    for figure, chain in joining.chains(equals, gap) {
      size_class = size_class_of(chain.sum(link => equals[link.stroke].length()))
      for place_in_figure, link in chain {
        ties[members[link.stroke]] = TieBreak { size_class, figure, place_in_figure }
      }
    }
  }

  ties
}

// Lengths are only compared by powers of two. Otherwise rounding would pick a different one of
// several like figures in each frame, and they'd flicker.
fn size_class_of(length: F64) -> Int {
  (length + 1.0).log2().to_int() else panic("a length is finite")
}
