// Decides which of a frame's strokes are minor.
import ./drawing { Stroke }
import ./joining { Gap }

// Orders strokes of equal importance. Those that touch share a size and go one after the other,
// since a gap in the middle of a figure costs more points than it saves.
data TieBreak { size_class: Int = 0, figure: Int = 0, place_in_figure: Int = 0 }

TieBreak is Ordered

// Whether `ranked` has each stroke's index once, with the less important first.
pub spec fn is_ranking(ranked: [Int], strokes: [Stroke]) -> Bool {
  is_permutation(ranked, range_list(0, strokes.size))
    and (every index in ranked { 0 <= index < strokes.size })
    and every later in 0..ranked.size {
      every earlier in 0..later {
        strokes[ranked[earlier]].importance <= strokes[ranked[later]].importance
      }
    }
}

// Returns the strokes' indexes, in the order in which they'd be dropped.
pub fn minor_first(strokes: [Stroke], gap: Gap) -> List<Int> {
  claim is_ranking(result, strokes)

  ties = tie_breaks(strokes, gap)
  indexes = List.filled_by(strokes.size, index => index)
  indexes.sorted_by(index => (strokes[index].importance, ties[index]))
}

fn tie_breaks(strokes: [Stroke], gap: Gap) -> List<TieBreak> {
  var ties = List.filled(strokes.size, TieBreak {})
  indexes = List.filled_by(strokes.size, index => index)
  for _, members in indexes.group_by(index => strokes[index].importance) {
    equals = members.map(index => strokes[index])
    for figure, chain in joining.chains(equals, gap) {
      size_class = size_class_of(chain.sum(link => equals[link.stroke].length()))
      for place_in_figure, link in chain {
        ties[members[link.stroke]] = TieBreak { size_class, figure, place_in_figure }
      }
    }
  }

  ties
}

// Lengths are only compared by powers of two. Otherwise rounding would pick a different one of
// several like figures in each frame, and they'd flicker.
fn size_class_of(length: F64) -> Int {
  (length + 1.0).log2().to_int() else panic("a length is finite")
}

// Returns each importance that a stroke has, once, from the lowest up.
pub fn importances(strokes: [Stroke]) -> List<Int> {
  claim every i in 1..result.size { result[i - 1] < result[i] }
  claim every importance: Int {
    result.has(importance) == strokes.any(stroke => stroke.importance == importance)
  }

  var found = strokes.map(stroke => stroke.importance).sorted()
  found.dedup()
  found
}
