// Decides which of a frame's strokes are minor.
import ./drawing { Length, Stroke }
import ./joining
import ./planning { Settings }
import ./sizes

// A stroke is dropped only after those of lower tiers, so among equals, what's too long goes first.
pub data Tier { importance: Int, fits_alone: Bool }

pub Tier is Ordered

// Orders the strokes of one tier. Those that touch share a size and go one after the other,
// since a gap in the middle of a figure costs more points than it saves.
data TieBreak { size_class: Int = 0, figure: Int = 0, place_in_figure: Int = 0 }

TieBreak is Ordered

// Whether a drawing of just this stroke doesn't fit, even when it's coarsened. A spec has to allow
// for a call that never returns.
pub spec fn is_too_long(stroke: Stroke, settings: Settings) -> Bool {
  opaque
  not (planning.fits([stroke], settings) returns _ and planning.fits([stroke], settings))
}

// Whether `ranked` has each stroke's index once.
pub spec fn is_order_of(ranked: [Int], strokes: [Stroke]) -> Bool {
  is_permutation(ranked, range_list(0, strokes.size))
    and every index in ranked { 0 <= index < strokes.size }
}

// Whether `ranked` has each stroke's index once, with the lower tiers first.
pub spec fn is_ranking(ranked: [Int], strokes: [Stroke], tiers: [Tier]) -> Bool {
  opaque
  is_order_of(ranked, strokes)
    and tiers.size == strokes.size
    and (every index, stroke in strokes { tiers[index].importance == stroke.importance })
    and every later in 0..ranked.size {
      every earlier in 0..later { tiers[ranked[earlier]] <= tiers[ranked[later]] }
    }
}

pub fn tiers_of(strokes: [Stroke], settings: Settings) -> List<Tier> {
  claim result.size == strokes.size
  claim every index, stroke in strokes { result[index].importance == stroke.importance }
  claim every index, stroke in strokes { result[index].fits_alone != is_too_long(stroke, settings) }

  strokes.map(stroke => {
    Tier { importance: stroke.importance, fits_alone: planning.fits([stroke], settings) }
  })
}

// Returns the strokes' indexes, in the order in which they'd be dropped.
pub fn minor_first(strokes: [Stroke], tiers: [Tier], settings: Settings) -> List<Int> {
  proved require tiers.size == strokes.size
  proved require every index, stroke in strokes { tiers[index].importance == stroke.importance }
  claim is_order_of(result, strokes) and is_ranking(result, strokes, tiers)

  var ties = List.filled(strokes.size, TieBreak {})
  indexes = List.filled_by(strokes.size, index => index)
  for _, equals in indexes.group_by(index => tiers[index].importance) {
    break_ties(edit ties, equals, strokes, settings)

    // Strokes that are too long go first, so they're no part of the figures that the rest make.
    rest = equals.filter(index => tiers[index].fits_alone)
    if rest.size < equals.size { break_ties(edit ties, rest, strokes, settings) }
  }

  indexes.sorted_by(index => (tiers[index], ties[index]))
}

// Sets the tie break of each of the strokes at these indexes, as if no others were drawn.
fn break_ties(edit ties: [TieBreak], members: [Int], strokes: [Stroke], settings: Settings) {
  drawn = members.map(index => strokes[index])
  figures = figures_of(drawn, settings)
  classes = sizes.classes(figures.map(figure => total_length(figure, drawn)))
  for figure, size_class in classes {
    for place_in_figure, index in figures[figure] {
      ties[members[index]] = TieBreak { size_class, figure, place_in_figure }
    }
  }
}

// Returns the indexes of each figure's strokes. Each chain is a figure, unless it's part of a web
// that has a copy. Copies may be chained differently at their branches, so they're ranked whole.
fn figures_of(strokes: [Stroke], settings: Settings) -> List<List<Int>> {
  (gap, venue) = (settings.gap, settings.projector.zones)
  var webs = joining.webs(strokes, gap, venue).map(web => (web, total_length(web, strokes)))
  webs.sort_by(((web, length)) => (web.size, length))

  // A figure is known by one of its strokes.
  var figure_of = List.filled_by(strokes.size, index => index)
  for i in 1..webs.size {
    ((web, shorter), (other, longer)) = (webs[i - 1], webs[i])
    if web.size != other.size or not sizes.are_alike(shorter, longer) { continue }
    for whole in [web, other] {
      for index in whole { figure_of[index] = whole[0] }
    }
  }

  joining.chains(strokes, gap, venue)
    .group_by(chain => figure_of[chain[0].stroke])
    .map((_, chains) => chains.flat_map(chain => chain.map(link => Int(link.stroke))))
}

fn total_length(indexes: [Int], strokes: [Stroke]) -> Length {
  indexes.sum(index => strokes[index].length)
}

// Returns each importance that a stroke has, once, from the lowest up.
pub fn importances(strokes: [Stroke]) -> List<Int> {
  claim every i in 1..result.size { result[i - 1] < result[i] }
  claim every importance: Int {
    result.has(importance) == strokes.any(stroke => stroke.importance == importance)
  }

  var found = strokes.map(stroke => stroke.importance).sorted()
  found.dedup()
  found
}

// Returns both tiers of each of the `count` highest importances, from the lowest up.
pub fn highest_tiers(strokes: [Stroke], count: Size) -> List<Tier> {
  claim every i in 1..result.size { result[i - 1] < result[i] }
  claim every importance in importances(strokes).last_items(count) {
    every fits_alone: Bool { result.has(Tier { importance, fits_alone }) }
  }

  highest = importances(strokes).last_items(count)
  tiers = List.filled_by(2 * highest.size, i => Tier {
    importance: highest[i / 2],
    fits_alone: i % 2 == 1,
  })

  prove every i, importance in highest {
    tiers[2 * i] == Tier { importance, fits_alone: false }
      and tiers[2 * i + 1] == Tier { importance, fits_alone: true }
  }

  tiers
}
