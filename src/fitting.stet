// Fits a drawing into a frame, dropping minor strokes if coarsening isn't enough.
import ./drawing { Stroke }
import ./planning { Plan, Settings, is_dark_between, is_faithful, plan }
import ./ranking { is_ranking }

part proofs/fitting

// Each importance that's tried takes a plan of its own, and every stroke may have a different one.
const max_importances_tried = 20

// `kept` is in the drawing's order, and `dropped` has the most minor stroke first.
pub data Fit { plan: Plan, kept: List<Stroke>, dropped: List<Stroke> }

// What's left of a drawing when the designer deletes the strokes at these indexes.
spec fn without(strokes: [Stroke], deleted: [Int]) -> [Stroke] {
  range_list(0, strokes.size).filter(index => not deleted.has(index)).map(index => strokes[index])
}

pub fn fit(strokes: [Stroke], settings: Settings) -> Fit {
  // With Frame's own claims, this gives the budget and the step limit.
  claim result.plan.frame.projector == settings.projector

  // A dropped stroke no longer connects its neighbors.
  claim is_dark_between(result.plan.frame.points, result.kept, settings.gap)

  // Every kept stroke is drawn, and the beam is lit nowhere else.
  claim is_faithful(result.plan, result.kept, settings)

  // Each stroke is either kept or listed, and none outlasts a more important one.
  claim is_permutation(result.dropped + result.kept, strokes)
  claim every gone in result.dropped {
    every stays in result.kept { gone.importance <= stays.importance }
  }

  // Nothing is dropped from a drawing that fits once it's coarsened.
  claim if plan(strokes, settings) is not none { result.dropped.is_empty() }

  // Deleting the listed strokes by hand gives the same frame, and sparing the last gives none.
  spec listed = ranking.minor_first(strokes, settings.gap)[..result.dropped.size]
  claim result.dropped == listed.map(index => strokes[index])
  claim result.kept == without(strokes, listed)
  claim plan(result.kept, settings) is some(by_hand) and identical(by_hand, result.plan)
  claim if listed.size > 0 {
    plan(without(strokes, listed[..listed.size - 1]), settings) is none
  }

  // Strokes that fit by themselves are never dropped because of less important ones. The number
  // is README.md's, and is written out so that the code can't lower it.
  claim every least in ranking.importances(strokes).last_items(20) {
    if plan(strokes.filter(stroke => stroke.importance >= least), settings) is not none {
      every gone in result.dropped { gone.importance < least }
    }
  }

  // A frame goes dark only if each of its most important strokes is too long.
  claim every stroke in strokes {
    if result.kept.is_empty() and strokes.all(other => other.importance <= stroke.importance) {
      plan([stroke], settings) is none
    }
  }

  // A stroke that fits alone isn't dropped ahead of an equal that's too long, kept or listed.
  claim every place, gone in result.dropped {
    every later in result.dropped[place + 1..] + result.kept {
      if later.importance == gone.importance and plan([later], settings) is none {
        plan([gone], settings) is none
      }
    }
  }

  if plan(strokes, settings) is some(whole) {
    return Fit { plan: whole, kept: strokes, dropped: [] }
  }

  ranked = ranking.minor_first(strokes, settings.gap)
  rough = drop_importances(strokes, ranked, settings)
  Search { enough, rest, .. } = bisect(rough, strokes, ranked, settings)
  dropped = ranked[..enough].map(index => strokes[index])
  Fit { plan: rest, kept: left_after(strokes, ranked, enough), dropped }
}

// The strokes that are left once the first `count` of `ranked` have gone. They have to stay in the
// drawing's order, which decides how they're joined, and so how many points they take.
fn left_after(strokes: [Stroke], ranked: [Int], count: Size) -> List<Stroke> {
  proved require is_ranking(ranked, strokes), count <= ranked.size
  claim result == without(strokes, ranked[..count])
  claim is_permutation(ranked[..count].map(index => strokes[index]) + result, strokes)

  indexes = ranked[count..].sorted()
  proof sorted_rest_is_what_is_left(strokes, ranked, count, indexes)
  indexes.map(index => strokes[index])
}

// Two numbers of strokes to drop, and the plan for what's left after the larger.
type Search { too_few: Size, enough: Size, rest: Plan }

spec fn is_sound(search: Search, strokes: [Stroke], ranked: [Int], settings: Settings) -> Bool {
  search.too_few < search.enough <= ranked.size
    and plan(without(strokes, ranked[..search.too_few]), settings) is none
    and identical(plan(without(strokes, ranked[..search.enough]), settings), some(search.rest))
}

// Drops one whole importance after another, until the rest fits. Bisection could pass over a
// drawing that fits, since a figure with gaps can take more points than the whole one.
fn drop_importances(strokes: [Stroke], ranked: [Int], settings: Settings) -> Search {
  proved require is_ranking(ranked, strokes), plan(strokes, settings) is none
  claim is_sound(result, strokes, ranked, settings)
  claim every least in ranking.importances(strokes).last_items(max_importances_tried) {
    if plan(strokes.filter(stroke => stroke.importance >= least), settings) is not none {
      every index in ranked[..result.enough] { strokes[index].importance < least }
    }
  }

  importances = ranking.importances(strokes)
  highest = importances.last_items(max_importances_tried)
  var too_few = 0
  prove without(strokes, ranked[..0]) == strokes
  for tried, least in highest {
    invariant plan(without(strokes, ranked[..too_few]), settings) is none
    invariant every later in highest[tried..] {
      every index in ranked[..too_few] { strokes[index].importance < later }
    }

    invariant every lower in highest[..tried] {
      plan(strokes.filter(stroke => stroke.importance >= lower), settings) is none
    }

    count = count_below(strokes, ranked, least)
    if count == 0 { continue }  // The whole drawing has been tried already.
    if plan(left_after(strokes, ranked, count), settings) is some(rest) {
      return Search { too_few, enough: count, rest }
    }

    too_few = count
  }

  empty = plan(left_after(strokes, ranked, ranked.size), settings)
    else panic("an empty frame fits any budget")
  Search { too_few, enough: ranked.size, rest: empty }
}

// Narrows the search to a number of strokes to drop that's enough, where one fewer isn't.
fn bisect(start: Search, strokes: [Stroke], ranked: [Int], settings: Settings) -> Search {
  proved require is_ranking(ranked, strokes), is_sound(start, strokes, ranked, settings)
  claim is_sound(result, strokes, ranked, settings)
  claim result.too_few + 1 == result.enough and result.enough <= start.enough

  var search = start
  while search.too_few + 1 < search.enough {
    count = (search.too_few + search.enough) / 2
    if plan(left_after(strokes, ranked, count), settings) is some(rest) {
      search.enough = count
      search.rest = rest
    } else {
      search.too_few = count
    }
  }

  search
}

// How many of the strokes are less important than `least`.
fn count_below(strokes: [Stroke], ranked: [Int], least: Int) -> Size {
  proved require is_ranking(ranked, strokes)
  claim result <= ranked.size
  claim every place in 0..ranked.size {
    (place < result) == (strokes[ranked[place]].importance < least)
  }

  claim without(strokes, ranked[..result]) == strokes.filter(stroke => stroke.importance >= least)

  count = ranked.partition_point(index => strokes[index].importance < least)
  proof deleting_all_below(strokes, ranked[..count], least, strokes.size)
  count
}
