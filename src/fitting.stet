// Fits a drawing into a frame, dropping minor strokes if coarsening isn't enough.
import ./drawing { Stroke }
import ./planning { Plan, Settings, is_dark_between, plan }
import ./ranking { is_ranking }

part proofs/fitting

// `kept` is in the drawing's order, and `dropped` has the most minor stroke first.
pub data Fit { plan: Plan, kept: List<Stroke>, dropped: List<Stroke> }

// What's left of a drawing when the designer deletes the strokes at these indexes.
spec fn without(strokes: [Stroke], deleted: [Int]) -> [Stroke] {
  range_list(0, strokes.size).filter(index => not deleted.has(index)).map(index => strokes[index])
}

pub fn fit(strokes: [Stroke], settings: Settings) -> Fit {
  // With Frame's own claims, this gives the budget and the step limit.
  claim result.plan.frame.projector == settings.projector

  // A dropped stroke no longer connects its neighbors.
  claim is_dark_between(result.plan.frame.points, result.kept, settings.gap)

  // Each stroke is either kept or listed, and none outlasts a more important one.
  claim is_permutation(result.dropped + result.kept, strokes)
  claim every gone in result.dropped {
    every stays in result.kept { gone.importance <= stays.importance }
  }

  // Nothing is dropped from a drawing that fits once it's coarsened.
  claim if plan(strokes, settings) is not none { result.dropped.is_empty() }

  // Deleting the listed strokes by hand gives the same frame, and sparing the last gives none.
  spec listed = ranking.minor_first(strokes, settings.gap)[..result.dropped.size]
  claim result.dropped == listed.map(index => strokes[index])
  claim result.kept == without(strokes, listed)
  claim plan(result.kept, settings) is some(by_hand) and identical(by_hand, result.plan)
  claim if listed.size > 0 {
    plan(without(strokes, listed[..listed.size - 1]), settings) is none
  }

  // Strokes that fit by themselves are never dropped because of less important ones.
  claim every least in ranking.importances(strokes).last_items(20) {
    if plan(strokes.filter(stroke => stroke.importance >= least), settings) is not none {
      every gone in result.dropped { gone.importance < least }
    }
  }

  if plan(strokes, settings) is some(whole) {
    return Fit { plan: whole, kept: strokes, dropped: [] }
  }

  ranked = ranking.minor_first(strokes, settings.gap)
  (count, rest) = drop_enough(strokes, ranked, settings)
  dropped = ranked[..count].map(index => strokes[index])
  Fit { plan: rest, kept: left_after(strokes, ranked, count), dropped }
}

// The strokes that are left once the first `count` of `ranked` have gone. They have to stay in the
// drawing's order, which decides how they're joined, and so how many points they take.
fn left_after(strokes: [Stroke], ranked: [Int], count: Size) -> List<Stroke> {
  proved require is_ranking(ranked, strokes), count <= ranked.size
  claim result == without(strokes, ranked[..count])
  claim is_permutation(ranked[..count].map(index => strokes[index]) + result, strokes)

  indexes = ranked[count..].sorted()
  proof sorted_rest_is_what_is_left(strokes, ranked, count, indexes)
  indexes.map(index => strokes[index])
}

// Bisects for a number of strokes to drop that's enough, where one fewer isn't. Returns it, and the
// plan for the rest.
fn drop_enough(strokes: [Stroke], ranked: [Int], settings: Settings) -> (Size, Plan) {
  proved require is_ranking(ranked, strokes), plan(strokes, settings) is none
  claim 0 < result.0 <= ranked.size
  claim identical(plan(without(strokes, ranked[..result.0]), settings), some(result.1))
  claim plan(without(strokes, ranked[..result.0 - 1]), settings) is none

  var too_few = 0, enough = ranked.size
  var best =
    plan(left_after(strokes, ranked, enough), settings) else panic("an empty frame fits any budget")
  prove without(strokes, ranked[..0]) == strokes
  while too_few + 1 < enough {
    invariant 0 <= too_few < enough <= ranked.size
    invariant identical(plan(without(strokes, ranked[..enough]), settings), some(best))
    invariant plan(without(strokes, ranked[..too_few]), settings) is none

    count = (too_few + enough) / 2
    if plan(left_after(strokes, ranked, count), settings) is some(rest) {
      enough = count
      best = rest
    } else {
      too_few = count
    }
  }

  (enough, best)
}
