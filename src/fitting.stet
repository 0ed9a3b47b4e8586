// Fits a drawing into a frame, dropping minor strokes if coarsening isn't enough.
import ./drawing { Stroke, are_clear }
import ./picture { is_dark_between, stays_out }
import ./planning { Plan, Settings, is_faithful, plan }
import ./ranking { Tier, highest_tiers, is_order_of, is_ranking, is_too_long, tiers_of }

part proofs/fitting

// Each importance that's tried takes a plan or two, and every stroke may have a different one.
const max_importances_tried = 20

// `kept` is in the drawing's order, and `dropped` has the most minor stroke first.
pub data Fit { plan: Plan, kept: List<Stroke>, dropped: List<Stroke> }

// What's left of a drawing when the designer deletes the strokes at these indexes.
spec fn without(strokes: [Stroke], deleted: [Int]) -> [Stroke] {
  claim result.size <= strokes.size

  range_list(0, strokes.size).filter(index => not deleted.has(index)).map(index => strokes[index])
}

// The strokes of this tier and above.
spec fn from_tier(least: Tier, strokes: [Stroke], tiers: [Tier]) -> [Stroke] {
  opaque

  claim result.size <= strokes.size

  range_list(0, min(strokes.size, tiers.size))
    .filter(index => tiers[index] >= least)
    .map(index => strokes[index])
}

pub fn fit(strokes: [Stroke], settings: Settings) -> Fit {
  // With Frame's own claims, this gives the budget and the step limit.
  claim result.plan.frame.projector == settings.projector

  // A dropped stroke no longer connects its neighbors.
  claim is_dark_between(result.plan.frame.points, result.kept, settings.gap)

  // Every kept stroke is drawn, and the beam is lit nowhere else.
  claim is_faithful(result.plan, result.kept, settings)

  // Joining, coarsening and rounding never bring the beam into a zone.
  claim if are_clear(strokes, settings.projector.zones) {
    stays_out(result.plan.frame.points, settings.projector.zones)
  }

  // Each stroke is either kept or listed, and none outlasts a more important one.
  claim is_permutation(result.dropped + result.kept, strokes)
  claim every gone in result.dropped {
    every stays in result.kept { gone.importance <= stays.importance }
  }

  // Nothing is dropped from a drawing that fits once it's coarsened.
  claim if plan(strokes, settings) is not none { result.dropped.is_empty() }

  // Deleting the listed strokes by hand gives the same frame, and sparing the last gives none.
  spec tier_by_index = tiers_of(strokes, settings)
  spec listed = ranking.minor_first(strokes, tier_by_index, settings)[..result.dropped.size]
  claim result.dropped == listed.map(index => strokes[index])
  claim result.kept == without(strokes, listed)
  claim plan(result.kept, settings) is some(by_hand) and identical(by_hand, result.plan)
  claim if listed.size > 0 {
    plan(without(strokes, listed[..listed.size - 1]), settings) is none
  }

  // Strokes that fit by themselves are never dropped because of less important ones. The number
  // is README.md's, and is written out so that the code can't lower it.
  claim every least in ranking.importances(strokes).last_items(20) {
    if plan(strokes.filter(stroke => stroke.importance >= least), settings) is not none {
      every gone in result.dropped { gone.importance < least }
    }
  }

  // Nor are they dropped because of equals that are too long.
  claim every importance in ranking.importances(strokes).last_items(20) {
    least = Tier { importance, fits_alone: true }
    if plan(from_tier(least, strokes, tier_by_index), settings) is not none {
      every index in listed { tier_by_index[index] < least }
    }
  }

  // A frame goes dark only if each of its most important strokes is too long.
  claim every stroke in strokes {
    if result.kept.is_empty() and strokes.all(other => other.importance <= stroke.importance) {
      is_too_long(stroke, settings)
    }
  }

  // A stroke that fits alone isn't dropped ahead of an equal that's too long, kept or listed.
  claim every place, gone in result.dropped {
    every later in result.dropped[place + 1..] + result.kept {
      if later.importance == gone.importance and is_too_long(later, settings) {
        is_too_long(gone, settings)
      }
    }
  }

  if plan(strokes, settings) is some(whole) {
    return Fit { plan: whole, kept: strokes, dropped: [] }
  }

  tiers = tiers_of(strokes, settings)
  ranked = ranking.minor_first(strokes, tiers, settings)
  rough = drop_tiers(strokes, tiers, ranked, settings)
  search = bisect(rough, strokes, ranked, settings)
  proof last_to_go_is_too_long(search, strokes, tiers, ranked, settings)
  Search { enough, rest, .. } = search
  proof sparing_tiers_spares_importances(strokes, tiers, ranked, enough, settings)
  dropped = ranked[..enough].map(index => strokes[index])
  kept = left_after(strokes, ranked, enough)
  prove identical(dropped, ranked[..enough].map(index => strokes[index]))
  prove is_permutation(dropped + kept, strokes)
  prove dropped.size == enough
  prove every stays in kept { strokes.has(stays) }
  prove if are_clear(strokes, settings.projector.zones) {
    are_clear(kept, settings.projector.zones)
  }

  proof lower_tiers_go_first(dropped, kept, strokes, tiers, ranked, settings)
  Fit { plan: rest, kept, dropped }
}

// The strokes that are left once the first `count` of `ranked` have gone. They have to stay in the
// drawing's order, which decides how they're joined, and so how many points they take.
fn left_after(strokes: [Stroke], ranked: [Int], count: Size) -> List<Stroke> {
  proved require is_order_of(ranked, strokes), count <= ranked.size
  claim result == without(strokes, ranked[..count])
  claim is_permutation(ranked[..count].map(index => strokes[index]) + result, strokes)

  indexes = ranked[count..].sorted()
  proof sorted_rest_is_what_is_left(strokes, ranked, count, indexes)
  indexes.map(index => strokes[index])
}

// Two numbers of strokes to drop, and the plan for what's left after the larger.
type Search { too_few: Size, enough: Size, rest: Plan }

// To a proof, a plan is none too if the call never returns, which wouldn't show that it can't fit.
spec fn has_no_plan(strokes: [Stroke], settings: Settings) -> Bool {
  strokes.size <= Size.max_items()
    and plan(strokes, settings) returns _
    and plan(strokes, settings) is none
}

spec fn is_sound(search: Search, strokes: [Stroke], ranked: [Int], settings: Settings) -> Bool {
  search.too_few < search.enough <= ranked.size
    and has_no_plan(without(strokes, ranked[..search.too_few]), settings)
    and identical(plan(without(strokes, ranked[..search.enough]), settings), some(search.rest))
}

// Drops one whole tier after another, until the rest fits. Bisection could pass over a drawing that
// fits, since a figure with gaps can take more points than the whole one.
fn drop_tiers(strokes: [Stroke], tiers: [Tier], ranked: [Int], settings: Settings) -> Search {
  proved require is_ranking(ranked, strokes, tiers), has_no_plan(strokes, settings)
  claim is_sound(result, strokes, ranked, settings)
  claim every least in highest_tiers(strokes, max_importances_tried) {
    if plan(from_tier(least, strokes, tiers), settings) is not none {
      every index in ranked[..result.enough] { tiers[index] < least }
    }
  }

  highest = highest_tiers(strokes, max_importances_tried)
  var too_few = 0
  prove without(strokes, ranked[..0]) == strokes
  for tried, least in highest {
    invariant has_no_plan(without(strokes, ranked[..too_few]), settings)
    invariant every later in highest[tried..] {
      every index in ranked[..too_few] { tiers[index] < later }
    }

    // No tier that was passed over would have fitted.
    invariant every lower in highest[..tried] {
      plan(from_tier(lower, strokes, tiers), settings) is none
    }

    count = count_below(strokes, tiers, ranked, least)
    if count == too_few { continue }  // That's been tried already.
    if plan(left_after(strokes, ranked, count), settings) is some(rest) {
      return Search { too_few, enough: count, rest }
    }

    too_few = count
  }

  empty = plan(left_after(strokes, ranked, ranked.size), settings)
    else panic("an empty frame fits any budget")
  Search { too_few, enough: ranked.size, rest: empty }
}

// Narrows the search to a number of strokes to drop that's enough, where one fewer isn't.
fn bisect(start: Search, strokes: [Stroke], ranked: [Int], settings: Settings) -> Search {
  proved require is_order_of(ranked, strokes), is_sound(start, strokes, ranked, settings)
  claim is_sound(result, strokes, ranked, settings)
  claim result.too_few + 1 == result.enough and result.enough <= start.enough

  var search = start
  while search.too_few + 1 < search.enough {
    count = (search.too_few + search.enough) / 2
    if plan(left_after(strokes, ranked, count), settings) is some(rest) {
      search.enough = count
      search.rest = rest
    } else {
      search.too_few = count
    }
  }

  search
}

// How many of the strokes are of a lower tier than `least`.
fn count_below(strokes: [Stroke], tiers: [Tier], ranked: [Int], least: Tier) -> Size {
  proved require is_ranking(ranked, strokes, tiers)
  claim result <= ranked.size
  claim every place in 0..ranked.size { (place < result) == (tiers[ranked[place]] < least) }
  claim without(strokes, ranked[..result]) == from_tier(least, strokes, tiers)

  count = ranked.partition_point(index => tiers[index] < least)
  proof filter_same(
    range_list(0, strokes.size),
    index => not ranked[..count].has(index),
    index => tiers[index] >= least,
  )
  count
}
