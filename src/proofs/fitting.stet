// Lemmas about deleting strokes from a drawing.
part of fitting

// Sorting the indexes that remain gives the same drawing as deleting the others.
proof fn sorted_rest_is_what_is_left(strokes: [Stroke], ranked: [Int], count: Int, rest: [Int]) {
  require is_order_of(ranked, strokes), 0 <= count <= ranked.size
  require is_permutation(rest, ranked[count..]), rest.sorted((a, b) => a < b)
  claim rest.map(index => strokes[index]) == without(strokes, ranked[..count])
  claim is_permutation(
    ranked[..count].map(index => strokes[index]) + rest.map(index => strokes[index]),
    strokes,
  )

  all = range_list(0, strokes.size)
  left = all.filter(index => not ranked[..count].has(index))
  filter_all(ranked[count..], index => not ranked[..count].has(index))
  permutation_sorted(rest, left, (a, b) => a < b)
  prove is_permutation(ranked[..count] + rest, all)
  permutation_map(ranked[..count] + rest, all, index => strokes[index])
  prove all.map(index => strokes[index]) == strokes
}

// The strokes from an importance's lower tier up are those of that importance and above. The proof
// is by induction on `end`, the number of strokes that have been looked at.
proof fn lower_tier_starts_its_importance(
  strokes: [Stroke],
  tiers: [Tier],
  importance: Int,
  end: Int,
) {
  require 0 <= end <= strokes.size == tiers.size
  require Int.min_value() <= importance <= Int.max_value()
  require every index, stroke in strokes { tiers[index].importance == stroke.importance }

  spec least = Tier { importance, fits_alone: false }
  claim range_list(0, end).filter(index => tiers[index] >= least).map(index => strokes[index])
    == strokes[..end].filter(stroke => stroke.importance >= importance)

  if end > 0 {
    lower_tier_starts_its_importance(strokes, tiers, importance, end - 1)
  }
}

proof fn sparing_tiers_spares_importances(
  strokes: [Stroke],
  tiers: [Tier],
  ranked: [Int],
  count: Int,
  settings: Settings,
) {
  require is_ranking(ranked, strokes, tiers), 0 <= count <= ranked.size
  require every least in highest_tiers(strokes, max_importances_tried) {
    if plan(from_tier(least, strokes, tiers), settings) is not none {
      every index in ranked[..count] { tiers[index] < least }
    }
  }

  claim every importance in ranking.importances(strokes).last_items(max_importances_tried) {
    if plan(strokes.filter(stroke => stroke.importance >= importance), settings) is not none {
      every index in ranked[..count] { strokes[index].importance < importance }
    }
  } by {
    spec least = Tier { importance, fits_alone: false }
    lower_tier_starts_its_importance(strokes, tiers, importance, strokes.size)
    prove identical(
      from_tier(least, strokes, tiers),
      strokes.filter(stroke => stroke.importance >= importance),
    )
    prove highest_tiers(strokes, max_importances_tried).has(least)
  }
}

proof fn lower_tiers_go_first(
  dropped: [Stroke],
  kept: [Stroke],
  strokes: [Stroke],
  tiers: [Tier],
  ranked: [Int],
  settings: Settings,
) {
  require is_ranking(ranked, strokes, tiers), dropped.size <= ranked.size
  require every index, stroke in strokes {
    tiers[index].fits_alone != is_too_long(stroke, settings)
  }

  require dropped == ranked[..dropped.size].map(index => strokes[index])
  require kept == without(strokes, ranked[..dropped.size])
  claim every gone in dropped {
    every stays in kept { gone.importance <= stays.importance }
  }

  claim every place, gone in dropped {
    every later in dropped[place + 1..] + kept {
      if later.importance == gone.importance and is_too_long(later, settings) {
        is_too_long(gone, settings)
      }
    }
  }

  prove every stays in kept {
    any place in dropped.size..ranked.size { strokes[ranked[place]] == stays }
  }
}

// If every stroke had to go, the last was too long, and no stroke is of a higher tier than it.
proof fn last_to_go_is_too_long(
  search: Search,
  strokes: [Stroke],
  tiers: [Tier],
  ranked: [Int],
  settings: Settings,
) {
  require is_ranking(ranked, strokes, tiers)
  require every index, stroke in strokes {
    tiers[index].fits_alone != is_too_long(stroke, settings)
  }

  require search.too_few + 1 == search.enough <= ranked.size
  require has_no_plan(without(strokes, ranked[..search.too_few]), settings)
  claim every stroke in strokes {
    if search.enough == strokes.size
        and strokes.all(other => other.importance <= stroke.importance) {
      is_too_long(stroke, settings)
    }
  }

  if search.enough == strokes.size {
    spec last = ranked[search.too_few]
    sorted_rest_is_what_is_left(strokes, ranked, search.too_few, [last])
    prove identical(without(strokes, ranked[..search.too_few]), [strokes[last]])
    prove is_too_long(strokes[last], settings)
  }
}
