// Lemmas about deleting strokes from a drawing.
part of fitting

// Sorting the indexes that remain gives the same drawing as deleting the others.
proof fn sorted_rest_is_what_is_left(strokes: [Stroke], ranked: [Int], count: Int, rest: [Int]) {
  require is_ranking(ranked, strokes), 0 <= count <= ranked.size
  require is_permutation(rest, ranked[count..]), rest.sorted((a, b) => a < b)
  claim rest.map(index => strokes[index]) == without(strokes, ranked[..count])
  claim is_permutation(
    ranked[..count].map(index => strokes[index]) + rest.map(index => strokes[index]),
    strokes,
  )

  all = range_list(0, strokes.size)
  left = all.filter(index => not ranked[..count].has(index))
  filter_all(ranked[count..], index => not ranked[..count].has(index))
  prove is_permutation(ranked[count..], left)
  permutation_sorted(rest, left, (a, b) => a < b)
  prove is_permutation(ranked[..count] + rest, all)
  permutation_map(ranked[..count] + rest, all, index => strokes[index])
  prove all.map(index => strokes[index]) == strokes
}

// Deleting the strokes below an importance leaves those of that importance and above. The proof is
// by induction on `end`, the number of strokes that have been looked at.
proof fn deleting_all_below(strokes: [Stroke], deleted: [Int], least: Int, end: Int) {
  require 0 <= end <= strokes.size
  require every index in 0..strokes.size {
    deleted.has(index) == (strokes[index].importance < least)
  }

  claim range_list(0, end).filter(index => not deleted.has(index)).map(index => strokes[index])
    == strokes[..end].filter(stroke => stroke.importance >= least)

  if end > 0 { deleting_all_below(strokes, deleted, least, end - 1) }
}
