// Compares figures' lengths roughly, so that like figures aren't dropped in turn as they move.
import ./drawing { Length }

// An editor rounds the points of a copy that it moves, which changes its length by less than this.
const like_ratio = 1.01

// How far above its power of two a class may start.
const max_start_ratio = 1.1

pub fn are_alike(shorter: Length, longer: Length) -> Bool {
  size_of(longer) <= like_ratio * size_of(shorter)
}

// Returns a class for each length. One starts at each power of two, or else a little above it, so
// as not to part lengths that are alike.
pub fn classes(lengths: [Length]) -> List<Int> {
  sizes = lengths.sorted().map(length => size_of(length))
  var starts = List<F64>(), power = 2.0
  while sizes.last() is some(largest) and power <= largest {
    starts.push(class_start(sizes, power))
    power *= 2.0
  }

  lengths.map(length => starts.partition_point(start => start <= size_of(length)))
}

// The extra keeps round lengths, such as half a page, from being exactly at a power of two.
fn size_of(length: Length) -> F64 { F64(length) / 1000.0 + 1.5 }

// Returns the size after the first gap that parts unlike sizes, or else after the widest gap.
fn class_start(sizes: [F64], power: F64) -> F64 {
  if sizes[0] >= power { return power }
  var start = power, widest = 0.0
  for i in sizes.partition_point(size => size < power)..=sizes.size {
    (below, above) = (sizes[i - 1], sizes.get(i) else F64.infinity())
    if below >= power * max_start_ratio or widest > like_ratio { break }
    if above / below > widest { (start, widest) = (above, above / below) }
  }

  start
}

expect classes([]).is_empty()
expect classes([0, 1_100_000, 2_000_000, 2_100_000, 900_000]) == [0, 10, 10, 11, 9]
expect classes([2_060_000, 2_030_000, 2_045_000, 2_100_000]) == [10, 10, 10, 11]

test "among many like lengths, a class starts at the widest gap" {
  lengths = List.filled_by(400, i => 2_000_000 + 1000 * i + if i < 100 { 0 } else { 500 })
  expect classes(lengths) == List.filled(100, 10) + List.filled(300, 11)
}
