// Finds long chords that run along the middle of a figure's ripples. Coarsening can't get to one a
// little at a time, since every shorter chord cuts too deep for its length.
import vectors { Vec2, vec2 }
import ./chords { Detail }
import ./drawing { Vertex }
import ./geometry { Position }
import ./projector { Projector }
import ./zones { Zone }

// A chord, by the indexes of its ends.
pub data Shortcut { from: Size, to: Size }

// The next five numbers trade thoroughness for time. Each makes the search move on by a share of
// what it has looked at, so its work stays nearly in proportion to the figure, however that's
// scribbled. No rule fixes their exact sizes, but changing one can change a frame's points.

// A chord is long if at most this many vertices were looked at for each that it passes.
const looks_per_vertex = 16

// The look from a chord's end is usually about as deep as the one from its start. This allows a few
// times that, so that only a much longer stretch, such as a straight line, is too deep.
const onward_looks_per_vertex = 4 * looks_per_vertex

// Roughly how many other starts, and other ends, are tried along a chord.
const starts_per_chord = 16
const ends_per_chord = 16

// When a chord is refused, one end is skipped for each this many vertices that it took to tell.
const tests_per_skipped_end = 32

// From corner to corner of the field.
const longest_chord = 92_681.0

// Rounding alone can make a line waver by nearly this much.
const least_swing = 1.5

// An arc turns back only once, and an S twice.
const least_turns = 3

// Where there's no shortcut, it takes fewer starts than this to pass a chord, which costs a point.
// So a figure that takes more for each point of the budget can't fit, and the search stops.
const starts_per_point = 2 * starts_per_chord

// Even a single shortcut may take many tries to find.
const spare_starts = 10_000

type Limits { detail: Detail, venue: [Zone] }
type Search { figure: [Vertex], limits: Limits, starts_left: Int, found: List<Shortcut> = [] }

// The vertices that might end a chord from the first, and how many were looked at to find them.
type Prospect { ends: List<Int>, depth: Int }

// What one start leads to. Its indexes count from that start.
type Finding = rippled(end: Int) | unrippled(farthest: Int, depth: Int) | no_long_chord(depth: Int)

// The directions from `low` counterclockwise to `high`.
type Wedge { low: Vec2<F64>, high: Vec2<F64> }

// Returns them in the figure's order, with no overlaps.
pub fn shortcuts(figure: [Vertex], detail: Detail, projector: Projector) -> List<Shortcut> {
  limits = Limits { detail, venue: projector.zones }
  starts_left = spare_starts + starts_per_point * projector.budget
  var search = Search { figure, limits, starts_left }
  search.try_starts(0, figure.size, range: figure.size)
  search.found
}

// Tries starts from `first` up to `past`, and looks at no more than `range` vertices from each.
fn Search.try_starts(edit self, first: Int, past: Int, range: Int) {
  var start = first
  while start < min(past, @figure.size - 1) and @starts_left > 0 {
    @starts_left -= 1
    ahead = @figure[start..].first_items(range)
    match look_along(ahead, @limits) {
      :rippled(end) => {
        @add(start, start + end)
        start += end
      }
      :unrippled(farthest, depth) => {
        // Among ripples, a start that's nearer their middle may do better. A look from a crest can
        // end within one turn, so it takes several times its depth to tell.
        is_among_ripples = is_rippled(ahead.first_items(least_turns * depth))
        stride = if is_among_ripples { farthest / starts_per_chord } else { farthest }
        start = next_start(start, stride)
      }
      :no_long_chord(depth) => {
        // What's passed over may have short chords. A quarter of the depth still has room for four
        // that only just failed to be long, and shrinks fast enough to keep the recursion shallow.
        nearer = depth / 4
        next = next_start(start, nearer)
        @try_starts(start, next, range: nearer)
        start = max(next, @covered())
      }
    }
  }
}

// Looks for a long chord along ripples, from the first vertex.
fn look_along(ahead: [Vertex], limits: Limits) -> Finding {
  Prospect { ends, depth } = prospect(ahead, limits.detail)
  farthest = farthest_end(ahead, ends, limits)
  if farthest < depth / looks_per_vertex { return :no_long_chord(depth) }
  if not is_rippled(ahead[..farthest + 1]) { return :unrippled(farthest, depth) }
  :rippled(best_end(ahead, ends, farthest, limits))
}

// The end of the last shortcut.
fn Search.covered(self) -> Int { @found.last()?.to else 0 }

// Ripples may have been passed over before a good start was found. So this works back from the
// shortcut's end, and adds the chords that it finds that way if they cover more.
fn Search.add(edit self, start: Int, end: Int) {
  behind = @figure[@covered()..end + 1].reversed()
  var backward = List<Shortcut>(), from = end
  while look_along(behind[end - from..], @limits) is :rippled(passed) {
    backward.push(Shortcut { from: from - passed, to: from })
    from -= passed
  }

  @found.append(
    if from < start { backward.reversed() } else { [Shortcut { from: start, to: end }] }
  )
}

// The strides are uneven, or they could fall into step with the ripples and never start midway.
fn next_start(start: Int, stride: Int) -> Int { start + 1 + stride * (50 + start * 61 % 101) / 150 }

// The farthest end may be on a crest, or leave too little of the figure for another long chord. So
// this returns the end from which a second chord gets farthest.
fn best_end(ahead: [Vertex], ends: [Int], farthest: Int, limits: Limits) -> Int {
  var best = farthest, best_reach = farthest, end = farthest, stride = 1
  while end > 0 and best_reach < ahead.size - 1 {
    onward = prospect(ahead[end..], limits.detail)

    // It would cost too much to look that far from each end of so short a chord.
    if onward.depth > onward_looks_per_vertex * farthest { return end }
    reach = end + farthest_end(ahead[end..], onward.ends, limits)
    if reach > best_reach { (best, best_reach) = (end, reach) }

    end = farthest_end(ahead, ends[..ends.partition_point(index => index <= end - stride)], limits)
    stride = min(2 * stride, 1 + farthest / ends_per_chord)
  }

  best
}

// Each vertex narrows the wedge of directions in which a chord passes near enough to all so far.
// A line that doubles back farther than a ripple can be high has no more ends either.
fn prospect(ahead: [Vertex], detail: Detail) -> Prospect {
  // Rounding mustn't rule out a chord that only just does.
  leeway = detail.leeway(longest_chord) + 0.01
  var ends = List<Int>(), wedge: Wedge? = none, headway = 0.0
  for index in 1..ahead.size {
    place = between(ahead[0].at, ahead[index].at)
    headway = max(headway, place.length())
    if edit wedge is some(open) {
      if not open.narrow(place, leeway) { return Prospect { ends, depth: index } }
    } else if place.length() > leeway {
      wedge = Wedge.passing(place, leeway)
    }

    doubles_back = place.length() < headway - 2.0 * leeway
    if doubles_back or ahead[index].color != ahead[1].color {
      return Prospect { ends, depth: index }
    }

    if wedge?.has(place) != false { ends.push(index) }
  }

  Prospect { ends, depth: ahead.size }
}

// Returns the last of the ends whose chord keeps the figure's shape and keeps out of the zones, or
// 0 if it finds none. Unlike `Chord.across`, it stops at the first vertex that strays.
fn farthest_end(ahead: [Vertex], ends: [Int], limits: Limits) -> Int {
  var last_to_try = ahead.size
  for end in reverse ends {
    (from, to) = (ahead[0].at, ahead[end].at)
    if end > last_to_try or from == to { continue }
    leeway = limits.detail.leeway(from.distance(to))
    stray = ahead[..end].find_where(vertex => {
      vertex.at.distance_squared_to_line(from, to) > leeway * leeway
    })

    if stray is none and zones.allow(limits.venue, from, to) { return end }
    last_to_try = end - 1 - (stray else end) / tests_per_skipped_end
  }

  0
}

// Whether the run swings from side to side as it goes along its chord. Hatching goes up and down
// the chord, where a coil slips back a fifth at most.
fn is_rippled(run: [Vertex]) -> Bool {
  chord = between(run[0].at, run[run.size - 1].at)
  along = chord.normalize_or_zero()
  var side = 0.0, crest = 0.0, turns = 0, headway = 0.0
  for vertex in run {
    place = between(run[0].at, vertex.at)
    headway = max(headway, along.dot(place))
    if along.dot(place) < headway - chord.length() / 4.0 { return false }

    aside = along.cross(place)
    if (aside - crest) * side > 0.0 {
      crest = aside
    } else if (aside - crest).abs() > least_swing {
      if side != 0.0 { turns += 1 }
      (side, crest) = ((aside - crest).sign(), aside)
    }
  }

  turns >= least_turns
}

fn between(from: Position, to: Position) -> Vec2<F64> {
  vec2(F64(to.x - from.x), F64(to.y - from.y))
}

// The directions that pass within `leeway` of a place that's farther away than that.
fn Wedge.passing(place: Vec2<F64>, leeway: F64) -> Wedge {
  ahead =
    place * (max(place.length_squared() - leeway * leeway, 0.0).sqrt() / place.length_squared())
  aside = place.perpendicular() * (leeway / place.length_squared())
  Wedge { low: ahead - aside, high: ahead + aside }
}

// Leaves out directions that miss the place by more than `leeway`. Returns whether any are left.
fn Wedge.narrow(edit self, place: Vec2<F64>, leeway: F64) -> Bool {
  if @low.cross(place) > leeway { @low = Wedge.passing(place, leeway).low }
  if place.cross(@high) > leeway { @high = Wedge.passing(place, leeway).high }
  @low.cross(@high) >= 0.0
}

fn Wedge.has(self, place: Vec2<F64>) -> Bool {
  @low.cross(place) >= 0.0 and place.cross(@high) >= 0.0
}
