import ./chords { Detail }
import ./cutting
import ./doodles { Doodles, Rig }
import ./geometry
import ./lines { Line, covers, edges_of, lit_moves }
import ./projector { Budget, Projector }
import ./ripples { Course, Ripples }
import ./samples { Few, Sketch, blue, circle, stroke, strokes_of, with_budget }
import ./venues { Patches }

fn dropped(strokes: [Stroke], budget: Budget) -> Text {
  fit(strokes, with_budget(budget)).dropped.map(gone => gone.name).join(" ")
}

fn ring_and_tick() -> List<Stroke> {
  [stroke(circle(1000.0), "ring", 1), stroke([(9000, 0), (9500, 0)], "tick")]
}

test "a curve is coarsened before a minor stroke is dropped" {
  fitted = fit(ring_and_tick(), with_budget(65))
  expect fitted.dropped.is_empty() and fitted.plan.coarsened_by is not none
}

test "the points that a dropped stroke frees go back to the curves" {
  expect dropped(ring_and_tick(), 45) == "tick"
  expect fit(ring_and_tick(), with_budget(45)).plan.coarsened_by is some(moved) and moved <= 8.0
}

test "a major stroke that can never fit takes the minor ones with it" {
  strokes = [stroke([(-30000, 0), (30000, 0)], "horizon", 1), stroke([(0, 9)], "dot")]
  expect dropped(strokes, 50) == "dot horizon"
  expect fit(strokes, with_budget(50)).plan.frame.points.size == 1
}

test "the beam goes dark where a dropped stroke had joined two others" {
  strokes = [
    stroke([(-500, 0), (-100, 0)], "left", 1),
    stroke([(-100, 0), (0, 30000), (100, 0)], "spike"),
    stroke([(100, 0), (500, 0)], "right", 1),
  ]

  points = fit(strokes, with_budget(40)).plan.frame.points
  expect dropped(strokes, 40) == "spike"
  expect every i in 1..points.size {
    points[i].beam is none or points[i - 1].at.x * points[i].at.x > 0
  }
}

test "a tiny loop at the end of a line of another color is lit" {
  bead = stroke([(900, 0), (902, 2), (903, 0), (900, 0)], color: blue)
  fitted = fit([stroke([(0, 0), (900, 0)]), bead], with_budget(100))
  expect fitted.dropped.is_empty() and fitted.plan.frame.points.any(point => point.beam == blue)
}

// A straight line in short pieces. It's cheap to draw whole, and each gap in it costs a jump.
fn rail(importances: [Int]) -> List<Stroke> {
  List.filled_by(importances.size, index => {
    stroke([(100 * index, 0), (100 * index + 100, 0)], "piece-{index}", importances[index])
  })
}

test "a line that fits whole, but not with gaps, loses nothing to a spark" {
  line = rail([2, 1, 2, 1, 2, 1, 2])
  expect dropped(line, 15) == ""
  expect dropped(line + [stroke([(0, 900)], "spark")], 15) == "spark"
}

test "a line of 20 importances is kept whole, however many lesser ones there are" {
  line = rail(List.filled_by(40, index => 1 + index * 7 % 20))
  sparks = List.filled_by(each(1, 30), index => stroke([(index, 9000)], "spark", -index))
  expect fit(sparks + line, with_budget(points_needed(line))).kept == line
}

test "the strokes that aren't lit are the ones listed" (sketches: List<Sketch>, spare: u8) {
  (strokes, settings) = (strokes_of(sketches), with_budget(1 + Int(spare)))
  fitted = fit(strokes, settings)
  for drawn in strokes {
    expect fitted.dropped.has(drawn)
      != fitted.plan.frame.points.any(point => point.beam == drawn.color)
  }
}

fn points_needed(strokes: [Stroke]) -> Budget {
  found = plan(strokes, with_budget(65535)) else panic("sketches are small")
  found.frame.points.size
}

test "deleting the listed strokes gives the same frame, and the last had to go" (
  sketches: List<Sketch>,
  spare: u8,
) {
  strokes = strokes_of(sketches)

  // A budget that's only just too small keeps many strokes, which can be joined in many ways.
  for budget in [1 + Int(spare), max(points_needed(strokes) - Int(spare), 1)] {
    settings = with_budget(budget)
    fitted = fit(strokes, settings)
    by_hand = fit(strokes.filter(drawn => not fitted.dropped.has(drawn)), settings)
    expect by_hand.dropped.is_empty() and by_hand.plan == fitted.plan

    if fitted.dropped.last() is some(last) {
      with_last = strokes.filter(drawn => drawn == last or not fitted.dropped.has(drawn))
      expect plan(with_last, settings) is none
    }
  }
}

test "strokes that fit by themselves lose nothing to less important ones" (
  sketches: List<Sketch>,
  pieces: List<Few>,
  least: Few,
) {
  strokes = strokes_of(sketches) + rail(pieces.map(importance => Int(importance)))
  major = strokes.filter(drawn => drawn.importance >= least)
  fitted = fit(strokes, with_budget(points_needed(major)))
  expect fitted.dropped.all(gone => gone.importance < least)
}

fn fits_alone(drawn: Stroke, settings: Settings) -> Bool { fit([drawn], settings).kept == [drawn] }

// Each stroke only just fits alone in one of these, and is only just too long in another.
fn borderline_budgets(strokes: [Stroke]) -> Set<Budget> {
  Set.of(strokes.flat_map(drawn => [points_needed([drawn]), points_needed([drawn]) - 1]))
}

type Sketches = List<Sketch> where it.size <= 8

test "a frame is dark only if each of its most important strokes is too long" (sketches: Sketches) {
  strokes = strokes_of(sketches)
  highest = strokes.map(drawn => drawn.importance).max()
  for budget in borderline_budgets(strokes) {
    settings = with_budget(budget)
    if strokes.any(drawn => drawn.importance == highest and fits_alone(drawn, settings)) {
      expect fit(strokes, settings).plan.frame.points.any(point => point.beam is not none)
    }
  }
}

// With a budget of 1, every stroke is too long, so they're all listed by length.
fn shortest_first(strokes: [Stroke]) -> List<Stroke> { fit(strokes, with_budget(1)).dropped }

test "among equals, what's too long goes first, and the rest as if it weren't drawn" (
  sketches: Sketches,
) {
  strokes =
    strokes_of(sketches.map(sketch => Sketch { ..sketch, importance: sketch.importance / 2 }))
  for budget in borderline_budgets(strokes) {
    settings = with_budget(budget)
    var order = List<Stroke>()
    for importance in -1..=1 {
      equals = strokes.filter(drawn => drawn.importance == importance)
      order.extend(shortest_first(equals).filter(drawn => not fits_alone(drawn, settings)))
      order.extend(shortest_first(equals.filter(drawn => fits_alone(drawn, settings))))
    }

    listed = fit(strokes, settings).dropped
    expect listed == order[..listed.size]
  }
}

test "strokes that fit by themselves lose nothing to equals that are too long" (
  sketches: Sketches,
  pieces: List<Few>,
  least: Few,
  count: Few,
) {
  drawing = strokes_of(sketches) + rail(pieces.map(importance => Int(importance)))
  major = drawing.filter(drawn => drawn.importance >= least)
  settings = with_budget(points_needed(major))
  zigzag = List.filled_by(99, i => (if i % 2 == 0 { -30000 } else { 30000 }, 9000 + i))
  too_long = List.filled(count + 3, stroke(zigzag, "zigzag", least))
  if major.all(drawn => fits_alone(drawn, settings)) {
    expect fit(drawing + too_long, settings).kept == major
  }
}

// The lines from each end of a stroke to the ends that it touches, in its color.
fn bridges(strokes: [Stroke], gap: Int) -> List<Line> {
  ends = strokes.flat_map(drawn => [(drawn.first(), drawn.color), (drawn.last(), drawn.color)])
  ends
    .flat_map(((from, color)) => ends.map(((to, _)) => Line { from, to, color }))
    .filter(line => line.from.distance(line.to) <= F64(gap))
}

test "kept doodles are lit in their colors, as closely as is reported, and nothing else is" (
  drawing: Doodles,
  rig: Rig,
) {
  strokes = doodles.strokes_of(drawing, rig.gap, color_count: each(1, 2, 256))
  var settings = rig.settings()

  // Each budget is a little too small for the frame before, which coarsens and then drops.
  for _ in 0..4 {
    fitted = fit(strokes, settings)
    edges = fitted.kept.flat_map(drawn => edges_of(drawn.line, drawn.color))
    moves = lit_moves(fitted.plan.frame)
    straying = fitted.plan.coarsened_by else F64(settings.detail.fine)
    expect straying <= F64(settings.detail.coarse)

    // A point and the middle of a line are each rounded, along both axes.
    expect covers(moves, edges, straying + 2.2)
    expect covers(edges + bridges(fitted.kept, rig.gap), moves, straying + 2.2)
    settings.projector.budget = max(fitted.plan.frame.points.size * 19 / 20, 1)
  }
}

test "no lit move touches a zone, however doodles are joined, coarsened and dropped" (
  drawing: Doodles,
  rig: Rig,
  patches: Patches,
  place: u8,
) {
  whole = doodles.strokes_of(drawing, rig.gap, color_count: each(1, 256))
  vertices = whole.flat_map(drawn => drawn.line) + [geometry.home]

  // Each zone is beside a vertex, where a chord or a joint could stray into it.
  var settings = rig.settings(), scale = each(1, 8)
  for index, patch in patches {
    middle = vertices[(7 * index + place) % vertices.size]
    settings.projector.zones.push(patch.zone("zone", scale, middle) else continue)
  }

  venue = settings.projector.zones
  pieces =
    whole.flat_map(drawn => cutting.cut(drawn.line, venue).map(line => Stroke { ..drawn, line }))
  for _ in 0..4 {
    fitted = fit(pieces, settings)
    moves = lit_moves(fitted.plan.frame)
    for move in moves {
      expect venue.all(zone => venues.distance(zone, move.from, move.to) > 0.0)
    }

    straying = fitted.plan.coarsened_by else F64(settings.detail.fine)
    edges = fitted.kept.flat_map(drawn => edges_of(drawn.line, drawn.color))
    expect covers(moves, edges, straying + 2.2)
    settings.projector.budget = max(fitted.plan.frame.points.size * 9 / 10, 1)
  }
}

// What the ripples' course takes in chords of 4,700 units, with a point more for each chord and
// room for `spare` ripples to be left as they are. Such a chord is within both limits for any of
// them.
fn room_for(ripples: Ripples, spare: Int, max_step: Int, coarse: Int) -> Settings {
  projector = Projector { budget: 65535, max_step }
  var settings = Settings { projector, gap: 16, detail: Detail { fine: 16, coarse } }
  sides = samples.rounded((ripples.course.length / 4700.0).ceil())
  course = List.filled_by(sides + 1, i => {
    ripples.course.place(F64(i) / F64(sides), 0.0, ripples.heading)
  })

  plain = plan([stroke(course)], settings) else panic("it's short")
  ripple = 8 + (ripples.spacing + 4 * ripples.height) / max_step
  settings.projector.budget = plain.frame.points.size + sides + spare * ripple
  settings
}

test "ripples that the limits allow to be smoothed cost no stroke" (ripples: Ripples) {
  (max_step, coarse) = each((1500, 512), (200, 512), (100_000, 512), (1500, 65535))

  // A chord can't start or end on a tall ripple's crest, so more of those may be left.
  count = samples.rounded(ripples.course.length) / ripples.spacing
  spare = if ripples.height <= 200 { 3 } else { 3 + count / 2 }
  expect fit([stroke(ripples.pairs())], room_for(ripples, spare, max_step, coarse)).dropped
    .is_empty()
}

test "tall ripples are smoothed from their middle, even if they start on a crest" {
  (course, spacing, quarter) = (each(Course.all), each(150, 700), each(4, 25))
  ripples = Ripples {
    course,
    wave: :sine,
    height: 340,
    spacing,
    quarter,
    start: quarter,
    heading: 0,
  }

  expect fit([stroke(ripples.pairs())], room_for(ripples, 3, 1500, 512)).dropped.is_empty()
}

test "the search for a start doesn't fall into step with the ripples" {
  (course, quarter, start) = each((Course.half_ring, 3, 1), (Course.line, 4, 2))
  ripples = Ripples { course, wave: :sine, height: 338, spacing: 150, quarter, start, heading: 0 }
  expect fit([stroke(ripples.pairs())], room_for(ripples, 3, 200, 512)).dropped.is_empty()
}
