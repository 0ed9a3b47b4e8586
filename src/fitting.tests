import ./projector { Budget }
import ./samples { Few, Sketch, circle, stroke, strokes_of, with_budget }

fn dropped(strokes: [Stroke], budget: Budget) -> Text {
  fit(strokes, with_budget(budget)).dropped.map(gone => gone.name).join(" ")
}

fn ring_and_tick() -> List<Stroke> {
  [stroke(circle(1000.0), "ring", 1), stroke([(9000, 0), (9500, 0)], "tick")]
}

test "a curve is coarsened before a minor stroke is dropped" {
  fitted = fit(ring_and_tick(), with_budget(65))
  expect fitted.dropped.is_empty() and fitted.plan.coarsened_by is not none
}

test "the points that a dropped stroke frees go back to the curves" {
  expect dropped(ring_and_tick(), 45) == "tick"
  expect fit(ring_and_tick(), with_budget(45)).plan.coarsened_by is some(moved) and moved <= 8.0
}

test "a major stroke that can never fit takes the minor ones with it" {
  strokes = [stroke([(-30000, 0), (30000, 0)], "horizon", 1), stroke([(0, 9)], "dot")]
  expect dropped(strokes, 50) == "dot horizon"
  expect fit(strokes, with_budget(50)).plan.frame.points.size == 1
}

test "the beam goes dark where a dropped stroke had joined two others" {
  strokes = [
    stroke([(-500, 0), (-100, 0)], "left", 1),
    stroke([(-100, 0), (0, 30000), (100, 0)], "spike"),
    stroke([(100, 0), (500, 0)], "right", 1),
  ]

  points = fit(strokes, with_budget(40)).plan.frame.points
  expect dropped(strokes, 40) == "spike"
  expect every i in 1..points.size {
    points[i].beam is none or points[i - 1].at.x * points[i].at.x > 0
  }
}

// A straight line in short pieces. It's cheap to draw whole, and each gap in it costs a jump.
fn rail(importances: [Int]) -> List<Stroke> {
  List.filled_by(importances.size, index => {
    stroke([(100 * index, 0), (100 * index + 100, 0)], "piece-{index}", importances[index])
  })
}

test "a line that fits whole, but not with gaps, loses nothing to a spark" {
  line = rail([2, 1, 2, 1, 2, 1, 2])
  expect dropped(line, 15) == ""
  expect dropped(line + [stroke([(0, 900)], "spark")], 15) == "spark"
}

test "a line of 20 importances is kept whole, however many lesser ones there are" {
  line = rail(List.filled_by(40, index => 1 + index * 7 % 20))
  sparks = List.filled_by(each(1, 30), index => stroke([(index, 9000)], "spark", -index))
  expect fit(sparks + line, with_budget(points_needed(line))).kept == line
}

test "the strokes that aren't lit are the ones listed" (sketches: List<Sketch>, spare: u8) {
  (strokes, settings) = (strokes_of(sketches), with_budget(1 + Int(spare)))
  fitted = fit(strokes, settings)
  for drawn in strokes {
    expect fitted.dropped.has(drawn)
      != fitted.plan.frame.points.any(point => point.beam == drawn.color)
  }
}

fn points_needed(strokes: [Stroke]) -> Budget {
  found = plan(strokes, with_budget(65535)) else panic("sketches are small")
  found.frame.points.size
}

test "deleting the listed strokes gives the same frame, and the last had to go" (
  sketches: List<Sketch>,
  spare: u8,
) {
  strokes = strokes_of(sketches)

  // A budget that's only just too small keeps many strokes, which can be joined in many ways.
  for budget in [1 + Int(spare), max(points_needed(strokes) - Int(spare), 1)] {
    settings = with_budget(budget)
    fitted = fit(strokes, settings)
    by_hand = fit(strokes.filter(drawn => not fitted.dropped.has(drawn)), settings)
    expect by_hand.dropped.is_empty() and by_hand.plan == fitted.plan

    if fitted.dropped.last() is some(last) {
      with_last = strokes.filter(drawn => drawn == last or not fitted.dropped.has(drawn))
      expect plan(with_last, settings) is none
    }
  }
}

test "strokes that fit by themselves lose nothing to less important ones" (
  sketches: List<Sketch>,
  pieces: List<Few>,
  least: Few,
) {
  strokes = strokes_of(sketches) + rail(pieces.map(importance => Int(importance)))
  major = strokes.filter(drawn => drawn.importance >= least)
  fitted = fit(strokes, with_budget(points_needed(major)))
  expect fitted.dropped.all(gone => gone.importance < least)
}
