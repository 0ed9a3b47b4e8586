import ./projector { Budget }
import ./samples { stroke, with_budget }
import ./venues { box }

fn ranked(strokes: [Stroke], budget: Budget = 1000) -> Text {
  minor_first(strokes, tiers_of(strokes, with_budget(budget)), with_budget(budget))
    .map(index => strokes[index].name)
    .join(" ")
}

test "importance counts before length" {
  expect ranked([
    stroke([(0, 1)], "dot", 1),
    stroke([(0, 2), (900, 2)], "long"),
    stroke([(0, 3), (90, 3)], "short"),
    stroke([(0, 4), (9000, 4)], "backdrop", -1),
  ]) == "backdrop short long dot"
}

test "like figures go in the order they were drawn" {
  expect ranked([stroke([(0, 0), (each(899, 901), 0)], "a"), stroke([(0, 9), (900, 9)], "b")])
    == "a b"
}

test "touching strokes count as one figure, and go from one end" {
  expect ranked([
    stroke([(100, 0), (200, 0)], "middle"),
    stroke([(0, 0), (100, 0)], "left"),
    stroke([(200, 0), (300, 0)], "right"),
    stroke([(0, 9), (200, 9)], "lone"),
  ]) == "lone left middle right"
}

test "a stroke that's too long goes first, and no longer holds a figure together" {
  strokes = [
    stroke([(-900, 0), (-100, 0)], "left"),
    stroke([(-100, 0), (0, 30000), (100, 0)], "spike"),
    stroke([(100, 0), (200, 0)], "right"),
    stroke([(0, 9), (400, 9)], "lone"),
  ]

  expect ranked(strokes) == "lone left spike right"
  expect ranked(strokes, budget: 40) == "spike right lone left"
}

test "strokes that a zone parts don't count as one figure" {
  strokes = [stroke([(-900, 0), (-9, 0)]), stroke([(9, 0), (99, 0)]), stroke([(9, 90), (400, 90)])]
  var settings = Settings { ..with_budget(1000), gap: 20 }
  expect minor_first(strokes, tiers_of(strokes, settings), settings) == [2, 0, 1]

  settings.projector.zones = [box((-1, -9), (1, 9))]
  expect minor_first(strokes, tiers_of(strokes, settings), settings) == [1, 2, 0]
}
