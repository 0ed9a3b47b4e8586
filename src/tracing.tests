import ./samples { blue, figure, red }

const small = Projector { budget: 100, max_step: 10, corner_dwell: 2, jump_dwell: 1 }

// Writes a dark point in parentheses, and marks a blue one.
fn traced(figures: [Figure], projector: Projector = small, gap: Gap = 0) -> Text {
  frame = trace(figures, projector, gap) else return "over budget"
  words = frame.points.map(point => {
    at = "{point.at.x},{point.at.y}"
    if point.beam is none { "({at})" } else if point.beam == red { at } else { "{at}b" }
  })

  words.join(" ")
}

expect traced([]) == "(0,0)"

test "a line is reached in the dark, and the mirrors settle before it's lit" {
  expect traced([figure([(20, 0), (40, 0)])])
    == "(0,0) (10,0) (20,0) (20,0) 20,0 30,0 40,0 40,0 40,0 (40,0) (30,0) (20,0) (10,0) (0,0)"
}

test "a sharp corner is repeated, and a gentle one isn't" {
  expect traced([figure([(0, 0), (5, 0), (10, 1), (10, 9)])])
    .contains(" 0,0 5,0 10,1 10,1 10,1 10,9")
}

test "a turn of exactly the corner angle is sharp" {
  bend = [figure([(0, 0), (5, 0), (9, 4)])]
  expect traced(bend, Projector { ..small, corner_angle: 45 }).contains(" 0,0 5,0 5,0 5,0 9,4 ")
  expect traced(bend, Projector { ..small, corner_angle: 46 }).contains(" 0,0 5,0 9,4 ")
}

test "a corner that a gap splits into two gentle turns is repeated, once" {
  split = [figure([(0, 0), (9, 0), (12, 3), (12, 12)])]
  expect traced(split, gap: 5).contains(" 0,0 9,0 12,3 12,3 12,3 12,12 ")
  expect traced(split, gap: 4).contains(" 0,0 9,0 12,3 12,12 ")
  expect traced([figure([(0, 0), (9, 0), (10, 3), (10, 12)])], gap: 5)
    .contains(" 0,0 9,0 9,0 9,0 10,3 10,12 ")
}

test "a curve whose edges are all shorter than a gap has no corners" {
  expect traced([figure([(0, 0), (4, 0), (7, 3), (7, 7)])], gap: 5).contains(" 0,0 4,0 7,3 7,7 ")
}

test "a joint stays lit, changes color, and counts as one corner" {
  joined = figure([(0, 0), (5, 0)]) + figure([(5, 0), (5, 5)], blue)
  expect traced([joined]).contains(" 0,0 5,0 5,0 5,0 5,5b ")
}

test "the jump between two figures is dark at both ends" {
  expect traced([figure([(0, 0), (5, 0)]), figure([(25, 0), (30, 0)])])
    .contains(" 5,0 (5,0) (15,0) (25,0) (25,0) 25,0 ")
}

test "a dot is lit, and may use the very last point of the budget" {
  expect traced([figure([(3, 4)])], Projector { ..small, budget: 8 })
    == "(0,0) (3,4) (3,4) 3,4 3,4 3,4 (3,4) (0,0)"
  expect traced([figure([(3, 4)])], Projector { ..small, budget: 7 }) == "over budget"
}
