import ./projector { Budget }
import ./samples { circle, stroke, with_budget }

fn listed(budget: Budget, omissions: [Omission] = [], cuts: [Cut] = []) -> Text {
  strokes = [stroke(circle(1000.0), "ring", 1), stroke([(9000, 0), (9500, 0)], "tick")]
  list(omissions, cuts, fitting.fit(strokes, with_budget(budget))).join("; ")
}

expect listed(200) == ""

expect listed(200, [Omission { name: "sky", reason: :no_stroke }])
  == "left out sky: it has no stroke"

expect listed(45) == "dropped tick, of importance 0; coarsened curves by up to 8 units"

expect listed(9)
  == "dropped tick, of importance 0; dropped ring, of importance 1; nothing is left, so the frame is dark"

test "cuts come after what's left out, and before what's dropped" {
  cuts = [
    Cut { name: "sun", zones: ["crowd", "desk"], is_removed: false },
    Cut { name: "spark", zones: ["desk"], is_removed: true },
  ]

  expect listed(45, [Omission { name: "sky", reason: :no_stroke }], cuts)
    == "left out sky: it has no stroke; cut sun, to keep out of crowd, desk; "
      + "removed spark, to keep out of desk; dropped tick, of importance 0; "
      + "coarsened curves by up to 8 units"
}
