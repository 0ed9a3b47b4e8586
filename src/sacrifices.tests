import ./projector { Budget }
import ./samples { circle, stroke, with_budget }

fn listed(budget: Budget, omissions: [Omission] = []) -> Text {
  strokes = [stroke(circle(1000.0), "ring", 1), stroke([(9000, 0), (9500, 0)], "tick")]
  list(omissions, fitting.fit(strokes, with_budget(budget))).join("; ")
}

expect listed(200) == ""

expect listed(200, [Omission { name: "sky", reason: :no_stroke }])
  == "left out sky: it has no stroke"

expect listed(45) == "dropped tick, of importance 0; coarsened curves by up to 8 units"

expect listed(9)
  == "dropped tick, of importance 0; dropped ring, of importance 1; nothing is left, so the frame is dark"
