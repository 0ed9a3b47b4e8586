// Coarsening curves and smoothing ripples.
import math { tau }
import server/scenarios
import ../main { with_tool }
import ./runs { field, path, show_of }

fn polyline(id: Str, count: Int, place: fn(F64) -> (F64, F64)) -> Text {
  points = List.filled_by(count + 1, i => place(F64(i) / F64(count))).map(((x, y)) => "{x},{y}")
  "<polyline id='{id}' points='{points.join(" ")}'/>"
}

test "a finely rippled line or ring is coarsened, and not dropped" with scenarios {
  set_time_limit(120s)
  with_tool(() => {
    line = path("line", 0, "M10 50 q.25 .4 .5 0" + " t.5 0".repeat(159))
    ring = polyline("ring", 4096, share => {
      radius = 30.0 + 0.25 * (300.0 * tau * share).sin()
      (50.0 + radius * (tau * share).cos(), 50.0 + radius * (tau * share).sin())
    })

    for (shape, budget) in [(line, 600), (line, 81), (ring, 600), (ring, 132)] {
      listed = show_of([shape], "--budget {budget} --max-step 1500").list
      expect listed.starts_with("frame 1 (a.svg): coarsened curves") and listed.lines().size == 2
    }
  })
}

test "a wave is kept even if the budget allows just one chord" with scenarios {
  with_tool(() => {
    wave = polyline("wave", 400, share => {
      (4000.0 * share - 2000.0, (100.0 * (20.0 * tau * share).sin()).round())
    })

    for limit in [512, 100] {
      options = "--budget 12 --max-step 20000 --max-tolerance {limit}"
      expect show_of([wave], options, field).list == """
        frame 1 (a.svg): coarsened curves by up to 100 units
        1 frame, 1 with sacrifices

        """
    }
  })
}
