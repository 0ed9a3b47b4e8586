// Coarsening curves and smoothing ripples.
import math { tau }
import server/scenarios
import ../main { with_tool }
import ./runs { Show, field, path, show_of, write_frame }

fn polyline(id: Str, count: Int, place: fn(F64) -> (F64, F64)) -> Text {
  points = List.filled_by(count + 1, i => place(F64(i) / F64(count))).map(((x, y)) => "{x},{y}")
  "<polyline id='{id}' points='{points.join(" ")}'/>"
}

test "a finely rippled line or ring is coarsened, and not dropped" with scenarios {
  set_time_limit(120s)
  with_tool(() => {
    line = path("line", 0, "M10 50 q.25 .4 .5 0" + " t.5 0".repeat(159))
    ring = polyline("ring", 4096, share => {
      radius = 30.0 + 0.25 * (300.0 * tau * share).sin()
      (50.0 + radius * (tau * share).cos(), 50.0 + radius * (tau * share).sin())
    })

    for (shape, budget) in [(line, 600), (line, 81), (ring, 600), (ring, 132)] {
      listed = show_of([shape], "--budget {budget} --max-step 1500").list
      expect listed.starts_with("frame 1 (a.svg): coarsened curves") and listed.lines().size == 2
    }
  })
}

test "a wave is kept even if the budget allows just one chord" with scenarios {
  with_tool(() => {
    wave = polyline("wave", 400, share => {
      (4000.0 * share - 2000.0, (100.0 * (20.0 * tau * share).sin()).round())
    })

    for limit in [512, 100] {
      options = "--budget 12 --max-step 20000 --max-tolerance {limit}"
      expect show_of([wave], options, field).list == """
        frame 1 (a.svg): coarsened curves by up to 100 units
        1 frame, 1 with sacrifices

        """
    }
  })
}

// The budget has room for one chord in each of the two frames.
fn in_one_chord(first: [Text], second: [Text], options: Str = "") -> Show {
  write_frame("b.svg", second, field)
  show_of(first, "b.svg --budget 12 --max-step 20000 {options}", field)
}

test "a bend is straightened right up to --max-tolerance, and dropped beyond it" with scenarios {
  with_tool(() => {
    roofs = [100, 101].map(height => path("roof", 0, "M-2000 0L0 {-height}L2000 0"))
    show = in_one_chord([roofs[0]], [roofs[1]], "--max-tolerance 100")
    expect show.list == """
      frame 1 (a.svg): coarsened curves by up to 100 units
      frame 2 (b.svg): dropped path #roof on line 2, of importance 0
      frame 2 (b.svg): nothing is left, so the frame is dark
      2 frames, 2 with sacrifices

      """
    expect show.digest() == "b19d1e0b01c0b8f3"
  })
}

// It's centered on the field, and each ripple is 200 units long.
fn zigzag(length: Int, height: Int) -> Text {
  points = List.filled_by(length / 50 + 1, i => {
    "{50 * i - length / 2},{[0, height, 0, -height][i % 4]}"
  })

  "<polyline id='wave' points='{points.join(" ")}'/>"
}

test "ripples outlast a shorter equal just if they're within --max-tolerance" with scenarios {
  with_tool(() => {
    tick = path("tick", 0, "M-500 9000h1000")
    show = in_one_chord([zigzag(6000, 512), tick], [zigzag(6000, 513), tick])
    expect show.list == """
      frame 1 (a.svg): dropped path #tick on line 3, of importance 0
      frame 1 (a.svg): coarsened curves by up to 512 units
      frame 2 (b.svg): dropped polyline #wave on line 2, of importance 0
      2 frames, 2 with sacrifices

      """
    expect show.digest() == "28ea5512d6460526"
  })
}

test "ripples are smoothed right up to a tenth of the chord, and dropped beyond it" with scenarios {
  with_tool(() => {
    show = in_one_chord([zigzag(4000, 400)], [zigzag(4000, 401)])
    expect show.list == """
      frame 1 (a.svg): coarsened curves by up to 400 units
      frame 2 (b.svg): dropped polyline #wave on line 2, of importance 0
      frame 2 (b.svg): nothing is left, so the frame is dark
      2 frames, 2 with sacrifices

      """
    expect show.digest() == "b19d1e0b01c0b8f3"
  })
}
