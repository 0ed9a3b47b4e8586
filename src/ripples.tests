// Rippled lines and curves to generate.
import math { tau }
import vectors { vec2 }
import ./doodles { Heading }
import ./samples { rounded }

pub data Ripples {
  course: Course,
  wave: Wave,
  height: Height,    // each way
  spacing: Spacing,  // from one ripple to the next
  quarter: Quarter,  // vertices in a quarter of a ripple
  start: Quarter,    // how many of them are left out before the first
  heading: Heading,
}

pub type Height = Int where 20 <= it <= 350
pub type Spacing = Int where 150 <= it <= 1500
pub type Quarter = Int where 1 <= it <= 30

pub table Course | length: F64 | degrees: F64 {
  line           | 20_000.0    | 0.0
  bow            | 30_000.0    | 30.0
  half_ring      | 94_000.0    | 180.0
}

pub type Wave = sine | zigzag | two_tones | swelling

pub fn Ripples.pairs(self) -> List<(Int, Int)> {
  count = rounded(@course.length / F64(@spacing) * 4.0 * F64(@quarter))
  List.filled_by(count + 1, i => {
    share = F64(i) / F64(count)
    angle = tau * F64(i + @start) / F64(4 * @quarter)
    @course.place(share, F64(@height) * @wave.level(angle, share), @heading)
  })
}

// From -1 to 1.
fn Wave.level(self, angle: F64, share: F64) -> F64 {
  match self {
    :sine => angle.sin()
    :zigzag => angle.sin().asin() * 4.0 / tau
    :two_tones => 0.7 * angle.sin() + 0.3 * (7.0 * angle).sin()
    :swelling => angle.sin() * (0.55 + 0.45 * (20.0 * share).sin())
  }
}

pub fn Course.place(self, share: F64, aside: F64, heading: Int) -> (Int, Int) {
  turn = (@degrees * (share - 0.5)).to_radians()
  flat = if @degrees == 0.0 {
    vec2(@length * (share - 0.5), aside)
  } else {
    radius = @length / @degrees.to_radians()
    vec2(turn.sin(), turn.cos()) * (radius + aside)
      - vec2(0.0, radius * (@degrees / 2.0).to_radians().cos())
  }

  at = flat.rotate(vec2(F64(heading).to_radians().cos(), F64(heading).to_radians().sin()))
  (rounded(at.x), rounded(at.y))
}
