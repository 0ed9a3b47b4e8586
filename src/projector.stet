// What a projector can do, where it mustn't shine, and how much its mirrors need to settle.
import ./flipping { Flip }
import ./stepping { StepLimit }
import ./zones { Zone }

// An ILDA frame counts its points in 16 bits.
pub type Budget = Int where 1 <= it <= 65535
pub type Dwell = Int where 0 <= it <= 65535
pub type Degrees = Int where 1 <= it <= 180

pub const default_corner_angle = 50
pub const default_dwell = 3

pub data Projector {
  budget: Budget,
  max_step: StepLimit,
  corner_angle: Degrees = default_corner_angle,
  corner_dwell: Dwell = default_dwell,  // lit repeats at a sharp corner, and at a figure's end
  jump_dwell: Dwell = default_dwell,    // dark repeats before the beam comes on
  zones: List<Zone> = [],
}

pub fn Projector.flipped(self, flip: Flip) -> Projector {
  Projector { ..self, zones: @zones.map(zone => zone.flipped(flip)) }
}

pub fn Projector.is_sharp(self, turn_degrees: F64) -> Bool { turn_degrees >= F64(@corner_angle) }

pub proof fn flips_back(projector: Projector, flip: Flip) {
  claim projector.flipped(flip).flipped(flip) == projector

  prove every zone in projector.zones { zone.flipped(flip).flipped(flip) == zone }
}
