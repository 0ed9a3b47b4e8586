// The command line.
import cli
import ./chords { Detail, Tolerance }
import ./flipping { Flip }
import ./ilda
import ./joining { Gap }
import ./planning { Settings }
import ./projector { Budget, Degrees, Dwell, Projector }
import ./stepping { StepLimit }
import ./zones { Zone }

// Turns SVG drawings, one for each frame, into the points that a laser projector traces, and lists
// what was sacrificed to fit them. Distances are in ILDA units, of which the field is 65,536 wide.
pub data Options {
  frames: Frames,
  out: cli.File,  // where to save the frames: NAME.ild, NAME.csv, or NAME.html to preview
  budget: Budget,  // points in each frame
  max_step: StepLimit,  // the farthest that consecutive points may be apart
  zones: ZoneFiles,  // the places that light must never reach, one on each line: NAME X,Y X,Y ...
  tolerance: Tolerance = 16,  // how far a curve may stray when there's room
  max_tolerance: Tolerance = 512,  // how far it may stray before strokes are dropped
  join_gap: Gap = 16,  // ends that are this near are joined
  // the least turn that's sharp, in degrees
  corner_angle: Degrees = projector.default_corner_angle,
  corner_dwell: Dwell = projector.default_dwell,  // lit repeats at a sharp corner or a line's end
  jump_dwell: Dwell = projector.default_dwell,  // dark repeats after a jump
  no_padding: Bool,  // don't fill frames up to the budget with dark points
  flip_x: Bool,  // swap left and right, as for a rear screen (zones stay where they are)
  flip_y: Bool,  // swap top and bottom (give both for a projector that hangs upside down)
} where tolerance <= max_tolerance, "--tolerance is above --max-tolerance"

pub Options is cli.Cli {
  frames as "FRAME", out as "-o --out", zones as "--zones FILE"
}

pub type Frames = List<cli.File> where 1 <= it.size <= ilda.max_frames

// Any other option takes its last value, but here that would silently lose the first file's zones.
pub type ZoneFiles = List<cli.File> where it.size <= 1, "can only be given once"

pub fn Options.flip(self) -> Flip { Flip { x: @flip_x, y: @flip_y } }

pub fn Options.settings(self, venue: [Zone]) -> Settings {
  Settings {
    projector: Projector {
      budget: @budget,
      max_step: @max_step,
      corner_angle: @corner_angle,
      corner_dwell: @corner_dwell,
      jump_dwell: @jump_dwell,
      zones: venue,
    },
    gap: @join_gap,
    detail: Detail { fine: @tolerance, coarse: @max_tolerance },
  }
}
