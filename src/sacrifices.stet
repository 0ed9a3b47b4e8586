// Words what each frame gave up.
import ./drawing { Omission }
import ./fitting { Fit }

// Returns a line for each sacrifice.
pub fn list(omissions: [Omission], fitted: Fit) -> List<Text> {
  var lines = omissions.map(omission => "left out {omission.name}: {omission.reason.words}")
  for stroke in fitted.dropped {
    lines.push("dropped {stroke.name}, of importance {stroke.importance}")
  }

  if fitted.plan.coarsened_by is some(distance) {
    lines.push("coarsened curves by up to {distance.ceil()} units")
  }

  if fitted.kept.is_empty() and not lines.is_empty() {
    lines.push("nothing is left, so the frame is dark")
  }

  lines
}
