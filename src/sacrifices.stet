// Words what each frame gave up.
import ./drawing { Cut, Omission, Stroke }
import ./fitting { Fit }

// Returns a line for each sacrifice.
pub fn list(omissions: [Omission], cuts: [Cut], fitted: Fit) -> List<Text> {
  // Strokes may share a name, so each has a line of its own, in the order they were dropped.
  claim every i, omission in omissions { result.get(i) == omitted_line(omission) }
  claim every i, cut in cuts { result.get(omissions.size + i) == cut_line(cut) }
  claim every i, stroke in fitted.dropped {
    result.get(omissions.size + cuts.size + i) == dropped_line(stroke)
  }

  claim if fitted.plan.coarsened_by is some(distance) { result.has(coarsened_line(distance)) }
  claim result.is_empty()
    == (omissions.is_empty()
      and cuts.is_empty()
      and fitted.dropped.is_empty()
      and fitted.plan.coarsened_by is none)

  var lines = omissions.map(omission => omitted_line(omission))
  for cut in cuts { lines.push(cut_line(cut)) }
  for stroke in fitted.dropped { lines.push(dropped_line(stroke)) }

  if fitted.plan.coarsened_by is some(distance) { lines.push(coarsened_line(distance)) }

  if fitted.kept.is_empty() and not lines.is_empty() {
    lines.push("nothing is left, so the frame is dark")
  }

  lines
}

fn omitted_line(omission: Omission) -> Text { "left out {omission.name}: {omission.reason.words}" }

fn cut_line(cut: Cut) -> Text {
  verb = if cut.is_removed { "removed" } else { "cut" }
  "{verb} {cut.name}, to keep out of {cut.zones.join(", ")}"
}

fn dropped_line(stroke: Stroke) -> Text {
  "dropped {stroke.name}, of importance {stroke.importance}"
}

fn coarsened_line(distance: F64) -> Text { "coarsened curves by up to {distance.ceil()} units" }
