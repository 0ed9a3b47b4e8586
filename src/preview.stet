// Draws frames on a web page, so that a designer can see what the projector will do.
import markup
import ./tracing { Frame }

pub const opening: Html = """
  <!doctype html><meta charset="utf-8"><title>Laser frames</title>
  <style>
    body \{ background: #181818; color: #ddd; font: 14px sans-serif; margin: 16px; display: grid;
      gap: 16px; grid-template-columns: repeat(auto-fill, minmax(420px, 1fr)) }
    figure \{ margin: 0 }
    svg \{ background: black; fill: none; stroke-width: 110; stroke-linecap: round }
    .dark \{ stroke: #555; stroke-dasharray: 200 500 }
    .points \{ stroke-width: 340 }
    ul \{ color: #fb6; margin: 4px 0; padding-left: 18px }
  </style>
  """

pub fn figure(frame: Frame, title: Str, losses: [Text]) -> Html {
  var paths = List<Html>(), from = frame.points[0].at
  for run in frame.points.chunks_by(point => point.beam) {
    stops = run.map(point => "{point.at.x},{-point.at.y}")
    route: Text = "M{from.x},{-from.y} {stops.join(" ")}"
    if run[0].beam is some(color) {
      dots = stops.map(stop => "M{stop}z").join("")
      paths.push("<g stroke='{color}'><path d='{route}'/><path class='points' d='{dots}'/></g>")
    } else {
      paths.push("<path class='dark' d='{route}'/>")
    }

    from = run[run.size - 1].at
  }

  var items = List<Html>()
  for loss in losses { items.push("<li>{loss}</li>") }

  lit = frame.points.count(point => point.beam is not none)
  """
    <figure><svg viewBox="-33000 -33000 66000 66000">{paths}</svg>
    <figcaption>{title}: {lit} lit and {frame.points.size - lit} dark<ul>{items}</ul></figcaption>
    </figure>
    """
}
