// Draws frames on a web page, so that a designer can see what the projector will do.
import markup
import ./tracing { Frame }
import ./zones { Zone }

pub const opening: Html = """
  <!doctype html><meta charset="utf-8"><title>Laser frames</title>
  <style>
    body \{ background: #181818; color: #ddd; font: 14px sans-serif; margin: 16px; display: grid;
      gap: 16px; grid-template-columns: repeat(auto-fill, minmax(420px, 1fr)) }
    figure \{ margin: 0 }
    svg \{ background: black; fill: none; stroke-width: 110; stroke-linecap: round }
    .dark \{ stroke: #555; stroke-dasharray: 200 500 }
    .points \{ stroke-width: 340 }
    ul \{ color: #fb6; margin: 4px 0; padding-left: 18px }
  </style>
  """

pub fn figure(frame: Frame, title: Str, losses: [Text]) -> Html {
  var paths = List<Html>(), from = frame.points[0].at
  for run in frame.points.chunks_by(point => point.beam) {
    stops = run.map(point => "{point.at.x},{-point.at.y}")
    route: Text = "M{from.x},{-from.y} {stops.join(" ")}"
    if run[0].beam is some(color) {
      dots = stops.map(stop => "M{stop}z").join("")
      paths.push("<g stroke='{color}'><path d='{route}'/><path class='points' d='{dots}'/></g>")
    } else {
      paths.push("<path class='dark' d='{route}'/>")
    }

    from = run[run.size - 1].at
  }

  var items = List<Html>()
  for loss in losses { items.push("<li>{loss}</li>") }

  venue = frame.projector.zones
  backdrop = venue.map(zone => shading(zone)) + venue.map(zone => label(zone))
  names = venue.map(zone => zone.name).join(", ")
  key: Html = if venue.is_empty() { "" } else { "<br>Shaded zones get no light: {names}" }

  lit = frame.points.count(point => point.beam is not none)
  dark = frame.points.size - lit
  """
    <figure><svg viewBox="-33000 -33000 66000 66000">{backdrop}{paths}</svg>
    <figcaption>{title}: {lit} lit and {dark} dark{key}<ul>{items}</ul></figcaption>
    </figure>
    """
}

// Light is never filled or dashed. The dashes also show a zone that's too thin for its fill to.
fn shading(zone: Zone) -> Html {
  corners = zone.corners.map(at => "{at.x},{-at.y}").join(" ")
  """
    <polygon class='zone' points='{corners}' fill='#456' fill-opacity='.4' stroke='#567'
      stroke-dasharray='900 600'/>
    """
}

// Near the field's edge, the name runs inward so that it stays in the picture.
fn label(zone: Zone) -> Html {
  x = zone.corners.sum(at => at.x) / zone.corners.size
  y = zone.corners.sum(at => at.y) / zone.corners.size
  anchor = if x < -16000 { "start" } else if x > 16000 { "end" } else { "middle" }
  """
    <text x='{x}' y='{(600 - y).clamp(-31000, 32000)}' text-anchor='{anchor}' font-size='1800'
      fill='#89a'>{zone.name}</text>
    """
}
