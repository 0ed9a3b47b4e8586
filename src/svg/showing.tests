// Whether a shape is lit, listed as left out, or hidden.
import ../drawing { Drawing }
import ../samples { stroke }
import ./sources { Styling, Warp, on_page, spelled }

test "what the designer can't see isn't drawn or listed" {
  expect on_page(
    each(
      "<defs><line x2='3'/></defs><style/>",
      "<g display='none'><line x2='3'/><text/></g>",
      "<line x2='3' visibility='hidden'/>",
      "<line x1='40000' x2='50000'/>",
    )
  ) == Drawing {}
}

test "what can't be traced is listed" {
  found = on_page("<use/><line x2='3' stroke='none'/><line x2='3' stroke='#000'/><line/>")
  expect found.strokes.is_empty()
  expect found.omissions.map(left => left.reason) == [:not_a_shape, :no_stroke, :black, :no_length]
}

expect on_page("<line stroke-linecap='round'/>").strokes
  == [stroke([(0, 0)], "line on line 1, column 55")]

test "a stroke of no width isn't lit" {
  expect on_page("<line x2='3' stroke-width='0'/>").strokes.is_empty()
}

test "a shape that's scaled to nothing isn't lit or listed" {
  expect on_page("<circle r='9' stroke-linecap='round' transform='scale({each("0", "1 0")})'/>")
    == Drawing {}
}

test "a shape that an important declaration hides isn't lit" {
  hidden = each("display:none !IMPORTANT", "display:none!important; display:inline")
  expect on_page("<line x2='3' style='{hidden}'/>") == Drawing {}
}

test "a shape whose visibility is reset isn't lost" {
  expect on_page("<line x2='3' style='visibility:{each("initial", "unset")}'/>").strokes.size == 1
}

// Whether an element switches an inherited property on or off, and how it's written.
type Switch = inherits | on | off | off_in_style

data Layer { color: Switch, width: Switch, visibility: Switch, opacity: Switch, warp: Warp }
type Layers = List<Layer> where 1 <= it.size <= 4

fn Layer.attributes(self) -> Text {
  switches = [
    (@color, "stroke", "blue", "none"),
    (@width, "stroke-width", ".001em", "0.0px"),
    (@visibility, "visibility", "visible", "hidden"),
    (@opacity, "stroke-opacity", ".5", "0"),
  ]

  stylings = switches.filter_map(((switch, property, on, off)) => match switch {
    :on => Styling { property, value: on, spelling: :attribute }
    :off => Styling { property, value: off, spelling: :attribute }
    :off_in_style => Styling { property, value: off, spelling: :declaration }
    :inherits => none
  })

  "transform='{@warp.transform}' {spelled(stylings)}"
}

// The innermost element that sets a property decides it.
fn is_on(switches: [Switch]) -> Bool {
  switches.last_where(switch => switch is not :inherits) is none | some(:on)
}

test "a line is lit just if SVG would paint it, whatever groups it's in" (layers: Layers) {
  // Most layers switch something off, so the line is also tried with less that could hide it.
  plain = Layer { color: :on, width: :on, visibility: :on, opacity: :on, warp: :unmoved }
  last = layers[layers.size - 1]
  own = each(last, plain, Layer { ..plain, width: last.width }, Layer { ..plain, warp: last.warp })
  groups = layers[..layers.size - 1]
  found = on_page(
    groups.map(group => "<g {group.attributes()}>").join("")
      + "<line x2='300' stroke-linecap='round' {own.attributes()}/>"
      + "</g>".repeat(groups.size)
  )

  all = groups + [own]
  is_shown = all.all(layer => layer.warp.has_area) and is_on(all.map(layer => layer.visibility))
  is_painted = is_on(all.map(layer => layer.color))
    and is_on(all.map(layer => layer.width))
    and is_on(all.map(layer => layer.opacity))
  expect found.strokes.size == Int(is_shown and is_painted)
  expect found.omissions.size == Int(is_shown and not is_painted)
}
