// How the page fills the field, and which pages are refused.
import ../drawing { Drawing }
import ../samples { positions }
import ./document { read }
import ./elements { Problem }
import ./sources { Warp, on_page }

test "the page's longer side fills the field, and nothing is drawn past its shorter one" {
  size = each("viewBox='0,0,70,10'", "width='70px' height='10'")
  found = read("<svg {size}><path stroke='red' d='M0 0 H70 V99'/></svg>")
  expect found.strokes[0].line == positions([(-32767, 4681), (32767, 4681), (32767, -4681)])
}

test "a circle that the page's edge cuts once is one stroke" {
  expect on_page("<circle cx='-30000' r='9000'/>").strokes.map(arc => arc.name)
    == ["circle on line 1, column 55"]
}

expect read(
  each("<html/>", "<svg/>", "<svg viewBox='0 0 0 5'/>", "<svg width='1e308in' height='1'/>")
) fails Problem { .. }

test "a mirrored or cropped page isn't traced as if it were plain" {
  setup = each(
    "transform='scale(1 -1)'",
    "width='200' height='100' preserveAspectRatio='xMidYMid slice'",
    "width='200' height='100' preserveAspectRatio='none'",
  )

  expect read(
    "<svg viewBox='0 0 100 100' {setup}><path stroke='red' d='M10 10h30'/></svg>"
  ) fails Problem { .. }
}

test "a page's own transforms may cancel out, unless they overflow on the way" {
  page = "<svg viewBox='0 0 9 9' transform="
  expect read("{page}'translate(1e20) translate(-1e20)'/>") == Drawing {}
  expect read("{page}'scale(1e200 1) scale(1e-200 1)'/>") fails Problem { .. }
}

type Side = Int where 1 <= it <= 6

table Framing | attribute: Str                          | keeps_proportions: Bool {
  unstated    | ""                                      | true
  whole       | "preserveAspectRatio='xMinYMax meet'"   | true
  stretched   | "preserveAspectRatio='none'"            | false
  cropped     | "preserveAspectRatio=' xMidYMid slice'" | false
}

test "a page is traced just if it shows its whole viewBox as that's drawn" (
  view: (Side, Side),
  window: (Side, Side),
  framing: Framing,
  warp: Warp,
) {
  page = "<svg viewBox='0 0 {view.0} {view.1}'"
  line = "\n<path stroke='red' d='M0 0 L1 1'/></svg>"
  (width, height) = each((Int(window.0), Int(window.1)), (3 * view.0, 3 * view.1))
  transform = each(warp.transform, "scale(1)")
  source = "{page} width='{width}cm' height='{10 * height}mm' {framing.attribute} "
    + "transform='{transform}'>{line}"

  is_in_proportion = framing.keeps_proportions or width * view.1 == height * view.0
  if is_in_proportion and transform is "" | "scale(1)" {
    expect read(source) == read("{page}>{line}")
  } else {
    expect read(source) fails Problem { .. }
  }
}

test "a page's size may be rounded, or left to the viewer" {
  size = each("width='707' height='101'", "width='100%' height='30'", "")
  expect read("<svg viewBox='0 0 70.4 10' preserveAspectRatio='none' {size}/>") == Drawing {}
}
