// The style of an element with the attributes `inner`, in a group with the attributes `outer`.
fn nested(outer: Str, inner: Str) -> Style? {
  group = try Style {}.of_child(elements.parse("<g {outer}/>"))
  group.of_child(elements.parse("<path {inner}/>"))
}

fn beam(outer: Str, inner: Str) -> Color? { (try nested(outer, inner)).beam() }

expect beam("", "") is none and beam("stroke='red'", "stroke='none'") is none
expect beam("stroke='red'", each("", "stroke='inherit'")) == colors.rgb(255, 0, 0)
expect beam("stroke='currentColor' color='red'", "color='#00F'") == colors.rgb(0, 0, 255)

expect beam("", "style='fill:none; /* ; */ stroke : lime !important;' stroke='red'")
  == colors.rgb(0, 255, 0)

expect beam("", "stroke='url(#fade)'") fails Invalid { .. }

test "opacities multiply, but a stroke's own replaces its group's" {
  expect beam(
    "opacity='.5' stroke-opacity='0'",
    "stroke='#c80000' opacity='50%' stroke-opacity='.5'",
  ) == colors.rgb(25, 0, 0)
}

expect nested("style='display:none' mask='url(#m)'", "display='inline'") is none
expect nested("visibility='hidden'", "")?.visibility == :hidden
expect nested("visibility='hidden'", "visibility='visible'")?.visibility == :shown

expect nested("data-importance='3'", "")?.importance == 3
expect nested("data-importance='3'", "data-importance='-1'")?.importance == -1
expect nested("", "data-importance='high'") fails Invalid { .. }

test "what would hide or move a line is refused" {
  expect nested(
    "",
    each(
      "clip-path='url(#c)'",
      "stroke-dasharray='4 2'",
      "style='d:path()'",
      "style='transform:scale(2)'",
    ),
  ) fails Invalid { .. }
  expect nested("transform='scale(2)'", "style='stroke-dasharray:none'") is not none
}

test "what isn't a width leaves the group's in force" {
  width = "stroke-width='{each("null", "-1", "")}'"
  expect nested("", width)?.width == :shown
  expect nested("stroke-width='0%'", width)?.width == :hidden
}

table Visibility | word: Str {
  visible        | "visible"
  initial        | "INITIAL"
  hidden         | "hidden"
  collapse       | "collapse"
  inherit        | "inherit"
  unset          | "unset"
  revert         | "revert"
}

table Mark | words: Str {
  unmarked | ""
  tight    | "!important"
  loud     | " !IMPORTANT "
  spaced   | " ! important"
}

test "the last important declaration wins, or else the last one, or else the attribute" (
  attribute: Visibility,
  declarations: List<(Visibility, Mark)>,
  is_group_visible: Bool,
) {
  style = declarations.map(((value, mark)) => "visibility:{value.word}{mark.words}").join(";")
  important = declarations.filter(((_, mark)) => mark is not :unmarked)
  winner = (declarations + important).last()?.0 else attribute
  group = if is_group_visible { "" } else { "visibility='hidden'" }
  is_visible = match winner {
    :visible | :initial => true
    :hidden | :collapse => false
    :inherit | :unset | :revert => is_group_visible
  }

  expect nested(group, "visibility='{attribute.word}' style='{style}'")?.visibility
    == if is_visible { :shown } else { :hidden }
}

// CSS can set these in place of the attributes that shapes are read from.
test "a shape's geometry is refused in its style, and accepted as an attribute" {
  (shape, names) = each(
    ("circle", "cx cy r"),
    ("ellipse", "cx cy rx ry"),
    ("rect", "x y width height rx ry"),
    ("path", "d transform"),
  )

  for name in names.words() {
    expect Style {}.of_child(elements.parse("<{shape} {name}='5'/>")) == Style {}
    expect Style {}.of_child(elements.parse("<{shape} style='{name}:5'/>")) fails Invalid { .. }
  }
}

test "what's refused is refused under each of its names" {
  name = each("mask", "mask-image", "clip-path", "transform", "offset", "offset-path")
  declaration = "{each("", "-webkit-")}{name}: url(#a){each(Mark.all).words}"
  expect nested("", "style='{declaration}'") fails Invalid { .. }
}
