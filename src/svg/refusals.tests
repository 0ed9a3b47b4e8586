// CSS, animation and entities that aren't supported, and the harmless forms that are let through.
import ./document { read }
import ./elements { Problem }
import ./sources { on_page, with_attributes }

expect on_page(each("<defs><style>a</style></defs>", "<line><animate/></line>")) fails Problem {
  ..,
}

test "CSS that isn't understood is refused" {
  expect on_page(
    each(
      "<circle r='900' style='r:5px'/>",
      "<line x2='3' style='mask-image:url(#m)'/>",
      "<h:style xmlns:h='http://www.w3.org/1999/xhtml'>line \{ display: none }</h:style>",
      "<link xmlns='http://www.w3.org/1999/xhtml' rel='stylesheet' href='a.css'/>",
    )
  ) fails Problem { .. }
}

test "a shape that an entity hides isn't lit, and one that it holds isn't lost" {
  doctype = "<!DOCTYPE svg [<!ENTITY off 'display:none'><!ENTITY tick '<line x2=\"3\"/>'>]>"
  body = each("<line x2='3' style='&off;'/>", "&tick;")
  expect read("{doctype}<svg viewBox='0 0 9 9' stroke='red'>{body}</svg>") fails Problem { .. }
}

table Dash | length: Str | is_zero: Bool {
  zero     | "0"         | true
  decimal  | ".00"       | true
  pixels   | "0PX"       | true
  share    | "0%"        | true
  exponent | "+0e3em"    | true
  whole    | "10"        | false
  tiny     | "0.001mm"   | false
}

type Dashes = List<Dash> where 1 <= it.size <= 4

test "dashes are refused just if one of their lengths isn't zero" (dashes: Dashes) {
  lengths = dashes.map(dash => dash.length).join(each(" ", ",", " ,&#10;"))
  attribute = each("stroke-dasharray='{lengths}'", "style='stroke-dasharray: {lengths} !important'")
  tag = each("svg", "g", "line")
  if dashes.all(dash => dash.is_zero) {
    expect with_attributes(attribute, tag) == with_attributes("", tag)
  } else {
    expect with_attributes(attribute, tag) fails Problem { .. }
  }
}

test "whatever could be refused is harmless when it's none, on any element" {
  name = each("transform", "clip-path", "mask", "stroke-dasharray", "rotate", "scale", "translate")
  value = each("none", " None ")
  attribute = each("{name}='{value}'", "style='{name}:{value}'")
  tag = each("svg", "g", "line", "text")
  expect with_attributes(attribute, tag) == with_attributes("", tag)
}

test "turning text is harmless, since it isn't traced, but turning anything else isn't" {
  attribute = each("rotate='5'", "rotate='5 -10,15'", "style='rotate:5deg'")
  expect with_attributes(attribute, "text") == with_attributes("", "text")
  expect with_attributes(attribute, each("svg", "g", "line")) fails Problem { .. }
}
