import ./flattening

fn outline_of(source: Str) -> List<Subpath> {
  element = elements.parse(source)
  shape = Shape.from_name(element.name) else panic("it's a shape")
  outline(shape, element, vec2(200.0, 100.0), Placement {})
}

test "each shape is the path that SVG says it is" {
  for (shape, path) in [
    ("<line x1='1' x2='50%' y2='50%'/>", "M1 0 L100 50"),
    ("<polyline points='0,0 5,0 5,5'/>", "M0 0 H5 V5"),
    ("<polygon points='0,0 5,0 5,5'/>", "M0 0 H5 V5 z"),
    ("<rect x='1' y='2' width='30' height='40'/>", "M1 2 h30 v40 h-30 z"),
    (
      "<rect width='90' height='20' rx='30'/>",
      "M0 10 a30 10 0 0 1 30 -10 h30 a30 10 0 0 1 0 20 h-30 a30 10 0 0 1 -30 -10",
    ),
    ("<circle cx='5' r='50'/>", "M55 0 a50 50 0 0 1 -100 0 a50 50 0 0 1 100 0"),
    ("<ellipse cy='5' rx='50' ry='20'/>", "M50 5 a50 20 0 0 1 -100 0 a50 20 0 0 1 100 0"),
    ("<circle r='0'/>", ""),
    ("<rect width='5'/>", ""),
    ("<polygon/>", ""),
  ] {
    reach = vec2(999.0, 999.0)
    expect outline_of(shape).flat_map(subpath => flattening.flatten(subpath, reach))
      == path_data.parse(path).flat_map(subpath => flattening.flatten(subpath, reach))
  }
}

expect outline_of("<circle r='-1'/>") fails Invalid { message: "r is negative" }
expect outline_of("<polyline points='1 2 3'/>") fails Invalid { .. }
