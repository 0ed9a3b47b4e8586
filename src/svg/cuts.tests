// What zones leave of a shape.
import ../drawing { Cut, Drawing }
import ../samples { positions, stroke }
import ../venues { box }
import ../zones { Zone }
import ./document { read }
import ./sources { on_page }

pub fn hall() -> List<Zone> {
  [box((-10, 0), (10, 32767), "pole"), box((90, -99), (200, 99), "desk")]
}

test "each piece that's left is a part of its shape, with its color and importance" {
  found = on_page("<path id='a' data-importance='2' d='M100 0h9 M150 -5H-50'/>", hall())
  expect found == Drawing {
    strokes: [
      stroke([(87, 5), (13, 5)], "part 1 of path #a on line 1", 2),
      stroke([(-13, 5), (-50, 5)], "part 2 of path #a on line 1", 2),
    ],
    cuts: [Cut { name: "path #a on line 1", zones: ["pole", "desk"], is_removed: false }],
  }
}

test "a circle that loses one stretch is one stroke, however its ends are rounded" {
  (radius, y) = (each("50", "50.5"), each("0", "0.5", "-0.5"))
  found =
    on_page("<circle id='a' r='{radius}' cy='{y}' transform='rotate({each(0..360)})'/>", hall())
  expect found.strokes.map(drawn => drawn.name) == ["circle #a on line 1"]
}

test "a closed shape has a piece for each stretch that the page or a zone takes" {
  found = on_page("<rect x='-50' y='-50' width='100' height='40000'/>", hall())
  expect found.strokes.map(drawn => drawn.line) == [
    positions([(-50, -32767), (-50, 50), (-13, 50)]),
    positions([(13, 50), (50, 50), (50, -32767)]),
  ]
}

test "a zone takes a dot, but nothing that's unlit, hidden or off the page" {
  expect on_page("<path id='a' d='M0 -5z' stroke-linecap='round'/>", hall())
    == Drawing { cuts: [Cut { name: "path #a on line 1", zones: ["pole"], is_removed: true }] }

  body = each("<path d='M0 -5z'/>", "<line x2='3' stroke='#000'/>", "<line x2='3' display='none'/>")
  expect on_page(body, hall()) == on_page(body)

  short_page = "<svg viewBox='-32767 -50 65534 100'><path stroke='red' d='M-50 0V-90H50V0'/></svg>"
  expect read(short_page, [box((-10, 60), (10, 999))]) == read(short_page)
}

test "a speck keeps its number among the parts, and doesn't save a shape from being removed" {
  found = on_page("<path id='a' d='M100 0h9 M0 -5z M50 0z'/>", hall())
  expect found.cuts == [Cut { name: "path #a on line 1", zones: ["desk"], is_removed: true }]
  expect found.omissions.map(left => left.name)
    == ["part 1 of path #a on line 1", "part 2 of path #a on line 1"]
}
