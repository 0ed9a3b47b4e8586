// The basics of reading a file. Pages, names, arcs and the other subjects each have their own file.
import ../samples { stroke }
import ./sources { on_page }

test "groups pass on their transform, color and importance" {
  found = on_page("""
    <g transform="translate(100 0)" data-importance="2">
      <path id="tail" transform="scale(2)" d="M0 0 L5 5 M7 0 H9"/>
    </g>
    <line x2="3"/>
    """)

  expect found == Drawing {
    strokes: [
      stroke([(100, 0), (110, -10)], "part 1 of path #tail on line 2", 2),
      stroke([(114, 0), (118, 0)], "part 2 of path #tail on line 2", 2),
      stroke([(0, 0), (3, 0)], "line on line 4"),
    ],
  }
}

test "a line break in a path may be escaped" {
  expect on_page("<path d='M0 0&#10;&#x9;h3'/>") == on_page("<path d='M0 0 h3'/>")
}

test "a shape may have any prefix that stands for SVG" {
  expect on_page("<s:line xmlns:s='http://www.w3.org/2000/svg' x2='3'/>")
    == on_page("<line x2='3'/>")
}
