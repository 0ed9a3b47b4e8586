import vectors { vec2 }
import ./path_data
import ./values { Invalid }

fn lines_of(path: Str, reach: F64 = 100.0) -> List<Polyline> {
  flatten(path_data.parse(path)[0], vec2(reach, reach)).map(piece => piece.line)
}

fn flattened(path: Str) -> Text {
  lines_of(path).map(line => line.map(at => "{at.x},{at.y}").join(" ")).join(" | ")
}

expect flattened("M0 0 H50.4 V49.6") == "0,0 50,0 50,50"
expect flattened("M5 5 z") == "5,5"
expect flattened("M-100 100 H100") == "-100,100 100,100"
expect flattened("M-900 0 H900") == "-100,0 100,0"
expect flattened("M0 0 H1e14") fails Invalid { .. }

test "a line that leaves the page and comes back is cut in two" {
  expect flattened("M0 0 L200 20 L0 40") == "0,0 100,10 | 100,30 0,40"
}

test "nothing is left of a line that misses the page, or only touches it" {
  expect flattened(
    each("M0 200 H50", "M0 300 L300 0", "M100 0 H200", "M200 0 C1e12 0 1e12 1e12 200 9")
  ) == ""
}

test "a circle's lines stay within two units of it" {
  [line] = lines_of("M30000 0 A30000 30000 0 1 1 0 -30000", 32767.0) else panic("it's on the page")
  for i in 1..line.size {
    expect line[i].distance(geometry.home) < 30002.0
    expect geometry.home.distance_squared_to_line(line[i - 1], line[i]).sqrt() > 29998.0
  }
}

test "no position is off the page" (numbers: [i16; 8]) {
  scale = each(0.01, 1.0, 1e8)
  words = numbers.map(number => "{F64(number) * scale}")
  for line in lines_of("M{words[..2].join(" ")} C{words[2..].join(" ")} z") {
    expect line.all(at => at.x.abs() <= 100 and at.y.abs() <= 100)
  }
}

type Corners = List<(i8, i8)> where 3 <= it.size <= 6

test "a closed outline is cut only at the page's edge, wherever it starts" (corners: Corners) {
  words = corners.map(((x, y)) => "{x} {y}")
  pieces = List.filled_by(words.size, start => {
    lines_of("M{(words[start..] + words[..start]).join(" ")} z", 70.5)
  })

  if corners.all(((x, y)) => Int(x).abs() <= 70 and Int(y).abs() <= 70) { return }
  for lines in pieces {
    expect Set.of(lines) == Set.of(pieces[0])
    for line in lines {
      expect [line[0], line[line.size - 1]].all(end => end.x.abs() == 71 or end.y.abs() == 71)
    }
  }
}
