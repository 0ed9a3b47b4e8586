expect parse(" ").is_empty() and parse("M 1 1").is_empty()
expect parse("M1 2 L3 4") == [[curves.line(vec2(1.0, 2.0), vec2(3.0, 4.0))]]
expect parse("M0 0 H1 M5 5 H6 V6").map(subpath => subpath.size) == [1, 2]

test "each short form means the same as its long one" {
  for (short, long) in [
    ("m1 1 2 0 0 2", "M1 1 L3 1 L3 3"),
    ("M1 1 h2 v2 H0 V5", "M1 1 L3 1 L3 3 L0 3 L0 5"),
    ("M1 1 H3 z l0 4", "M1 1 L3 1 L1 1 M1 1 L1 5"),
    ("M1 1 H3 Z m1 1 h1", "M1 1 L3 1 L1 1 M2 2 L3 2"),
    ("M1 1 c0 1 1 2 2 2 s2 1 2 2", "M1 1 C1 2 2 3 3 3 C4 3 5 4 5 5"),
    ("M0 0 q3 3 6 0 t6 0 6 0", "M0 0 Q3 3 6 0 Q9 -3 12 0 Q15 3 18 0"),
    ("M0 0 Q3 3 6 0 S8 8 9 9", "M0 0 Q3 3 6 0 C6 0 8 8 9 9"),
    ("M1 1a5 5 0 014-2", "M1 1 A5,5 0 0,1 5,-1"),
    ("M0 0 A0 5 0 0 0 4 4", "M0 0 L4 4"),
  ] {
    expect parse(short) == parse(long)
  }
}

expect parse("L1 1") fails Invalid { message: "a path has to start with M" }
expect parse("M1 1 L2 z") fails Invalid { message: "expected a number at \"z\"" }
expect parse("M1 1 x") fails Invalid { message: "\"x\" isn't a path command" }
expect parse("M1 1 z 2") fails Invalid { message: "\"2\" isn't a path command" }
expect parse("M1 1 A1 1 0 2 0 3 3") fails Invalid { message: "an arc's flag has to be 0 or 1" }
