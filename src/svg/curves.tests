fn is_near(a: Vector, b: Vector) -> Bool { (a - b).length() < 0.001 }

test "an arc's flags choose among the four arcs between two points" (
  is_large: Bool,
  is_clockwise: Bool,
) {
  (from, to) = (vec2(10.0, 0.0), vec2(0.0, 10.0))
  arc = Arc { radii: vec2(10.0, 10.0), tilt_degrees: 0.0, is_large, is_clockwise, to }.curves(
    from,
    Placement {},
  )
  center = if is_large == is_clockwise { vec2(10.0, 10.0) } else { vec2(0.0, 0.0) }
  expect is_near(arc[0].from, from) and is_near(arc[arc.size - 1].to, to)
  expect arc.all(curve => ((curve.halves().0.to - center).length() - 10.0).abs() < 0.001)
  expect (arc.size > 4) == is_large
}

test "a tilted ellipse that's too small grows to reach the arc's end" {
  to = vec2(0.0, 20.0)
  arc = Arc { radii: vec2(2.0, 1.0), tilt_degrees: 90.0, is_large: false, is_clockwise: true, to }
  halfway = arc.curves(vec2(0.0, -20.0), Placement {})[1].to
  expect is_near(halfway, vec2(10.0, 0.0))
}

test "a quadratic curve reaches halfway to its control point" {
  curve = quadratic(vec2(0.0, 0.0), vec2(3.0, 6.0), vec2(6.0, 0.0))
  expect is_near(curve.halves().1.from, vec2(3.0, 3.0))
}
