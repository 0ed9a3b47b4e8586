import ./doodles { Heading }
import ./svg/document
import ./projector { Budget }
import ./samples { stroke, with_budget }
import ./venues { box }

fn ranked(strokes: [Stroke], budget: Budget = 1000) -> Text {
  minor_first(strokes, tiers_of(strokes, with_budget(budget)), with_budget(budget))
    .map(index => strokes[index].name)
    .join(" ")
}

test "importance counts before length" {
  expect ranked([
    stroke([(0, 1)], "dot", 1),
    stroke([(0, 2), (900, 2)], "long"),
    stroke([(0, 3), (90, 3)], "short"),
    stroke([(0, 4), (9000, 4)], "backdrop", -1),
  ]) == "backdrop short long dot"
}

test "like figures go in the order they were drawn" {
  expect ranked([stroke([(0, 0), (each(899, 901), 0)], "a"), stroke([(0, 9), (900, 9)], "b")])
    == "a b"
}

test "touching strokes count as one figure, and go from one end" {
  expect ranked([
    stroke([(100, 0), (200, 0)], "middle"),
    stroke([(0, 0), (100, 0)], "left"),
    stroke([(200, 0), (300, 0)], "right"),
    stroke([(0, 9), (200, 9)], "lone"),
  ]) == "lone left middle right"
}

test "a stroke that's too long goes first, and no longer holds a figure together" {
  strokes = [
    stroke([(-900, 0), (-100, 0)], "left"),
    stroke([(-100, 0), (0, 30000), (100, 0)], "spike"),
    stroke([(100, 0), (200, 0)], "right"),
    stroke([(0, 9), (400, 9)], "lone"),
  ]

  expect ranked(strokes) == "lone left spike right"
  expect ranked(strokes, budget: 40) == "spike right lone left"
}

test "strokes that a zone parts don't count as one figure" {
  strokes = [stroke([(-900, 0), (-9, 0)]), stroke([(9, 0), (99, 0)]), stroke([(9, 90), (400, 90)])]
  var settings = Settings { ..with_budget(1000), gap: 20 }
  expect minor_first(strokes, tiers_of(strokes, settings), settings) == [2, 0, 1]

  settings.projector.zones = [box((-1, -9), (1, 9))]
  expect minor_first(strokes, tiers_of(strokes, settings), settings) == [1, 2, 0]
}

// Each is about 1 across.
table Motif | edges: Str {
  dash      | "M0 0h1"
  square    | "M0 0h1v1h-1z"
  sides     | "M0 0h1 M1 0v1 M0 1h1 M0 0v1"
  ring      | "M0 0a.5 .5 0 0 0 1 0a.5 .5 0 0 0-1 0"
  swirl     | "M0 0C3 0-1 1 1 1"
  fork      | "M0 0h1 M1 0l.1 .1 M1 0l.3-.6"
  window    | "M0 0h.5 M.5 0h.5 M0 1h.5 M.5 1h.5 M0 0v1 M.5 0v1 M1 0v1"
  dense     | "M0 0" + "h.0005".repeat(2000)
}

// A copy's offset, in hundredths of a unit, and its turn in degrees.
data Pose { x: u16, y: u16, turn: Heading }
type Poses = List<Pose> where 2 <= it.size <= 4
type Power = Int where 9 <= it <= 12

// One unit of this page is one of the field's. The copies are too far apart to touch.
fn copies(motif: Motif, sizes: [F64], poses: [Pose]) -> List<Stroke> {
  shapes = List.filled_by(poses.size, i => {
    (x, y) = (F64(poses[i].x) / 100.0 + 14000.0 * F64(i) - 21000.0, F64(poses[i].y) / 100.0)
    moves = "translate({x} {y}) rotate({poses[i].turn}) scale({sizes[i]})"
    "<path id='{i}' transform='{moves}' d='{motif.edges}'/>"
  })

  document.read(
    "<svg viewBox='-32767 -32767 65534 65534' stroke='red'>{shapes.join("")}</svg>"
  ).strokes
}

// The copy that each stroke belongs to, in the order in which they'd be dropped.
fn copies_in_order(strokes: [Stroke]) -> List<Int> {
  ranked(strokes).split('#').filter_map(rest => rest.cut(' ').0.to_int())
}

// The size at which the whole motif is this long.
fn size_for(motif: Motif, length: F64) -> F64 {
  strokes = copies(motif, [2000.0], [Pose { x: 0, y: 0, turn: 0 }])
  2000.0 * length / (F64(strokes.sum(drawn => drawn.length)) / 1000.0)
}

test "copies go in the file's order, wherever they lie and however they're turned" (
  motif: Motif,
  poses: Poses,
  power: Power,
) {
  size = size_for(motif, 2.0.powi(power) - each(0.0, 1.0, 1.5, 2.0, 100.0))

  // An editor that moves a copy's points rounds them, which changes its size a little.
  error = each(0.0, 0.002)
  sizes = poses.map(pose => size * (1.0 + error * F64(pose.x % 3) - error))
  expect copies_in_order(copies(motif, sizes, poses)).is_sorted()
}

test "a clearly shorter figure goes first, however many lengths lie between" (start: u8, step: u8) {
  lengths = List.filled_by(200, i => 3000 + Int(start) - i * (1 + Int(step) % 14))
  strokes = List.filled_by(200, i => stroke([(0, 9 * i), (lengths[i], 9 * i)], "{lengths[i]}"))
  order = ranked(strokes).words().filter_map(name => name.to_int())
  expect every later in 0..200 {
    every earlier in 0..later { 10 * order[earlier] < 23 * order[later] }
  }
}
