// Reads a path's `d` attribute.
import scan { Scanner }
import vectors { Vec2, vec2 }
import ./curves { Arc, Cubic, Subpath }
import ./transforms { Placement, Vector }
import ./values { Invalid, read_number }

type Pen {
  to_field: Placement,
  at: Vector = Vec2 { x: 0.0, y: 0.0 },
  start: Vector = Vec2 { x: 0.0, y: 0.0 },
  handle: Handle = :absent,
  current: Subpath = [],
  finished: List<Subpath> = [],
}

// The previous command's last control point, which S and T mirror.
type Handle = absent | cubic(Vector) | quadratic(Vector)

// The curves are in the path's own units. `to_field` only says how finely to follow an arc.
pub fn parse(text: Str, to_field: Placement = Placement {}) -> List<Subpath> {
  var input = scan.new(text), pen = Pen { to_field }
  if input.skip_to_token() is not none | some('M' | 'm') {
    fail Invalid { message: "a path has to start with M" }
  }

  while input.next() is some(letter) {
    var command = letter.lower_ascii()
    is_relative = command == letter
    loop {
      pen.obey(command, if is_relative { pen.at } else { vec2(0.0, 0.0) }, edit input)
      if not values.is_at_number(edit input) or command == 'z' { break }
      if command == 'm' { command = 'l' }
    }
  }

  pen.lift()
  pen.finished
}

// Reads one set of a command's arguments, whose places are measured from `origin`.
fn Pen.obey(edit self, command: Char, origin: Vector, edit input: Scanner) {
  previous = replace(edit @handle, :absent)
  match command {
    'm' => @move_to(origin + read_pair(edit input))
    'l' => @line_to(origin + read_pair(edit input))
    'h' => @line_to(vec2(origin.x + read_number(edit input), @at.y))
    'v' => @line_to(vec2(@at.x, origin.y + read_number(edit input)))
    'c' | 's' => {
      mirrored = if previous is :cubic(control) { @at * 2.0 - control } else { @at }
      first = if command == 'c' { origin + read_pair(edit input) } else { mirrored }
      second = origin + read_pair(edit input)
      @draw(Cubic { from: @at, first, second, to: origin + read_pair(edit input) })
      @handle = :cubic(second)
    }
    'q' | 't' => {
      mirrored = if previous is :quadratic(control) { @at * 2.0 - control } else { @at }
      control = if command == 'q' { origin + read_pair(edit input) } else { mirrored }
      @draw(curves.quadratic(@at, control, origin + read_pair(edit input)))
      @handle = :quadratic(control)
    }
    'a' => {
      arc = read_arc(origin, edit input)
      @current.append(arc.curves(@at, @to_field))
      @at = arc.to
    }
    'z' => {
      @line_to(@start)
      @lift()
    }
    else => fail Invalid { message: "\"{command}\" isn't a path command" }
  }
}

fn Pen.move_to(edit self, to: Vector) {
  @lift()
  @start = to
  @at = to
}

fn Pen.line_to(edit self, to: Vector) { @draw(curves.line(@at, to)) }

fn Pen.draw(edit self, curve: Cubic) {
  @current.push(curve)
  @at = curve.to
}

fn Pen.lift(edit self) {
  if not @current.is_empty() { @finished.push(replace(edit @current, [])) }
}

fn read_pair(edit input: Scanner) -> Vector {
  x = read_number(edit input)
  vec2(x, read_number(edit input))
}

fn read_arc(origin: Vector, edit input: Scanner) -> Arc {
  Arc {
    radii: read_pair(edit input),
    tilt_degrees: read_number(edit input),
    is_large: read_flag(edit input),
    is_clockwise: read_flag(edit input),
    to: origin + read_pair(edit input),
  }
}

// A flag is one digit, and needs no separator after it.
fn read_flag(edit input: Scanner) -> Bool {
  values.skip_separators(edit input)
  if input.eat("1") { return true }
  if input.eat("0") { return false }
  fail Invalid { message: "an arc's flag has to be 0 or 1" }
}
