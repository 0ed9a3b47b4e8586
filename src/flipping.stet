// Mirrors places about the middle of the field.
import ./geometry { Position }

// `x` swaps left and right, and `y` swaps top and bottom.
pub data Flip { x: Bool = false, y: Bool = false }

pub spec fn is_image_of(image: Position, at: Position, flip: Flip) -> Bool {
  image.x == (if flip.x { -1 } else { 1 }) * at.x
    and image.y == (if flip.y { -1 } else { 1 }) * at.y
}

pub fn Flip.of_x(self, x: Int) -> Int {
  if @x { -x } else { x }
}

pub fn Flip.of_y(self, y: Int) -> Int {
  if @y { -y } else { y }
}

// -32768 has no mirror image in the field, but a page only reaches to -32767.
pub fn Flip.of(self, at: Position) -> Position { Position { x: @of_x(at.x), y: @of_y(at.y) } }

test "each flip changes its own sign" {
  at = Position { x: 1000, y: -32767 }
  expect Flip {}.of(at) == at
  expect Flip { x: true }.of(at) == Position { x: -1000, y: -32767 }
  expect Flip { y: true }.of(at) == Position { x: 1000, y: 32767 }
  expect Flip { x: true, y: true }.of(at) == Position { x: -1000, y: 32767 }
}
