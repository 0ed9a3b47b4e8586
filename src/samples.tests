// Builders that the tests share.
import colors { Color }
import ./drawing { Figure, Vertex }
import ./geometry { Position }

pub const red = colors.rgb(255, 0, 0)
pub const blue = colors.rgb(0, 0, 255)

pub fn positions(pairs: [(Int, Int)]) -> List<Position> { pairs.map(((x, y)) => Position { x, y }) }

pub fn figure(pairs: [(Int, Int)], color: Color = red) -> Figure {
  positions(pairs).map(at => Vertex { at, color })
}
