// Writes ILDA's image data transfer format, in its format 5: two dimensions and true color.
import colors
import ./tracing { Frame, Point }

pub const max_frames = 65535

const format_code: u8 = 5
const last_point_bit: u8 = 0x80
const blanking_bit: u8 = 0x40

// `index` counts from 0.
pub fn section(frame: Frame, index: u16, frame_count: u16) -> List<u8> {
  claim result.size == 32 + 8 * frame.points.size
  claim 256 * Int(result[24]) + result[25] == frame.points.size
  claim every i, point in frame.points { holds_point(result, 32 + 8 * i, point) }

  var bytes = header(u16(frame.points.size), index, frame_count)
  for place, point in frame.points {
    invariant bytes.size == 32 + 8 * place

    bytes.extend(record(point, is_last: place == frame.points.size - 1))
  }

  bytes
}

// A file ends with a section that has no points.
pub fn ending(frame_count: u16) -> List<u8> { header(0, 0, frame_count) }

// Whether a reader finds the point's position, blanking and color in the record at `start`.
pub spec fn holds_point(bytes: [u8], start: Int, point: Point) -> Bool {
  0 <= start <= bytes.size - 8
    and signed(bytes[start], bytes[start + 1]) == point.at.x
    and signed(bytes[start + 2], bytes[start + 3]) == point.at.y
    and (Int(bytes[start + 4]) / 64 % 2 == 1) == (point.beam is none)
    and [bytes[start + 7], bytes[start + 6], bytes[start + 5]] == match point.beam {
      some(color) => [color.red(), color.green(), color.blue()]
      none => [0, 0, 0]
    }
}

pub spec fn signed(high: u8, low: u8) -> Int {
  256 * (if high < 128 { Int(high) } else { Int(high) - 256 }) + low
}

fn header(point_count: u16, index: u16, frame_count: u16) -> List<u8> {
  claim result.size == 32 and 256 * Int(result[24]) + result[25] == point_count

  var bytes = copy "ILDA".bytes
  bytes.extend([0, 0, 0, format_code])
  bytes.extend("frame   laserize")  // The frame's name and its maker's have 8 bytes each.
  bytes.put_be16(point_count)
  bytes.put_be16(index)
  bytes.put_be16(frame_count)
  bytes.extend([0, 0])  // the projector's number, and a reserved byte
  bytes
}

fn record(point: Point, is_last: Bool) -> [u8; 8] {
  claim holds_point(result, 0, point)

  [x_high, x_low] = u16.wrap(point.at.x).be_bytes()
  [y_high, y_low] = u16.wrap(point.at.y).be_bytes()
  var status: u8 = if is_last { last_point_bit } else { 0 }
  if point.beam is none { status |= blanking_bit }

  // Some players go by the color and some by the blanking bit, so a dark point has both.
  color = point.beam else colors.rgb(0, 0, 0)
  [x_high, x_low, y_high, y_low, status, color.blue(), color.green(), color.red()]
}
