// Fits a name into the roomiest part of its band: the place where it could be written largest.
import ./lettering
import ./stream { Band, Stream }

const smallest_size = 9.0
const largest_size = 32.0

// These are in font sizes.
pub const line_height = 1.2
const side_padding = 0.25

// How much larger a name has to get to be worth breaking in two.
const gain_from_breaking = 1.25

// A character's name as the picture writes it. `x` and `y` are the middle of the text.
pub data NameTag { lines: List<Text>, x: F64, y: F64, size: F64 }

pub data Area { left: F64, right: F64, top: F64, bottom: F64 }

pub fn Area.overlaps(self, other: Area) -> Bool {
  @left < other.right and other.left < @right and @top < other.bottom and other.top < @bottom
}

pub fn NameTag.area(self) -> Area {
  half_width = padded_width(@lines) * @size / 2.0
  half_height = F64(@lines.size) * line_height * @size / 2.0
  Area {
    left: @x - half_width,
    right: @x + half_width,
    top: @y - half_height,
    bottom: @y + half_height,
  }
}

// Returns none if the name would be too small to read.
pub fn inside(flow: Stream, band: Band, name: Str) -> NameTag? {
  var best = roomiest(flow, band, [name])
  if two_lines(name) is some(lines) {
    broken = roomiest(flow, band, lines)
    gain = if best.size < smallest_size { 1.0 } else { gain_from_breaking }
    if broken.size > best.size * gain { best = broken }
  }

  if best.size < smallest_size { none } else { best }
}

// Tries each span of points. The band's edges are straight between points, so a box that clears
// every point in its span is inside the band.
fn roomiest(flow: Stream, band: Band, lines: [Text]) -> NameTag {
  text_width = padded_width(lines)
  text_height = F64(lines.size) * line_height
  var size = 0.0, x = 0.0, y = 0.0
  for first in 0..band.top.size {
    var ceiling = band.top[first], floor = band.bottom[first]
    for last in first + 1..band.top.size {
      ceiling = max(ceiling, band.top[last])
      floor = min(floor, band.bottom[last])
      by_height = (floor - ceiling) / text_height
      if by_height <= size { break }  // A wider span is no taller.
      fitting = min(by_height, flow.point_x(last - first) / text_width)
      if fitting > size {
        size = fitting
        x = (flow.point_x(first) + flow.point_x(last)) / 2.0
        y = (ceiling + floor) / 2.0
      }
    }
  }

  NameTag { lines, x, y, size: min(size, largest_size) }
}

// Breaks a name at the space that leaves it narrowest.
fn two_lines(name: Str) -> List<Text>? {
  var choices = List<List<Text>>()
  for at, byte in name.bytes {
    if byte == ' ' { choices.push([name[..at], name[at + 1..]]) }
  }

  choices.min_by(lines => padded_width(lines))
}

fn padded_width(lines: [Text]) -> F64 {
  var widest = 0.0
  for line in lines { widest = max(widest, lettering.width(line, 1.0)) }
  widest + 2.0 * side_padding
}
