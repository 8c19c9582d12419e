// Lays the bands out in pixels. The origin is the stream's top left corner, and y runs down.
import ./ordering
import ./scaling { height }
import ./smoothing
import ./stacking
import ./survey { Survey }

const usual_width = 1200.0
const narrowest_chapter = 2.0
const usual_points = 900  // Enough that straight lines between them look like curves.

pub data Stream {
  width: F64,
  height: F64,
  chapters: Size,
  steps: Int,         // In each chapter.
  bands: List<Band>,  // From the bottom up.
}

// `who` is a position in the survey's characters, and the edges have a y for each point.
pub data Band { who: Int, top: List<F64>, bottom: List<F64> }

pub fn lay_out(found: Survey, blend: Size) -> Stream {
  require every character in found.characters { character.counts.size == found.labels.size }

  chapters = found.labels.size
  steps = max(usual_points.ceil_div(chapters), 2)
  points = chapters * steps + 1
  mentioned = List
    .filled_by(found.characters.size, who => who)
    .filter(who => found.characters[who].total() > 0)
  shapes = mentioned.map(who => smoothing.thickness(found.characters[who].counts, steps, blend))
  order = ordering.calm_order(shapes, points)
  edges = scaling.to_pixels(stacking.edges(order.map(at => shapes[at]), points), points)
  Stream {
    width: max(usual_width, F64(chapters) * narrowest_chapter),
    height,
    chapters,
    steps,
    bands: List.filled_by(order.size, at => {
      Band { who: mentioned[order[at]], top: edges[at + 1], bottom: edges[at] }
    }),
  }
}

pub fn Stream.point_x(self, point: Int) -> F64 { @width * F64(point) / F64(@chapters * @steps) }

// The left edge of the chapter at this position.
pub fn Stream.chapter_x(self, chapter: Int) -> F64 { @point_x(chapter * @steps) }

// The highest and the lowest that the stream gets between `left` and `right`.
pub fn Stream.extent(self, left: F64, right: F64) -> (F64, F64) {
  last_point = @chapters * @steps
  first = (left / @point_x(1)).floor().to_int_clamped(0, last_point)
  last = (right / @point_x(1)).ceil().to_int_clamped(0, last_point)
  var top = @height, bottom = 0.0
  for point in first..=last {
    top = min(top, @bands[@bands.size - 1].top[point])
    bottom = max(bottom, @bands[0].bottom[point])
  }

  (top, bottom)
}

pub fn Band.thickness(self, point: Int) -> F64 { @bottom[point] - @top[point] }

// The first and last point of each piece of the band that has any thickness.
pub fn Band.pieces(self) -> List<(Int, Int)> {
  var found = List<(Int, Int)>(), first = 0
  for point in 1..@top.size {
    if @thickness(point) > 0.0 and point < @top.size - 1 { continue }
    if @thickness(point - 1) > 0.0 { found.push((first, point)) }
    first = point
  }

  found
}

// A length or a coordinate, as the SVG has it.
pub fn px(length: F64) -> Text { length.to_fixed(2).without_trailing_zeros() }
