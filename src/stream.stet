// Lays the bands out in pixels. The origin is the stream's top left corner, and y runs down.
// A stream has just the chapters that are shown, so its chapter 0 is the first of those.
import ./leveling
import ./ordering
import ./ranges { Range }
import ./scaling { height }
import ./smoothing
import ./stacking
import ./survey { Character, Survey }

const usual_width = 1200.0
const narrowest_chapter = 2.0
const usual_points = 900  // Enough that straight lines between them look like curves.

pub data Stream {
  width: F64,
  height: F64,
  chapters: Size,
  steps: Int,         // In each chapter.
  bands: List<Band>,  // From the bottom up.
}

// `who` is a position in the survey's characters, and the edges have a y for each point.
pub data Band { who: Int, top: List<F64>, bottom: List<F64> }

pub fn lay_out(found: Survey, blend: Size) -> Stream {
  require 0 <= found.shown.first
  require every character in found.characters { found.shown.last < character.counts.size }
  claim result.chapters == found.shown.size() and result.steps >= 2
  claim are_the_mentioned(found.characters, found.shown, result.bands.map(band => band.who))

  spec points = result.chapters * result.steps + 1
  claim every band in result.bands {
    band.top.size == points
      and band.bottom.size == points
      and every point in 0..points { band.top[point] <= band.bottom[point] }
  }

  // A band is shut from edge to edge of a chapter with no mentions, and open inside any other.
  claim every band in result.bands {
    every chapter, count in found.characters[band.who].counts_in(found.shown) {
      shows(band, chapter * result.steps, (chapter + 1) * result.steps, count)
    }
  }

  // The bands are their own characters' smoothed counts, stacked, scaled and in a calm order.
  spec smoothed = result.bands.map(
    band => smoothing.thickness(
      found.characters[band.who].counts_in(found.shown),
      result.steps,
      blend,
    )
  )
  spec stacked = leveling.edges(smoothed, points)
  spec scaled = scaling.to_pixels(stacked, points)
  claim every at, band in result.bands {
    identical(band.bottom, scaled[at]) and identical(band.top, scaled[at + 1])
  }

  claim is_calm(smoothed, unordered(found.characters, found.shown, result.steps, blend), points)
  claim leveling.fills_its_height(stacked[0], stacked[smoothed.size])
  claim leveling.is_as_calm_as_centered(smoothed, stacked[0], stacked[smoothed.size])

  chapters = found.shown.size()
  steps = max(usual_points.ceil_div(chapters), 2)
  (order, shapes) = calm_stack(found.characters, found.shown, steps, blend)
  Stream {
    width: max(usual_width, F64(chapters) * narrowest_chapter),
    height,
    chapters,
    steps,
    bands: bands_of(order, shapes, chapters * steps + 1),
  }
}

// Every character who's mentioned is in `order` once, and nobody else is in it.
spec fn are_the_mentioned(characters: [Character], shown: Range, order: [Int]) -> Bool {
  (every who in order { 0 <= who < characters.size }) and every who, character in characters {
    order.count_of(who) == if any count in character.counts_in(shown) { count > 0 } { 1 } else { 0 }
  }
}

// The bands of those who are mentioned, in the survey's order.
spec fn unordered(
  characters: [Character],
  shown: Range,
  steps: smoothing.Steps,
  blend: Size,
) -> [List<Int>] {
  who_is_mentioned(characters, shown)
    .map(who => smoothing.thickness(characters[who].counts_in(shown), steps, blend))
}

// The 40 is README.md's promise, so it's written here and not taken from the search.
spec fn is_calm(stacked: [List<Int>], unstacked: [List<Int>], points: Int) -> Bool {
  stacking.calmest_wobble(stacked, points) <= ordering.starting_wobble(unstacked, points)
    and if stacked.size <= 40 { ordering.is_settled(stacked, points) }
}

spec fn shows(band: Band, first: Int, last: Int, count: Int) -> Bool {
  band.top.size == band.bottom.size and every point in 0..band.top.size {
    (count > 0 or not first <= point <= last or band.top[point] == band.bottom[point])
      and (count == 0 or not first < point < last or band.top[point] < band.bottom[point])
  }
}

// Returns who has each band, from the bottom up, and each band's thickness.
fn calm_stack(
  characters: [Character],
  shown: Range,
  steps: smoothing.Steps,
  blend: Size,
) -> (List<Int>, List<List<Int>>) {
  proved require 0 <= shown.first
    and every character in characters { shown.last < character.counts.size }
  spec points = shown.size() * steps + 1
  claim are_the_mentioned(characters, shown, result.0)
  claim result.1.size == result.0.size and stacking.are_bands(result.1, points)
  claim every at, who in result.0 {
    result.1[at] == smoothing.thickness(characters[who].counts_in(shown), steps, blend)
  }

  claim is_calm(result.1, unordered(characters, shown, steps, blend), points)

  mentioned = who_is_mentioned(characters, shown)
  shapes = mentioned.map(who => smoothing.thickness(characters[who].counts_in(shown), steps, blend))
  order = ordering.calm_order(shapes, shown.size() * steps + 1)
  stacked = order.map(at => shapes[at])
  prove stacked == ordering.arranged(shapes, order)
  owners = order.map(at => mentioned[at])
  prove range_list(0, mentioned.size).map(at => mentioned.get(at) else 0) == mentioned
  (owners, stacked)
}

fn who_is_mentioned(characters: [Character], shown: Range) -> List<Int> {
  claim are_the_mentioned(characters, shown, result)

  List.filled_by(characters.size, who => who).filter(who => characters[who].total_in(shown) > 0)
}

fn bands_of(order: [Int], shapes: [List<Int>], points: Size) -> List<Band> {
  proved require points > 0 and order.size == shapes.size and stacking.are_bands(shapes, points)
  spec scaled = scaling.to_pixels(leveling.edges(shapes, points), points)
  claim result.map(band => band.who) == order
  claim every at, band in result {
    identical(band.bottom, scaled[at]) and identical(band.top, scaled[at + 1])
  }

  claim every at, band in result {
    band.top.size == points and band.bottom.size == points and every point in 0..points {
      if shapes[at][point] > 0 {
        band.top[point] < band.bottom[point]
      } else {
        band.top[point] == band.bottom[point]
      }
    }
  }

  edges = scaling.to_pixels(leveling.edges(shapes, points), points)
  List.filled_by(order.size, at => Band { who: order[at], top: edges[at + 1], bottom: edges[at] })
}

pub fn Stream.point_x(self, point: Int) -> F64 { @width * F64(point) / F64(@chapters * @steps) }

// The left edge of the chapter at this position.
pub fn Stream.chapter_x(self, chapter: Int) -> F64 { @point_x(chapter * @steps) }

// The highest and the lowest that the stream gets between `left` and `right`.
pub fn Stream.extent(self, left: F64, right: F64) -> (F64, F64) {
  last_point = @chapters * @steps
  first = (left / @point_x(1)).floor().to_int_clamped(0, last_point)
  last = (right / @point_x(1)).ceil().to_int_clamped(0, last_point)
  var top = @height, bottom = 0.0
  for point in first..=last {
    top = min(top, @bands[@bands.size - 1].top[point])
    bottom = max(bottom, @bands[0].bottom[point])
  }

  (top, bottom)
}

pub fn Band.thickness(self, point: Int) -> F64 { @bottom[point] - @top[point] }

// The first and last point of each piece of the band that has any thickness.
pub fn Band.pieces(self) -> List<(Int, Int)> {
  require @top.size == @bottom.size

  // A piece never bridges a gap, and the pieces leave out no step that starts with any thickness.
  claim every (first, last) in result {
    0 <= first < last < @top.size and every point in first + 1..last { @thickness(point) > 0.0 }
  }

  claim every point in 0..@top.size - 1 {
    if @thickness(point) > 0.0 {
      any (first, last) in result { first <= point < last }
    }
  }

  var found = List<(Int, Int)>(), first = 0
  for point in 1..@top.size {
    invariant 0 <= first < point
    invariant every inside in first + 1..point { @thickness(inside) > 0.0 }
    invariant every done in 0..first {
      if @thickness(done) > 0.0 {
        any (from, to) in found { from <= done < to }
      }
    }

    if @thickness(point) > 0.0 and point < @top.size - 1 { continue }
    if @thickness(point - 1) > 0.0 { found.push((first, point)) }
    first = point
  }

  found
}

// A length or a coordinate, as the SVG has it.
pub fn px(length: F64) -> Text { length.to_fixed(2).without_trailing_zeros() }
