// Keeps the stream from sliding so far up or down that it's only a thin ribbon on the page.
//
// On the calmest baseline, the stream's middle drifts. Leveling keeps the same share of that drift
// at every point, so each step lies between the calmest one and that of a centered stream.
import ./scaling
import ./stacking { are_bands, step_wobble }

const whole = 1 << 16

type Share = Int where 0 <= it <= whole

// At its thickest, a stream with these edges fills at least two thirds of the height that it spans.
pub spec fn fills_its_height(bottom: [Int], top: [Int]) -> Bool {
  bottom.size == top.size and any thickest in 0..top.size {
    every high in top {
      every low in bottom { 3 * (top[thickest] - bottom[thickest]) >= 2 * (high - low) }
    }
  }
}

// No step wobbles more than it would if the stream were centered on a level line, in whole units.
pub spec fn is_as_calm_as_centered(bands: [List<Int>], bottom: [Int], top: [Int]) -> Bool {
  bottom.size == top.size and every point in 1..top.size {
    step_wobble(bands, point, bottom[point] - bottom[point - 1])
      <= step_wobble(bands, point, centered_rise(bottom, top, point))
  }
}

spec fn centered_rise(bottom: [Int], top: [Int], point: Int) -> Int {
  if not 0 < point < min(bottom.size, top.size) { return 0 }
  (top[point - 1] - bottom[point - 1]) / 2 - (top[point] - bottom[point]) / 2
}

// Returns the edges of the bands, from the bottom up, leveled as much as the stream needs.
pub fn edges(bands: [List<Int>], points: Size) -> List<List<Int>> {
  proved require points > 0 and are_bands(bands, points)
  claim result.size == bands.size + 1
  claim every edge in result { edge.size == points }

  // Each band keeps its place in the stack, and its thickness.
  claim every at in 0..bands.size {
    every point in 0..points {
      result[at + 1][point] - result[at][point] == bands[at][point]
    }
  }

  claim fills_its_height(result[0], result[bands.size])
  claim is_as_calm_as_centered(bands, result[0], result[bands.size])

  // A stream that needs no leveling gets none.
  spec unleveled = stacking.edges(bands, points)
  claim if fills_its_height(unleveled[0], unleveled[bands.size]) { result == unleveled }

  calmest = stacking.edges(bands, points)
  (bottom, top) = (calmest[0], calmest[bands.size])
  proof top_is_above_bottom(calmest, points)
  if is_full(bottom, top) { return calmest }

  middle = List.filled_by(points, point => bottom[point] + (top[point] - bottom[point]) / 2)
  share = largest_share(bottom, top, middle)
  proof stays_calm(bands, bottom, top, middle, share)
  calmest.map(edge => leveled(edge, middle, share))
}

// With none of its drift the stream is centered, so it fills all of its height.
fn largest_share(bottom: [Int], top: [Int], middle: [Int]) -> Share {
  proved require middle.size > 0 and is_middle(middle, bottom, top)
  claim fills_its_height(moved(bottom, middle, result), moved(top, middle, result))

  proof centered_fills_its_height(moved(bottom, middle, 0), moved(top, middle, 0))
  var enough: Share = 0, too_much: Share = whole
  while too_much - enough > 1 {
    // The search only settles on a share that's known to be enough, however the rounding falls.
    invariant fills_its_height(moved(bottom, middle, enough), moved(top, middle, enough))

    share = (enough + too_much) / 2
    if is_full(leveled(bottom, middle, share), leveled(top, middle, share)) {
      enough = share
    } else {
      too_much = share
    }
  }

  enough
}

// Moves an edge along with the stream's middle, which keeps `share` of its drift.
fn leveled(edge: [Int], middle: [Int], share: Share) -> List<Int> {
  proved require edge.size == middle.size
  claim result == moved(edge, middle, share)

  List.filled_by(
    edge.size,
    point => edge[point] - middle[point] + (middle[point] * share).floor_div(whole),
  )
}

fn is_full(bottom: [Int], top: [Int]) -> Bool {
  proved require bottom.size == top.size and top.size > 0
  claim result == fills_its_height(bottom, top)

  highest = top.max() else panic("an edge has points")
  lowest = bottom.min() else panic("an edge has points")
  any point in 0..top.size { 3 * (top[point] - bottom[point]) >= 2 * (highest - lowest) }
}

// The rest is for the proofs.

spec fn is_middle(middle: [Int], bottom: [Int], top: [Int]) -> Bool {
  middle.size == bottom.size == top.size and every point in 0..middle.size {
    bottom[point] <= top[point]
      and middle[point] == bottom[point] + (top[point] - bottom[point]) / 2
  }
}

// What `leveled` returns, in numbers that can't overflow.
spec fn moved(edge: [Int], middle: [Int], share: Int) -> [Int] {
  range_list(0, min(edge.size, middle.size)).map(
    point => (edge.get(point) else 0)
      - (middle.get(point) else 0)
      + kept(middle.get(point) else 0, share)
  )
}

spec fn kept(drift: Int, share: Int) -> Int { (drift * share).floor_div(whole) }

proof fn top_is_above_bottom(stack: [List<Int>], points: Int) {
  require scaling.is_stack(stack, points)
  claim every point in 0..points { stack[0][point] <= stack[stack.size - 1][point] }

  if stack.size > 1 { top_is_above_bottom(stack[..stack.size - 1], points) }
}

proof fn centered_fills_its_height(bottom: [Int], top: [Int]) {
  require bottom.size == top.size and top.size > 0
  require every point in 0..top.size { bottom[point] <= 0 <= top[point] + bottom[point] <= 1 }
  claim fills_its_height(bottom, top)

  spec thickest = thickest_point(bottom, top)
  prove every high in top {
    every low in bottom { high - low <= top[thickest] - bottom[thickest] }
  }
}

spec fn thickest_point(bottom: [Int], top: [Int]) -> Int {
  claim if 0 < top.size <= bottom.size {
    0 <= result < top.size
      and every point in 0..top.size { top[point] - bottom[point] <= top[result] - bottom[result] }
  }

  if not 1 < top.size <= bottom.size { return 0 }
  last = top.size - 1
  best = thickest_point(bottom, top[..last])
  if top[last] - bottom[last] > (top.get(best) else 0) - (bottom.get(best) else 0) {
    last
  } else {
    best
  }
}

proof fn stays_calm(bands: [List<Int>], bottom: [Int], top: [Int], middle: [Int], share: Share) {
  require is_middle(middle, bottom, top), are_bands(bands, top.size)
  require every point in 1..top.size {
    stacking.is_calmest_rise(bands, point, bottom[point] - bottom[point - 1])
  }

  spec line = moved(bottom, middle, share)
  claim is_as_calm_as_centered(bands, line, moved(top, middle, share))

  prove every point in 1..top.size {
    step_wobble(bands, point, line[point] - line[point - 1])
      <= step_wobble(bands, point, centered_rise(bottom, top, point))
  } by {
    keeps_part_of_a_step(middle[point - 1], middle[point], share)
    stacking.calmer_on_the_way(
      bands,
      top.size,
      point,
      centered_rise(bottom, top, point),
      line[point] - line[point - 1],
      bottom[point] - bottom[point - 1],
    )
  }
}

proof fn keeps_part_of_a_step(from: Int, to: Int, share: Share) {
  claim min(to - from, 0) <= kept(to, share) - kept(from, share) <= max(to - from, 0)
}
