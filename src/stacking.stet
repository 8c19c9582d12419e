// Stacks bands on the baseline that makes them wobble least.
//
// Wobble is Byron and Wattenberg's "weighted wiggle": the squared slope of each band's middle,
// times the band's thickness, added up over every band and step. Here it's eight times that, which
// keeps it a whole number.

// Each band has a thickness at each point, and none is negative.
pub spec fn are_bands(bands: [List<Int>], points: Int) -> Bool {
  every band in bands {
    band.size == points and every value in band { value >= 0 }
  }
}

// The wobble in the step up to `point`, if the baseline goes up by `rise` in that step.
pub spec fn step_wobble(bands: [List<Int>], point: Int, rise: Int) -> Int {
  top = bands.last() else return 0
  below = bands[..bands.size - 1]
  slope = 2 * (rise + below.sum(band => growth(band, point))) + growth(top, point)
  step_wobble(below, point, rise) + weight(top, point) * slope * slope
}

spec fn growth(band: [Int], point: Int) -> Int {
  (band.get(point) else 0) - (band.get(point - 1) else 0)
}

spec fn weight(band: [Int], point: Int) -> Int {
  (band.get(point) else 0) + (band.get(point - 1) else 0)
}

pub spec fn is_calmest_rise(bands: [List<Int>], point: Int, rise: Int) -> Bool {
  every other: Int {
    step_wobble(bands, point, rise) <= step_wobble(bands, point, other)
  }
}

// The lowest point of the parabola through three rises. `least_wobble` proves that it's the
// calmest.
spec fn calmest_rise(bands: [List<Int>], point: Int) -> Int {
  up = step_wobble(bands, point, 1)
  down = step_wobble(bands, point, -1)
  weights = (up + down - 2 * step_wobble(bands, point, 0)) / 8
  if weights <= 0 {
    0
  } else {
    (weights - (up - down) / 8 - point % 2).floor_div(2 * weights)
  }
}

pub spec fn calmest_wobble(bands: [List<Int>], points: Int) -> Int {
  range_list(1, points).sum(point => step_wobble(bands, point, calmest_rise(bands, point)))
}

// Returns the edges of the bands, from the bottom up. Band i lies between edges i and i + 1.
pub fn edges(bands: [List<Int>], points: Size) -> List<List<Int>> {
  require every band in bands { band.size == points }
  proved require are_bands(bands, points)
  claim result.size == bands.size + 1
  claim every edge in result { edge.size == points }

  // Bands neither overlap nor leave gaps, and each keeps its thickness.
  claim every at in 0..bands.size {
    every point in 0..points {
      result[at + 1][point] - result[at][point] == bands[at][point]
    }
  }

  // No other baseline wobbles less, in any step.
  claim every point in 1..points {
    is_calmest_rise(bands, point, result[0][point] - result[0][point - 1])
  }

  var stacked: List<List<Int>> = [baseline(bands, points)]
  for at, band in bands {
    above = List.filled_by(points, point => stacked[at][point] + band[point])
    stacked.push(above)
  }

  stacked
}

// The wobble of the stack on its best baseline.
pub fn least_wobble(bands: [List<Int>], points: Size) -> i128 {
  proved require are_bands(bands, points)
  claim result == calmest_wobble(bands, points)
    and every point in 1..points { is_calmest_rise(bands, point, calmest_rise(bands, point)) }

  var total: i128 = 0
  for point in 1..points { total += calmest_step(bands, point).wobble }

  total
}

fn baseline(bands: [List<Int>], points: Size) -> List<Int> {
  proved require are_bands(bands, points)
  claim result.size == points
  claim every point in 1..points {
    is_calmest_rise(bands, point, result[point] - result[point - 1])
  }

  var line = List.filled(points, 0)
  for point in 1..points {
    line[point] = line[point - 1] + calmest_step(bands, point).rise
  }

  line
}

// How far the baseline goes up in one step, and the wobble that's left.
type Step { rise: Int, wobble: i128 }

// The wobble is a parabola in the rise. It's lowest where the baseline falls by the weighted mean
// of the slopes that the bands would have on a flat one.
fn calmest_step(bands: [List<Int>], point: Int) -> Step {
  proved require point >= 1 and every band in bands {
    point < band.size and band[point - 1] >= 0 and band[point] >= 0
  }

  claim result.rise == calmest_rise(bands, point) and is_calmest_rise(bands, point, result.rise)
  claim result.wobble == step_wobble(bands, point, result.rise)

  var rise_below = 0, weights: i128 = 0, moment: i128 = 0, if_flat: i128 = 0
  for done, band in bands {
    invariant rise_below == bands[..done].sum(below => growth(below, point))
    invariant weights >= 0 and (weights > 0 or moment == 0)
    invariant every rise: Int {
      step_wobble(bands[..done], point, rise)
        == if_flat + 4 * rise * moment + 4 * rise * rise * weights
    }

    slope = i128(2 * rise_below + band[point] - band[point - 1])
    thickness = i128(band[point] + band[point - 1])
    weights += thickness
    moment += thickness * slope
    if_flat += thickness * slope * slope
    rise_below += band[point] - band[point - 1]
  }

  prove step_wobble(bands, point, 0) == if_flat
  prove step_wobble(bands, point, 1) == if_flat + 4 * moment + 4 * weights
  prove step_wobble(bands, point, -1) == if_flat - 4 * moment + 4 * weights
  if weights == 0 { return Step { rise: 0, wobble: if_flat } }

  // Halves round up and down by turns, or the stream would drift.
  rise = (weights - moment - point % 2).floor_div(2 * weights)
  prove every other: Int { 0 <= (other - rise) * (moment + (other + rise) * weights) } by {
    nearest_is_lowest(weights, moment, rise, other)
  }

  Step { rise: Int(rise), wobble: if_flat + 4 * rise * (moment + rise * weights) }
}

proof fn nearest_is_lowest(weights: Int, moment: Int, rise: Int, other: Int) {
  require weights > 0, -weights <= moment + 2 * rise * weights <= weights
  claim 0 <= (other - rise) * (moment + (other + rise) * weights)
}

// Changing a rise by any part of the way to a calmer one adds no wobble.
pub proof fn calmer_on_the_way(
  bands: [List<Int>],
  points: Int,
  point: Int,
  from: Int,
  rise: Int,
  calmer: Int,
) {
  require are_bands(bands, points)
  require step_wobble(bands, point, calmer) <= step_wobble(bands, point, from)
  require min(from, calmer) <= rise <= max(from, calmer)
  claim step_wobble(bands, point, rise) <= step_wobble(bands, point, from)

  wobble_is_convex(bands, point, min(from, calmer), rise, max(from, calmer))
}

proof fn wobble_is_convex(bands: [List<Int>], point: Int, low: Int, rise: Int, high: Int) {
  require low <= rise <= high, every band in bands { weight(band, point) >= 0 }
  claim (high - low) * step_wobble(bands, point, rise)
    <= (high - rise) * step_wobble(bands, point, low)
      + (rise - low) * step_wobble(bands, point, high)

  if bands.last() is some(top) {
    spec below = bands[..bands.size - 1]
    spec if_flat = 2 * below.sum(band => growth(band, point)) + growth(top, point)
    wobble_is_convex(below, point, low, rise, high)
    square_is_convex(weight(top, point), if_flat, low, rise, high)
  }
}

// The same for one band, whose weight is `w`, and whose slope on a flat baseline is `c`.
proof fn square_is_convex(w: Int, c: Int, low: Int, rise: Int, high: Int) {
  require w >= 0, low <= rise <= high
  claim (high - low) * (w * (2 * rise + c) * (2 * rise + c))
    <= (high - rise) * (w * (2 * low + c) * (2 * low + c))
      + (rise - low) * (w * (2 * high + c) * (2 * high + c))
}
