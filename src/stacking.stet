// Stacks bands on the baseline that makes them wobble least.
//
// Wobble is Byron and Wattenberg's "weighted wiggle": the squared slope of each band's middle,
// times the band's thickness, added up over every band and step.

// Returns the edges of the bands, from the bottom up. Band i lies between edges i and i + 1.
pub fn edges(bands: [List<Int>], points: Size) -> List<List<Int>> {
  require every band in bands { band.size == points }
  claim result.size == bands.size + 1
  claim every edge in result { edge.size == points }

  // Bands neither overlap nor leave gaps, and each keeps its thickness.
  claim every at in 0..bands.size {
    every point in 0..points {
      result[at + 1][point] - result[at][point] == bands[at][point]
    }
  }

  var stacked: List<List<Int>> = [baseline(bands, points)]
  for at, band in bands {
    above = List.filled_by(points, point => stacked[at][point] + band[point])
    stacked.push(above)
  }

  stacked
}

fn baseline(bands: [List<Int>], points: Size) -> List<Int> {
  claim result.size == points

  var line = List.filled(points, 0), level = 0.0
  for point in 1..points {
    level -= mean_slope(bands, point)
    line[point] = level.round().to_int() else panic("the baseline moves no more than the bands do")
  }

  line
}

// How far the bands' middles would rise on a flat baseline, in the step up to `point`. Lowering the
// baseline by this weighted mean leaves the least wobble.
fn mean_slope(bands: [List<Int>], point: Int) -> F64 {
  var rise_below = 0.0, moment = 0.0, total_weight = 0.0
  for band in bands {
    growth = F64(band[point] - band[point - 1])
    weight = F64(band[point] + band[point - 1])
    moment += weight * (rise_below + growth / 2.0)
    total_weight += weight
    rise_below += growth
  }

  if total_weight == 0.0 { 0.0 } else { moment / total_weight }
}
