// Scales the edges of a stack to the picture.
//
// The SVG gives each length to a hundredth of a pixel, so the rounding is done here, where it can
// keep a band that's thinner than that from vanishing. Such a band pushes those above it up a dot.

const dots_per_pixel = 100
const height_in_dots = 520 * dots_per_pixel
pub const height = F64(height_in_dots / dots_per_pixel)

// There's an edge, each has the same points, and none is below the one before it.
pub spec fn is_stack(edges: [List<Int>], points: Int) -> Bool {
  edges.size > 0 and (every edge in edges { edge.size == points }) and every at in 1..edges.size {
    every point in 0..points { edges[at - 1][point] <= edges[at][point] }
  }
}

// Returns the y of each edge at each point. They fill the stream's height, and y runs down.
pub fn to_pixels(edges: [List<Int>], points: Size) -> List<List<F64>> {
  proved require points > 0 and is_stack(edges, points)
  claim result.size == edges.size and every edge in result { edge.size == points }

  // A band has thickness just where it had some before.
  claim every at in 1..edges.size {
    every point in 0..points {
      if edges[at][point] > edges[at - 1][point] {
        result[at][point] < result[at - 1][point]
      } else {
        result[at][point] == result[at - 1][point]
      }
    }
  }

  // Each edge is where it belongs on one scale, give or take the rounding.
  spec scale = Scale.of(edges)
  claim every at in 0..edges.size {
    every point in 0..points {
      any dot: Int {
        scale.places(edges[at][point], dot, at) and identical(result[at][point], pixels(dot))
      }
    }
  }

  dots = to_dots(edges, points, Scale.of(edges))
  prove every at in 1..edges.size {
    every point in 0..points {
      if dots[at][point] < dots[at - 1][point] {
        pixels(dots[at][point]) < pixels(dots[at - 1][point])
      } else {
        pixels(dots[at][point]) == pixels(dots[at - 1][point])
      }
    }
  } by {
    keeps_order(dots[at][point], dots[at - 1][point])
  }

  dots.map(edge => edge.map(pixels))
}

fn pixels(dots: Int) -> F64 {
  claim if -1_000_000 <= dots <= 1_000_000 { (result * 100.0 - F64(dots)).abs() <= 1e-6 }

  F64(dots) / F64(dots_per_pixel)
}

proof fn keeps_order(a: Int, b: Int) {
  require -(1 << 49) <= a <= b <= height_in_dots
  claim if a < b { pixels(a) < pixels(b) } else { pixels(a) == pixels(b) }
}

// The levels that go at the bottom of the stream and at its top.
type Scale { lowest: Int, highest: Int }

spec fn Scale.covers(self, edges: [List<Int>]) -> Bool {
  every edge in edges {
    every level in edge { @lowest <= level <= @highest }
  }
}

fn Scale.of(edges: [List<Int>]) -> Scale {
  proved require edges.size > 0 and every edge in edges { edge.size > 0 }
  claim result.covers(edges)
  claim (any edge in edges { edge.has(result.lowest) })
    and any edge in edges { edge.has(result.highest) }

  lows = edges.map(edge => edge.min() else panic("an edge has points"))
  highs = edges.map(edge => edge.max() else panic("an edge has points"))
  Scale {
    lowest: lows.min() else panic("a stack has edges"),
    highest: highs.max() else panic("a stack has edges"),
  }
}

// Whether `dots` is within half a dot of where `level` belongs, or at most `pushed` dots above
// that.
spec fn Scale.places(self, level: Int, dots: Int, pushed: Int) -> Bool {
  span = @highest - @lowest
  exact = height_in_dots * (@highest - level)
  -pushed <= dots <= height_in_dots
    and (2 * dots - 1) * span <= 2 * exact <= (2 * (dots + pushed) + 1) * span
}

fn Scale.nearest_dot(self, level: Int) -> Int {
  proved require @lowest <= level <= @highest
  claim @places(level, result, 0)

  span = @highest - @lowest
  if span == 0 { return height_in_dots / 2 }
  (2 * height_in_dots * (@highest - level) + span) / (2 * span)
}

fn to_dots(edges: [List<Int>], points: Size, scale: Scale) -> List<List<Int>> {
  proved require is_stack(edges, points) and scale.covers(edges)
  claim result.size == edges.size and every edge in result { edge.size == points }
  claim every at in 0..edges.size {
    every point in 0..points { scale.places(edges[at][point], result[at][point], at) }
  }

  claim every at in 1..edges.size {
    every point in 0..points {
      (result[at - 1][point] - result[at][point]).sign()
        == (edges[at][point] - edges[at - 1][point]).sign()
    }
  }

  var dots: List<List<Int>> = [edges[0].map(level => scale.nearest_dot(level))]
  for at in 1..edges.size {
    invariant dots.size == at and every edge in dots { edge.size == points }
    invariant every done in 0..at {
      every point in 0..points { scale.places(edges[done][point], dots[done][point], done) }
    }

    invariant every done in 1..at {
      every point in 0..points {
        (dots[done - 1][point] - dots[done][point]).sign()
          == (edges[done][point] - edges[done - 1][point]).sign()
      }
    }

    above = List.filled_by(
      points,
      point => scale.dot_above(edges[at][point], edges[at - 1][point], dots[at - 1][point]),
    )

    dots.push(above)
  }

  dots
}

// Places the top of a band whose bottom is at the level `below`, and has been put at `below_dot`.
fn Scale.dot_above(self, level: Int, below: Int, below_dot: Int) -> Int {
  proved require @lowest <= below <= level <= @highest
  claim (below_dot - result).sign() == (level - below).sign()
  claim every pushed: Size {
    if @places(below, below_dot, pushed) { @places(level, result, pushed + 1) }
  }

  if level == below { below_dot } else { min(@nearest_dot(level), below_dot - 1) }
}

test "the stack fills the height, in proportion" {
  expect to_pixels([[0, -100], [100, 100], [300, 100]], 2)
    == [[390.0, 520.0], [260.0, 260.0], [0.0, 260.0]]
  expect to_pixels([[7]], 1) == [[260.0]]
}

test "a band that's thinner than a dot is one dot thick" {
  expect to_pixels([[0], [1], [2], [2], [1_000_000]], 1)
    == [[520.0], [519.99], [519.98], [519.98], [0.0]]
}
