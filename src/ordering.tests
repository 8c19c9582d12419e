import random
import ./stacking
import ./wobble

// The bands are scaled up until rounding the baseline to whole units hardly matters.
fn bands_of(shapes: [[u8; 5]]) -> List<List<Int>> {
  shapes.map(shape => List.filled_by(5, point => Int(shape[point]) * 1_000_000))
}

fn wobble_in(order: [Int], bands: [List<Int>]) -> F64 {
  wobble.of(stacking.edges(order.map(at => bands[at]), 5))
}

test "a jumpy band goes outside the steady ones, even if it's the largest" {
  order = calm_order(bands_of([[0, 90, 0, 90, 0], [20; 5], [20; 5], [20; 5]]), 5)
  expect order[0] == 0 or order[3] == 0
}

test "a band that takes over from another lies next to it" {
  order = calm_order(bands_of([[50; 5], [40, 40, 0, 0, 0], [0, 0, 40, 40, 40], [10; 5]]), 5)
  expect ((order.find(1) else -9) - (order.find(2) else 9)).abs() == 1
}

test "no bands, and one" {
  expect calm_order([], 5).is_empty()
  expect calm_order(bands_of([[1; 5]]), 5) == [0]
}

test "in a small cast, no band could be moved to a calmer place" (shapes: [[u8; 5]; 6]) {
  bands = bands_of(shapes)

  // The exact steps after the search would hide many slips in it, so it's tried alone too.
  order = if each(true, false) { calm_order(bands, 5) } else { search(bands, 5) }
  expect wobble_in(order, bands) <= wobble_in(inside_out(6), bands) * 1.000001
  expect not has_calmer_move(order, bands)
}

// Whether moving one band would be calmer, by more than the rounding.
fn has_calmer_move(order: [Int], bands: [List<Int>]) -> Bool {
  least = wobble_in(order, bands)
  for from in 0..order.size {
    for to in 0..order.size {
      var moved = copy order
      band = moved.remove(from)
      moved.insert(to, band)
      if least > wobble_in(moved, bands) * 1.000001 { return true }
    }
  }

  false
}

test "a swap that only rounding favors can open the way to a calmer order" {
  bands = bands_of([
    [1, 1, 1, 1, 1],
    [1, 0, 1, 1, 2],
    [2, 1, 1, 1, 0],
    [2, 2, 0, 1, 2],
    [2, 2, 2, 2, 2],
    [2, 2, 1, 0, 2],
  ])
  expect not has_calmer_move(calm_order(bands, 5), bands)
}

test "no band could be moved to a calmer place, in casts that are full of ties" {
  var rng = random.new(1), shapes = List<[u8; 5]>.filled(6, [0; 5])
  for _ in 0..20_000 {
    for edit shape in shapes {
      for edit value in shape { value = u8(rng.below(3)) }
    }

    bands = bands_of(shapes)
    expect not has_calmer_move(calm_order(bands, 5), bands)
  }
}

test "swapping neighbors is enough to move a jumpy band out of the middle" {
  bands = bands_of([[0, 90, 0, 90, 0], [20; 5], [20; 5], [20; 5], [20; 5]])
  order = swap_until_settled(bands, [1, 2, 3, 0, 4], 5)
  expect order == [1, 2, 3, 4, 0]
}

test "the search also calms a cast that's too large to be settled" {
  var rng = random.new(1), shapes = List<[u8; 5]>.filled(3 * small_cast, [0; 5])
  for edit shape in shapes {
    for edit value in shape { value = u8(rng.below(256)) }
  }

  bands = bands_of(shapes)
  expect wobble_in(calm_order(bands, 5), bands) < wobble_in(inside_out(bands.size), bands) / 4.0
}
