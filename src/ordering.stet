// Searches for an order of the bands that wobbles little. Wobble is defined in stacking.stet.
//
// It starts with the largest bands in the middle. Then it slides each band in turn up and down the
// stack, and leaves it where the whole is calmest, until a round moves nothing. That search is in
// floats and isn't proved, so its answer is then measured exactly, and improved if it falls short.
import ./stacking { are_bands }

// These keep the search quick for a cast of thousands. They only limit how calm the result is.
const max_rounds = 12
const max_slide = 40
const small_cast = 40

// A stack of bands, with what's needed to price a swap of two neighbors without restacking.
type Stack {
  order: List<Int>,
  bands: List<Band>,         // As they were given, whatever the order.
  total_weights: List<F64>,  // Like the rest, this has an item for each step.
  moments: List<F64>,        // The sum over the bands of weight times slope.
}

// `slopes` are those of the band's middle, if the baseline were flat.
type Band { weights: List<F64>, growths: List<F64>, slopes: List<F64> }

pub spec fn arranged(bands: [List<Int>], order: [Int]) -> [List<Int>] {
  order.map(at => bands.get(at) else [])
}

// The wobble of the bands in this order, on their best baseline.
spec fn wobble_of(bands: [List<Int>], order: [Int], points: Int) -> Int {
  stacking.calmest_wobble(arranged(bands, order), points)
}

// The wobble with the first bands in the middle, which is where the search starts.
pub spec fn starting_wobble(bands: [List<Int>], points: Int) -> Int {
  wobble_of(bands, inside_out(bands.size), points)
}

spec fn swapped<T: Exact>(items: [T], at: Int) -> [T] {
  if not 0 < at < items.size { return items }
  items.with_item_at(at - 1, items[at]).with_item_at(at, items[at - 1])
}

// No swap of two neighbors would make the stack calmer.
pub spec fn is_settled(stacked: [List<Int>], points: Int) -> Bool {
  every at in 1..stacked.size {
    stacking.calmest_wobble(stacked, points)
      <= stacking.calmest_wobble(swapped(stacked, at), points)
  }
}

// Returns positions in `bands`, from the bottom of the stack up. Pass the largest band first.
pub fn calm_order(bands: [List<Int>], points: Size) -> List<Int> {
  require points > 0
  proved require are_bands(bands, points)

  // No band is dropped, or drawn twice.
  claim is_permutation(result, range_list(0, bands.size))

  claim wobble_of(bands, result, points) <= starting_wobble(bands, points)
  claim if bands.size <= small_cast { is_settled(arranged(bands, result), points) }

  start = inside_out(bands.size)
  found = search(bands, points)
  calmer = if measure(bands, found, points) <= measure(bands, start, points) {
    found
  } else {
    start
  }

  if bands.size <= small_cast { improve(bands, calmer, points) } else { calmer }
}

// A swap can open the way for a longer move, and the other way around, so they take turns.
fn improve(bands: [List<Int>], start: [Int], points: Size) -> List<Int> {
  require points > 0
  proved require are_bands(bands, points)
  claim is_permutation(result, start) and is_settled(arranged(bands, result), points)
  claim wobble_of(bands, result, points) <= wobble_of(bands, start, points)

  var order = swap_until_settled(bands, start, points)
  while calmer_move(bands, order, points) is some(moved) {
    order = swap_until_settled(bands, moved, points)
  }

  order
}

// Returns `order` with one band moved, if the search finds a move that's exactly calmer.
fn calmer_move(bands: [List<Int>], order: [Int], points: Size) -> List<Int>? {
  require points > 0
  proved require are_bands(bands, points)
  claim if result is some(moved) {
    is_permutation(moved, order)
      and wobble_of(bands, moved, points) < wobble_of(bands, order, points)
  }

  least = measure(bands, order, points)
  for band in order {
    var stack = Stack.new(bands, copy order, points - 1)
    if stack.settle(band) and measure(bands, stack.order, points) < least { return stack.order }
  }

  none
}

fn measure(bands: [List<Int>], order: [Int], points: Size) -> i128 {
  proved require are_bands(bands, points)
  claim result == wobble_of(bands, order, points)

  stacked = order.map(at => bands[at])
  stacking.least_wobble(stacked, points)
}

fn swap_until_settled(bands: [List<Int>], start: [Int], points: Size) -> List<Int> {
  proved require are_bands(bands, points)
  claim is_permutation(result, start) and is_settled(arranged(bands, result), points)
  claim wobble_of(bands, result, points) <= wobble_of(bands, start, points)

  var order = copy start, least = measure(bands, start, points)
  loop {
    invariant is_permutation(order, start) and least == wobble_of(bands, order, points)
    invariant least <= wobble_of(bands, start, points)

    before = least
    for at in 1..order.size {
      invariant least <= before
      invariant least < before or every tried in 1..at {
        least <= stacking.calmest_wobble(swapped(arranged(bands, order), tried), points)
      }

      var other = copy order
      other.swap(at - 1, at)
      prove arranged(bands, other) == swapped(arranged(bands, order), at)
      wobble = measure(bands, other, points)
      if wobble < least {
        order = other
        least = wobble
      }
    }

    if least == before { return order }
  }
}

fn search(bands: [List<Int>], points: Size) -> List<Int> {
  require points > 0
  claim is_permutation(result, range_list(0, bands.size))

  var stack = Stack.new(bands, inside_out(bands.size), points - 1)
  for _ in 0..max_rounds {
    var has_moved = false
    for band in 0..bands.size {
      if stack.settle(band) { has_moved = true }
    }

    if not has_moved { break }
  }

  stack.order
}

fn inside_out(count: Size) -> List<Int> {
  claim is_permutation(result, range_list(0, count))

  positions = List.filled_by(count, at => at)
  positions.sorted_by(at => if at % 2 == 0 { at } else { -at })
}

fn Stack.new(thicknesses: [List<Int>], take order: List<Int>, steps: Size) -> Stack {
  claim result.order == old order

  var bands = thicknesses.map(values => Band {
    weights: List.filled_by(steps, step => F64(values[step + 1] + values[step]) / 2.0),
    growths: List.filled_by(steps, step => F64(values[step + 1] - values[step])),
    slopes: List.filled(steps, 0.0),
  })

  var total_weights = List.filled(steps, 0.0), moments = List.filled(steps, 0.0)
  var rise_below = List.filled(steps, 0.0)
  for at in order {
    edit band = bands[at]
    for step in 0..steps {
      band.slopes[step] = rise_below[step] + band.growths[step] / 2.0
      rise_below[step] += band.growths[step]
      total_weights[step] += band.weights[step]
      moments[step] += band.weights[step] * band.slopes[step]
    }
  }

  Stack { order, bands, total_weights, moments }
}

// Moves a band to its calmest place nearby, and returns whether that's a new one.
fn Stack.settle(edit self, band: Int) -> Bool {
  claim is_permutation(@order, old @order)

  home = @order.find(band) else panic("every band is in the stack")
  lowest = max(home - max_slide, 0)
  highest = min(home + max_slide, @order.size - 1)
  for at in reverse lowest..home { _ = @swap(at) }

  // The wobble with the band at each place, relative to the lowest.
  var wobbles: List<F64> = [0.0]
  for at in lowest..highest { wobbles.push(wobbles[at - lowest] + @swap(at)) }

  var best = home
  for at in lowest..=highest {
    if wobbles[at - lowest] < wobbles[best - lowest] { best = at }
  }

  for at in reverse best..highest { _ = @swap(at) }
  best != home
}

// Swaps the bands at `at` and `at + 1`, and returns the change in wobble on the best baseline. At
// each step, that wobble is the sum of weight * slope², less moment² / total weight.
fn Stack.swap(edit self, at: Int) -> F64 {
  claim is_permutation(@order, old @order)

  var change = 0.0
  @bands.edit_two(@order[at], @order[at + 1], (rising, sinking) => {
    for step, total_weight in @total_weights {
      if total_weight == 0.0 { continue }
      lift = sinking.growths[step]
      drop = rising.growths[step]
      shift = rising.weights[step] * lift - sinking.weights[step] * drop
      change += rising.weights[step] * lift * (2.0 * rising.slopes[step] + lift)
        - sinking.weights[step] * drop * (2.0 * sinking.slopes[step] - drop)
        - shift * (2.0 * @moments[step] + shift) / total_weight
      rising.slopes[step] += lift
      sinking.slopes[step] -= drop
      @moments[step] += shift
    }
  })

  @order.swap(at, at + 1)
  change
}
