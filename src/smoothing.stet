// Turns a character's counts into the thickness of their band.
//
// A chapter is `steps` steps wide, so chapter c runs from point c * steps to point (c + 1) * steps.
// The picture joins those points with straight lines. A curve through them could overshoot.
//
// A visit is a whole unbroken run of chapters that mention the character.

// The thickness of one mention in each chapter.
pub const one_mention = 4096

// The 1 of weights and fades, which are fractions of it.
const full = 4096

pub type Steps = Int where it >= 2

// `blend` is how many chapters on each side a count spreads into.
pub fn thickness(counts: [Size], steps: Steps, blend: Size) -> List<Int> {
  claim result.size == counts.size * steps + 1
  claim every value in result { value >= 0 }

  // A chapter with no mentions is empty from edge to edge.
  claim every chapter in 0..counts.size {
    if counts[chapter] == 0 { is_empty(result, chapter * steps, (chapter + 1) * steps) }
  }

  // A single mention is never smoothed away.
  claim every chapter in 0..counts.size {
    if counts[chapter] > 0 { is_filled(result, chapter * steps, (chapter + 1) * steps) }
  }

  // At its thickest, a visit is between its own lowest and highest counts.
  claim every start in 0..counts.size {
    every end in start + 1..=counts.size {
      if is_visit(counts, start, end) {
        peaks_within(result, start * steps, end * steps, counts[start..end])
      }
    }
  }

  var band = List.filled(counts.size * steps + 1, 0), start = 0
  while start < counts.size {
    // Each visit is smoothed whole, so its ends only ever meet an absence or the edge.
    invariant start == 0 or start == counts.size or counts[start - 1] == 0 or counts[start] == 0

    if counts[start] == 0 {
      start += 1
      continue
    }

    var end = start + 1
    while end < counts.size and counts[end] > 0 { end += 1 }

    fades = Fades { start: start > 0, end: end < counts.size }
    overwrite(
      edit band,
      start * steps,
      smoothed_visit(counts[start..end], steps, min(blend, counts.size), fades),
    )
    start = end
  }

  band
}

pub spec fn is_empty(band: [Int], first: Int, last: Int) -> Bool {
  every point in 0..band.size {
    if first <= point <= last { band[point] == 0 }
  }
}

pub spec fn is_filled(band: [Int], first: Int, last: Int) -> Bool {
  every point in 0..band.size {
    if first < point < last { band[point] > 0 }
  }
}

// Whether the chapters `start..end` are a visit.
spec fn is_visit(counts: [Size], start: Int, end: Int) -> Bool {
  0 <= start < end <= counts.size
    and (every chapter in start..end { counts[chapter] > 0 })
    and (start == 0 or counts[start - 1] == 0)
    and (end == counts.size or counts[end] == 0)
}

spec fn peaks_within(band: [Int], first: Int, last: Int, counts: [Size]) -> Bool {
  0 <= first <= last < band.size
    and counts.min() is some(lowest)
    and counts.max() is some(highest)
    and (any point in first..=last { band[point] >= lowest * one_mention })
    and every point in first..=last { band[point] <= highest * one_mention }
}

fn overwrite(edit band: List<Int>, from: Int, values: [Int]) {
  require 0 <= from <= band.size - values.size
  claim band.size == old band.size
  claim every point in 0..band.size {
    band[point]
      == if from <= point < from + values.size { values[point - from] } else { (old band)[point] }
  }

  for at, value in values { band[from + at] = value }
}

// Which ends of a visit meet an absence, and not the edge of the picture.
type Fades { start: Bool, end: Bool }

// What fading takes from the ends isn't given back to the middle, since that would turn each cameo
// into a spike.
fn smoothed_visit(counts: [Size], steps: Steps, blend: Size, fades: Fades) -> List<Int> {
  proved require counts.size > 0 and every count in counts { count > 0 }
  claim result.size == counts.size * steps + 1
  claim every value in result { value >= 0 }
  claim is_filled(result, 0, result.size - 1)
  claim if fades.start { result[0] == 0 }
  claim if fades.end { result[result.size - 1] == 0 }
  claim peaks_within(result, 0, result.size - 1, counts)

  last = counts.size * steps
  radius = (blend + 1) * steps
  fade = min((radius + 1) / 2, last / 2)
  band = List.filled_by(last + 1, point => {
    from_start = if fades.start { point } else { fade }
    from_end = if fades.end { last - point } else { fade }
    scaled(average(counts, steps, radius, point), ease(min(from_start, from_end), fade))
  })

  // Neither fade takes anything from the middle.
  prove band[last / 2] >= (counts.min() else 0) * one_mention
  band
}

// Averages a visit's counts within `radius` steps of `point`, giving more weight to the nearer
// ones.
fn average(counts: [Size], steps: Steps, radius: Int, point: Int) -> Int {
  proved require counts.size > 0 and every count in counts { count > 0 }
  proved require radius >= steps and 0 <= point <= counts.size * steps
  spec lowest = counts.min() else 0
  spec highest = counts.max() else 0
  claim lowest * one_mention <= result <= highest * one_mention

  nearest = min(point / steps, counts.size - 1)
  reach = radius / steps
  var sum = 0, weights = 0
  for chapter in max(nearest - reach, 0)..min(nearest + reach + 1, counts.size) {
    invariant lowest * weights <= sum <= highest * weights

    half_steps_away = ((2 * chapter + 1) * steps - 2 * point).abs()
    weight = ease(2 * radius - half_steps_away, 2 * radius)
    sum += weight * counts[chapter]
    weights += weight
  }

  (sum * one_mention).ceil_div(weights)
}

// Rises along an S from 0, at a distance of 0, to `full` at a distance of `span`.
fn ease(distance: Int, span: Int) -> Int {
  claim 0 <= result <= full and (result > 0) == (distance > 0)
  claim if distance >= span > 0 { result == full }

  if distance <= 0 { return 0 }
  if distance >= span { return full }
  part = (distance * full).ceil_div(span)
  (part * part * (3 * full - 2 * part)).ceil_div(full * full)
}

// Multiplies by `factor / full`. It rounds up, so that nothing rounds away to nothing.
fn scaled(value: Int, factor: Int) -> Int {
  claim if value > 0 and factor > 0 { result > 0 }
  claim if value == 0 or factor == 0 { result == 0 }
  claim if value >= 0 and factor <= full { result <= value }
  claim if factor == full { result == value }

  (value * factor).ceil_div(full)
}
