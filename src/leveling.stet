// Keeps the stream from sliding so far up or down that it's only a thin ribbon on the page.

// At its thickest, a stream with these edges fills at least two thirds of the height that it spans.
pub spec fn fills_its_height(bottom: [Int], top: [Int]) -> Bool {
  bottom.size == top.size and any thickest in 0..top.size {
    every high in top {
      every low in bottom { 3 * (top[thickest] - bottom[thickest]) >= 2 * (high - low) }
    }
  }
}
