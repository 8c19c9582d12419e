// Measures wobble from a stack's edges, straight from its definition.
pub fn of(edges: [List<Int>]) -> F64 {
  var total = 0.0
  for at in 1..edges.size {
    low = edges[at - 1]
    high = edges[at]
    for point in 1..low.size {
      slope = F64(low[point] + high[point] - low[point - 1] - high[point - 1]) / 2.0
      thickness = F64(high[point] - low[point] + high[point - 1] - low[point - 1]) / 2.0
      total += thickness * slope * slope
    }
  }

  total
}
