import ./wobble

test "a lone band grows evenly on both sides" {
  expect edges([[0, 10, 4]], 3) == [[0, -5, -2], [0, 5, 2]]
}

test "a lone band stays centered, though every step has to be rounded" {
  stacked = edges([List.filled_by(1001, point => point)], 1001)
  expect (stacked[0][1000], stacked[1][1000]) == (-500, 500)
}

test "a thick band stays level while a thin one comes and goes" {
  expect edges([[0, 10, 0], [900, 900, 900]], 3) == [[0, -10, 0], [0, 0, 0], [900, 900, 900]]
}

test "the baseline holds still where nobody is mentioned" {
  expect edges([[4, 0, 0, 4]], 4)[0] == [0, 2, 2, 0]
  expect edges([], 2) == [[0, 0]]
}

test "no other baseline wobbles less" (shapes: List<[u8; 4]>, nudges: [i8; 4]) {
  stacked = edges(shapes.map(shape => shape.map(value => Int(value))), 4)
  nudged = stacked.map(edge => List.filled_by(4, point => edge[point] + Int(nudges[point])))
  expect wobble.of(stacked) <= wobble.of(nudged)
}

test "the wobble that's claimed is the one that the edges have" (shapes: List<[u8; 2]>) {
  bands: List<List<Int>> = shapes.map(shape => [Int(shape[0]), Int(shape[1])])
  expect F64(Int(calmest_step(bands, 1).wobble)) == 8.0 * wobble.of(edges(bands, 2))
}
