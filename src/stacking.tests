import ./wobble

test "a lone band grows evenly on both sides" {
  expect edges([[0, 10, 4]], 3) == [[0, -5, -2], [0, 5, 2]]
}

test "a thick band stays level while a thin one comes and goes" {
  expect edges([[0, 10, 0], [900, 900, 900]], 3) == [[0, -10, 0], [0, 0, 0], [900, 900, 900]]
}

test "the baseline holds still where nobody is mentioned" {
  expect edges([[4, 0, 0, 4]], 4)[0] == [0, 2, 2, 0]
  expect edges([], 2) == [[0, 0]]
}

test "no other baseline wobbles less" (shapes: List<[u8; 4]>, nudges: [i8; 4]) {
  // The nudges are in tens, since the baseline is rounded to whole units.
  stacked = edges(shapes.map(shape => shape.map(value => Int(value))), 4)
  nudged = stacked.map(edge => List.filled_by(4, point => edge[point] + 10 * Int(nudges[point])))
  expect wobble.of(stacked) <= wobble.of(nudged)
}
