import ./wobble

test "a stream that fills exactly two thirds of its height isn't moved" {
  expect edges([[8, 0], [0, 8]], 2) == [[0, 4], [8, 4], [8, 12]]
}

test "a stream that drifts further is leveled, but only as much as it needs" {
  bands: List<List<Int>> = [[800, 0, 0], [0, 800, 0], [0, 0, 800]]
  expect stacking.edges(bands, 3)[0] == [0, 400, 800]
  expect edges(bands, 3)[0] == [-200, 0, 200]
}

test "an empty stream is left alone" { expect edges([], 2) == [[0, 0]] }

test "a leveled stream wobbles no more than a centered one" (shapes: List<[u8; 3]>) {
  // Every thickness is even, so the stream can be centered exactly.
  bands = shapes.map(shape => List.filled_by(30, point => 2 * Int(shape[point % 3])))
  centered = List.filled_by(bands.size + 1, at => List.filled_by(30, point => {
    bands[..at].sum(band => band[point]) - bands.sum(band => band[point]) / 2
  }))

  expect wobble.of(edges(bands, 30)) <= wobble.of(centered)
}
