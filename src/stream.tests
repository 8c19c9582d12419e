import ./samples

test "the stream fills its height, and a band is in pieces around an absence" {
  stream = lay_out(samples.survey_of([[2, 0, 2], [0, 0, 0]]), 1)
  [band] = stream.bands else panic("only one character is mentioned")
  expect band.pieces() == [(0, 300), (600, 900)]
  expect band.top.min() == 0.0 and band.bottom.max() == height
}

test "a story that mentions nobody has no bands" {
  expect lay_out(samples.survey_of([[0]]), 1).bands.is_empty()
}

test "each character's band is thick just where they're mentioned" (rows: samples.Rows, blend: u8) {
  found = samples.generated(rows)
  stream = lay_out(found, blend)
  for who, character in found.characters {
    expect stream.bands.count(band => band.who == who) == min(character.total(), 1)
  }

  for band in stream.bands {
    for chapter, count in found.characters[band.who].counts {
      first = chapter * stream.steps
      along = List.filled_by(stream.steps + 1, step => band.thickness(first + step))
      expect along.all(thickness => if count == 0 { thickness == 0.0 } else { thickness >= 0.0 })
      expect (along[stream.steps / 2] > 0.0) == (count > 0)
    }
  }
}
