import ./samples

test "the stream fills its height, and a band is in pieces around an absence" {
  stream = lay_out(samples.survey_of([[2, 0, 2], [0, 0, 0]]), 1)
  [band] = stream.bands else panic("only one character is mentioned")
  expect band.pieces() == [(0, 300), (600, 900)]
  expect band.top.min() == 0.0 and band.bottom.max() == height
}

test "a story that mentions nobody has no bands" {
  expect lay_out(samples.survey_of([[0]]), 1).bands.is_empty()
}

test "each character's band is thick just where they're mentioned" (rows: samples.Rows, blend: u8) {
  found = samples.generated(rows)
  stream = lay_out(found, blend)
  for who, character in found.characters {
    expect stream.bands.count(band => band.who == who) == min(character.total_in(found.shown), 1)
  }

  for band in stream.bands {
    for chapter, count in found.characters[band.who].counts {
      first = chapter * stream.steps
      along = List.filled_by(stream.steps + 1, step => band.thickness(first + step))
      expect along.all(thickness => if count == 0 { thickness == 0.0 } else { thickness >= 0.0 })
      expect (along[stream.steps / 2] > 0.0) == (count > 0)
    }
  }
}

// Three characters each sit out every third chapter. Which way they take turns decides whether the
// calmest baseline climbs or sinks.
fn taking_turns(chapters: Size, turns_back_at: Int) -> Survey {
  samples.survey_of(List.filled_by(3, who => List<Size>.filled_by(chapters, at => {
    if (at - turns_back_at).abs() % 3 == who { 0 } else { 1 }
  })))
}

// How much of the height between its highest and lowest points the stream fills at its thickest.
fn share_filled(flow: Stream) -> F64 {
  (top, bottom) = flow.extent(0.0, flow.width)
  totals = List.filled_by(
    flow.chapters * flow.steps + 1,
    point => flow.bands.sum(band => band.thickness(point)),
  )
  (totals.max() else panic("a stream has points")) / (bottom - top)
}

test "characters who take turns don't make a thin ribbon that sinks, climbs or does both" {
  expect share_filled(lay_out(taking_turns(90, each(0, 90, 45)), 2)) >= 0.666
}

type Repeats = Int where 1 <= it <= 20

// A story that repeats itself adds up whatever drift it has.
test "any stream fills two thirds of its height" (
  opening: samples.Rows,
  repeats: Repeats,
  turns_back: Bool,
  blend: u8,
) {
  counts = opening.map(row => {
    there = List.filled_by(row.size * repeats, at => row[at % row.size].count)
    if turns_back { there + there.reversed() } else { there }
  })

  flow = lay_out(samples.survey_of(counts), blend % 4)
  expect flow.bands.is_empty() or share_filled(flow) >= 0.666
}
