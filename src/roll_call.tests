import ./ranges { Range }
import ./samples
import ./stream

fn drawn(found: Survey) -> Text { Html.join(rows(found, stream.lay_out(found, 1))).into_text() }

test "each kind of long absence is spelled out" {
  text = drawn(samples.survey_of([[1, 0, 0, 1], [0, 1, 0, 0], [0, 0, 0, 0]]))
  expect text.contains(">absent 2–3 (2 chapters)</text>")
  expect text.contains(">not seen since 2 (2 chapters)</text>")
  expect text.contains(">never mentioned</text>")
}

test "a narrow mark shows just its length" {
  var counts = List<Size>.filled(90, 1)
  for chapter in 10..13 { counts[chapter] = 0 }
  text = drawn(samples.survey_of([counts]))
  expect text.contains("<title>absent 11–13 (3 chapters)</title>") and text.contains(">3</text>")
}

test "every character has a row, and every long absence a mark over its chapters" (
  counts: samples.Rows,
) {
  found = samples.generated(counts)
  parts = drawn(found).split_text("class=\"row\"").list()
  for who, character in found.characters {
    row = parts[who + 1]
    expect row.contains(">{character.name}</text>")
    expect row.count("class=\"absence\"") == character.absences.size
    for absence in character.absences {
      expect row.contains("M{absence.start * 200},0H") and row.contains("M{absence.end * 200},0H")
    }
  }
}

test "a planned absence is never red, and has its own shape even with no room for words" {
  (chapters, is_last) = (each(5, 5000), each(false, true))
  var counts = List<Size>.filled(chapters, 1)
  start = if is_last { chapters - 2 } else { 1 }
  for chapter in start..start + 2 { counts[chapter] = 0 }
  var found = samples.survey_of([counts])
  usual = drawn(found)
  expect usual.contains("{alarm}") == is_last
  expect usual.contains("stroke-dasharray") and not usual.contains(",-10v20")

  found.characters[0].absences[0].is_planned = true
  planned = drawn(found)
  expect not planned.contains("{alarm}") and not planned.contains("stroke-dasharray")
  expect planned.contains("(2 chapters, planned)</title>")
  flow = stream.lay_out(found, 1)
  for edge in [start, start + 2] {
    expect planned.contains("M{px(flow.chapter_x(edge))},-10v20")
  }
}

test "a mark stops at the edges of what's shown, and its words and its color go by the story" {
  counts: List<List<Size>> = [[1, 0, 0, 0, 0, 1], [1, 1, 1, 0, 0, 0]]
  rows =
    drawn(samples.part_of(counts, Range { first: 2, last: 3 })).split_text("class=\"row\"").list()
  expect rows[1].contains(">absent 2–5 (4 chapters)</text>") and not rows[1].contains("{alarm}")
  expect rows[1].contains("M0,0H") and rows[1].contains("M1200,0H")
  expect rows[2].contains(">not seen since 3 (3 chapters)</text>") and rows[2].contains("{alarm}")
  expect rows[2].contains("M600,0H") and rows[2].contains("M1200,0H")
}

type Place = Int where 0 <= it <= 5

test "in any range, marks cover just the chapters that they cover in the whole story" (
  rows: samples.Rows,
  from: Place,
  to: Place,
) {
  whole = samples.generated(rows)
  shown = Range { first: min(from, to), last: max(from, to) }
  found = samples.part_of(whole.characters.map(character => character.counts), shown)
  width = 1200 / shown.size()
  parts = drawn(found).split_text("class=\"row\"").list()
  for who, character in whole.characters {
    var expected = List<Text>()
    for absence in character.absences {
      marked = List
        .filled_by(shown.size(), at => at)
        .filter(at => absence.start <= shown.first + at < absence.end)
      if marked.is_empty() { continue }
      expected.extend(["{marked[0] * width}", "{(marked[marked.size - 1] + 1) * width}"])
    }

    // Each half of a mark's line begins at one of its ends.
    halves = parts[who + 1].split('M').filter(part => part.contains(",0H"))
    expect halves.map(half => "{half.cut(',').0}") == expected
  }
}
