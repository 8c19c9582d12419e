import ./ranges { Range }
import ./samples
import ./survey

fn numbered(count: Int) -> List<Text> { List.filled_by(count, at => "{at + 1}") }

test "the axis names round chapters, as many as fit" {
  expect ticks(numbered(3), 400.0) == [0, 1, 2]
  expect ticks(numbered(16), 13.0) == [0, 4, 9, 14]
  expect ticks(["Prologue"] + numbered(10), 13.0) == [0, 5, 10]
}

test "each mentioned character has a band with their name in it" {
  drawn = svg(samples.survey_of([[1, 2], [0, 0], [0, 1]]), "Title", 1)
  expect drawn.count("class=\"band\"") == 2
  expect drawn.contains(">Name 0</text>")
  expect drawn.contains("<title>Name 2</title>")
}

// The thickness at each point of a character's band, as the SVG has it, or none outside its
// outline.
fn drawn_thickness(drawn: Str, name: Str, flow: Stream) -> List<F64?> {
  var found = List<F64?>.filled(flow.chapters * flow.steps + 1, none)
  path = drawn.lines().first_where(line => line.ends_with("<title>{name}</title></path>"))
    else return found
  for piece in (path.cut_text(" d=\"").1 else "").cut('"').0.split('Z') {
    corners = piece.trim_prefix("M")
      .words()
      .map(corner => corner.split(',').filter_map(it => it.to_float()))
    for at in 0..corners.size / 2 {
      top = corners[at]
      bottom = corners[corners.size - 1 - at]
      point = (top[0] / flow.point_x(1)).round().to_int() else panic("x is a number")
      if top[0] != bottom[0] or found[point] is not none { panic("an outline is one strip") }
      found[point] = bottom[1] - top[1]
    }
  }

  found
}

// Each band is drawn with some thickness all through the chapters that mention its character, and
// none in the others.
fn shows_just_the_mentions(found: Survey, blend: Size) -> Bool {
  drawn = svg(found, "Title", blend)
  flow = stream.lay_out(found, blend)
  for character in found.characters {
    thickness = drawn_thickness(drawn, character.name, flow)
    for chapter, count in character.counts {
      edge_to_edge = thickness[chapter * flow.steps..(chapter + 1) * flow.steps + 1]
      inside = edge_to_edge[1..flow.steps]
      is_right = if count > 0 {
        edge_to_edge.all(it => (it else -1.0) >= 0.0) and not inside.has(0.0)
      } else {
        edge_to_edge.all(it => (it else 0.0) == 0.0) and inside.all(it => it is none)
      }

      if not is_right { return false }
    }
  }

  true
}

test "one mention among a million isn't rounded away" {
  expect shows_just_the_mentions(samples.survey_of([[1_000_000, 1, 1], [0, 1, 0]]), 2)
}

test "the outlines show just the chapters with mentions" (rows: samples.Rows, blend: u8) {
  expect shows_just_the_mentions(samples.generated(rows), blend)
}

test "someone who's in every other chapter is drawn as thick as their count there" {
  found = samples.survey_of([[0, 25, 0, 25, 0], [10, 10, 10, 10, 10]])
  blend = each(2, 0, 1, 1_000_000)
  flow = stream.lay_out(found, blend)
  middle = each(1, 3) * flow.steps + flow.steps / 2
  drawn = svg(found, "Title", blend)
  ann = drawn_thickness(drawn, "Name 0", flow)[middle] else panic("she's in this chapter")
  bo = drawn_thickness(drawn, "Name 1", flow)[middle] else panic("he's in every chapter")
  expect (ann / bo - 2.5).abs() < 0.001
}

test "each visit is drawn between its lowest and highest counts, on one scale" (
  rows: samples.Rows,
  blend: u8,
) {
  found = samples.generated(rows)
  flow = stream.lay_out(found, blend)
  drawn = svg(found, "Title", blend)
  var visits = List<(F64, F64, F64)>()  // Each one's lowest count, its peak and its highest count.
  for character in found.characters {
    thickness = drawn_thickness(drawn, character.name, flow).map(it => it else 0.0)
    var start = 0
    for run in character.counts.chunks_by(count => count > 0) {
      along = thickness[start * flow.steps..=(start + run.size) * flow.steps]
      if run[0] > 0 and run.min() is some(lowest) and run.max() is some(highest) {
        visits.push((F64(lowest), along.max() else panic("a visit has points"), F64(highest)))
      }

      start += run.size
    }
  }

  // Some number of pixels for each mention suits every visit.
  rounding = 0.01 * F64(flow.bands.size)
  for (lowest, peak, _) in visits {
    for (_, other_peak, highest) in visits {
      expect (peak + rounding) / lowest >= (other_peak - rounding) / highest
    }
  }
}

fn attribute(line: Str, name: Str) -> F64 {
  (line.cut_text(" {name}=\"").1 else "").cut('"').0.to_float() else panic("{name} is a number")
}

test "a name that's written over the stream is inside its own character's band" (
  rows: samples.Rows,
) {
  found = samples.generated(rows)
  flow = stream.lay_out(found, 1)
  lines = svg(found, "Title", 1).lines().filter(line => line.contains("class=\"name\""))
  slack = 0.02  // The SVG rounds the text's place and size.
  for band in flow.bands {
    name = found.characters[band.who].name
    line = lines.first_where(it => it.ends_with(">{name}</text>")) else continue
    (x, y, size) = (attribute(line, "x"), attribute(line, "y"), attribute(line, "font-size"))
    for point in 0..band.top.size {
      if (flow.point_x(point) - x).abs() > attribute(line, "textLength") / 2.0 { continue }
      top = y - 0.9 * size + slack
      bottom = y + 0.25 * size - slack
      is_clear =
        bottom < flow.bands[flow.bands.size - 1].top[point] or top > flow.bands[0].bottom[point]
      expect is_clear or (band.top[point] <= top and bottom <= band.bottom[point])
    }
  }
}

fn page_width(drawn: Str) -> F64 { attribute(drawn.lines()[0], "width") }

test "the page is wide enough for a nickname that a whole crew shares" {
  var found = samples.survey_of([[1]])
  found.shared.push(survey.SharedName {
    text: "Ensign",
    owners: List.filled_by(20, at => "Crew Member {at}"),
    uses: 7,
  })

  needed = margin + lettering.width(report.describe_shared(found.shared[0]), 12.0)
  expect page_width(svg(found, "Title", 1)) >= needed
}

test "no text runs off either side of the page" (rows: samples.Rows, lengths: [u8; 4]) {
  [title, name, label, nickname] =
    lengths.map(length => "W".repeat(Int(length) + 1)) else panic("there are four lengths")
  var found = samples.generated(rows)
  found.characters[0].name = name
  found.labels[5] = label
  found.shared.push(survey.SharedName { text: nickname, owners: [name, "Bo"], uses: 1 })

  drawn = svg(found, title, 1)
  var origin = 0.0
  for line in drawn.lines() {
    if line.strip_prefix("<g transform=\"translate(") is some(rest) and origin == 0.0 {
      origin = rest.cut(' ').0.to_float() else panic("the stream has a left edge")
    }

    if line.ends_with("</g></g>") { origin = 0.0 }
    (_, some(element)) = line.cut_text("<text") else continue
    (tag, some(rest)) = element.replace("'", "\"").cut('>') else panic("a tag ends")
    size = if tag.contains("font-size") { attribute(tag, "font-size") } else { 12.0 }
    width = lettering.width(rest.cut('<').0, size)
    before = if tag.contains("\"end\"") {
      width
    } else if tag.contains("\"middle\"") {
      width / 2.0
    } else {
      0.0
    }

    left = origin + attribute(tag, "x") - before
    expect 0.0 <= left and left + width <= page_width(drawn)
  }
}

test "markup in a title is only text" {
  expect svg(samples.survey_of([[0]]), "<b>&", 1).contains("<title>&lt;b&gt;&amp;</title>")
}

test "a band that's too thin for its name still has it" {
  expect svg(samples.survey_of([[900, 900], [1, 1]]), "Title", 1).contains(">Name 1</text>")
}

test "the picture explains a planned absence's mark, just if it has one" {
  var found = samples.survey_of([[1, 1, 1], [1, 0, 0]])
  expect not svg(found, "Title", 1).contains("planned")
  found.characters[1].absences[0].is_planned = true
  expect svg(found, "Title", 1).count(">{planned_key}</text>") == 1
}

test "the last twenty of ninety chapters each have their own number on the axis" {
  found = samples.part_of([List<Size>.filled(90, 150)], Range { first: 70, last: 89 })
  drawn = svg(found, "Title", 1)
  expect drawn.contains(">3,000 mentions in 20 of 90 chapters. ")
  numbers = drawn.lines()
    .filter(line => line.contains("y=\"{px(stream.lay_out(found, 1).height + 44.0)}\""))
  expect numbers.size == 20
  for at, line in numbers {
    expect line.ends_with(">{71 + at}</text>") and attribute(line, "x") == F64(30 + 60 * at)
  }
}
