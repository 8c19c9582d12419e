import ./samples

fn numbered(count: Int) -> List<Text> { List.filled_by(count, at => "{at + 1}") }

test "the axis names round chapters, as many as fit" {
  expect ticks(numbered(3), 400.0) == [0, 1, 2]
  expect ticks(numbered(16), 13.0) == [0, 4, 9, 14]
  expect ticks(["Prologue"] + numbered(10), 13.0) == [0, 5, 10]
}

test "each mentioned character has a band with their name in it" {
  drawn = svg(samples.survey_of([[1, 2], [0, 0], [0, 1]]), "Title", 1)
  expect drawn.count("class=\"band\"") == 2
  expect drawn.contains(">Name 0</text>")
  expect drawn.contains("<title>Name 2</title>")
}

test "markup in a title is only text" {
  expect svg(samples.survey_of([[0]]), "<b>&", 1).contains("<title>&lt;b&gt;&amp;</title>")
}

test "a band that's too thin for its name still has it" {
  expect svg(samples.survey_of([[900, 900], [1, 1]]), "Title", 1).contains(">Name 1</text>")
}
