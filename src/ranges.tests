fn meant(labels: [Text], text: Str) -> List<Int> {
  ranges = Contents(labels).read(text)
  List.filled_by(labels.size, at => at).filter(chapter => covers(ranges, chapter))
}

const serial: List<Text> = ["Prologue", "1", "2", "2.5", "10", "Epilogue"]

test "chapters are listed, or given as ranges that take in both ends" {
  expect meant(serial, "10,prologue, 2") == [0, 2, 4]
  expect meant(serial, "2 to 10") == [2, 3, 4]
  expect meant(serial, "1 TO 1, 10 to End, Epilogue") == [1, 4, 5]
}

test "a range goes by the story's order, and not by the numbers" {
  expect meant(["3", "Interlude", "1", "2"], "3 to 1") == [0, 1, 2]
  expect meant(["3", "Interlude", "1", "2"], "1 to 3") fails Problem.backwards("1 to 3")
}

test "a chapter that the story lacks is refused" {
  item = each("3", "02", "II", "2.50", "end", "1 to 3", "0 to 2", "1 to", "1-2", "1 to 2 to 10")
  expect meant(serial, "1, {item}") fails Problem.unknown(item)
}

test "a comma with no chapter beside it is refused, with all of the text" {
  text = each("1, ", "1,", ",1", ",", "1, , 2", "1 to 2,,")
  expect meant(serial, text) fails Problem.unknown(text)
}

table Piece | text: Str {
  comma     | ","
  spaced    | ", "
  first     | "1"
  last      | "10"
  missing   | "3"
  to        | " to "
  twice     | "Interlude"
}

test "a refusal always quotes something that was typed" (pieces: List<Piece>) {
  text = words.tidy(pieces.map(piece => piece.text).join(""))
  if text.is_empty() { return }  // The option and the timeline each have their own refusal of that.
  _ = meant(serial + ["Interlude", "Interlude"], text) catch e {
    expect not e.quoted().is_blank() and text.contains(e.quoted())
    return
  }
}

test "a chapter that's shown twice can't be named, but a range may pass over it" {
  labels: List<Text> = ["1", "Interlude", "2", "interlude"]
  text = each("Interlude", "1 to Interlude", "Interlude to end")
  expect meant(labels, text) fails Problem.shown_twice("Interlude")
  expect meant(labels, "1 to 2") == [0, 1, 2]
  expect meant(labels, "2 to end") == [2, 3]
}

test "a label from a file's name may have commas, quotes and the words of a range" {
  labels: List<Text> = ["Home", "Home, Again", "end", "Back to Été", "=sum", "Ann’s “Day”"]
  expect meant(labels, "home, again, end") == [1, 2]
  expect meant(labels, "Home, \"Home, Again\" to BACK TO ÉTÉ") == [0, 1, 2, 3]
  expect meant(labels, "Back to Été to end") == [3, 4, 5]
  expect meant(labels, "'=sum, Ann's \"Day\"") == [4, 5]
}

table Label | text: Str      | in_csv: Str {
  prologue  | "Prologue"     | "Prologue"
  one       | "1"            | "1"
  half      | "1.5"          | "1.5"
  journey   | "Road to Ruin" | "Road to Ruin"
  commas    | "A, B, C"      | `"A, B, C"`
  quoted    | `The "Ark"`    | `"The ""Ark"""`
  formula   | "=sum"         | `"'=sum"`
  colon     | "Bo: Alone"    | "Bo: Alone"
}

test "any ranges read back as they were written, unless one runs backwards" (
  items: List<(Label, Label?)>,
) {
  if items.is_empty() { return }
  labels = Label.all.map(label => "{label.text}")
  text = items.map(((from, to)) => "{from.in_csv} to {to?.in_csv else "end"}").join(", ")
  ends = items.map(((from, to)) => (Int(from), Int(to else Label.colon)))
  if ends.any(((first, last)) => first > last) {
    expect meant(labels, text) fails Problem.backwards(_)
  } else {
    expect Contents(labels).read(text).map(range => (range.first, range.last)) == ends
  }
}
