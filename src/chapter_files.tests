// Takes each file's name and text.
fn chapters_of(files: [(Text, Text)], marker: Text? = none) -> List<Chapter> {
  read(files.map(((name, text)) => File { name, text }), marker)
}

fn labels(files: [(Text, Text)], marker: Text? = none) -> List<Text> {
  chapters_of(files, marker).map(chapter => chapter.label)
}

test "numbers in file names sort by their values" {
  expect in_order(["ch10.txt", "Ch9.txt", "ch002.txt", "b2-1.md", "b1-12.md", "ch0.txt"])
    == ["b1-12.md", "b2-1.md", "ch0.txt", "ch002.txt", "Ch9.txt", "ch10.txt"]
}

table Piece | text: Str {
  word      | "ch"
  capitals  | "CH"
  zero      | "0"
  number    | "12"
  half      | ".5"
  second    | " part 2"
  aside     | "-interlude"
  lettered  | "b"
  copied    | " (1)"
}

table Ending | text: Str {
  plain      | ".txt"
  markdown   | ".md"
  capitals   | ".TXT"
}

type Stem = List<Piece> where 1 <= it.size <= 3

test "a name is before any longer one that begins with it, whatever their endings" (
  files: List<(Stem, Ending)>,
) {
  // Each file comes with one for each start of its name.
  names = files.flat_map(((stem, ending)) => List.filled_by(stem.size, at => {
    stem[..=at].map(piece => piece.text).join("") + ending.text
  }))

  stems = in_order(names).map(name => name.cut_last('.').0.lower_ascii())
  for at, stem in stems {
    expect not stems[..at].any(earlier => earlier.starts_with(stem) and earlier != stem)
  }
}

test "a prologue comes first, and an epilogue last" {
  expect in_order(["epilogue.txt", "part1.txt", "Prologue.txt"])
    == ["Prologue.txt", "part1.txt", "epilogue.txt"]
}

test "only text and Markdown files are chapters" {
  expect ["1.txt", "2.MD"].all(name => is_visible_text_name(name))
  expect not ["._1.txt", "cover.png", "out.svg"].any(name => is_visible_text_name(name))
}

test "a chapter is named by its heading or its file" {
  expect labels([("00.txt", "\nPrologue\nAnn"), ("01.txt", "Ann"), ("03.txt", "Ann\nChapter 9")])
    == ["Prologue", "1", "3"]
  expect labels([("2026-05.txt", ""), ("2026-06.txt", "")]) == ["2026-05", "2026-06"]
  expect labels([("2026-a.txt", ""), ("2026-b.txt", "")]) == ["2026-a", "2026-b"]
  expect labels([("prologue.txt", ""), ("ch1.txt", "")]) == ["prologue", "1"]
}

test "a heading's number outranks the one in its file's name" {
  expect labels([("1.txt", "Chapter 3"), ("2.txt", "")]) == ["2", "3"]
  expect labels([("a.txt", "Part 2"), ("b.txt", "Part 1")], "Part") == ["1", "2"]
}

test "prologues and epilogues keep their places, whatever their numbers" {
  files: List<(Text, Text)> = [
    ("prologue a.txt", "Chapter 9"),
    ("prologue b.txt", "Chapter 2"),
    ("x.txt", "Chapter 2"),
    ("y.txt", "Chapter 1"),
    ("epilogue a.txt", "Chapter 1"),
    ("epilogue b.txt", "Chapter 0"),
  ]
  expect labels(files) == ["9", "2", "1", "2", "1", "0"]
  expect labels(files[..2] + files[4..]) == ["9", "2", "1", "0"]
}

test "the names decide if a chapter isn't shown with a number of its own" {
  (name, text, label) = each(
    ("c3.txt", "Interlude", "Interlude"),
    ("c2.5.txt", "", "c2.5"),
    ("c.txt", "Chapter 2.0", "2.0"),
  )
  expect labels([("a.txt", "Chapter 2"), ("b.txt", "Chapter 1"), (name, text)]) == ["2", "1", label]
}

test "all of a file is its chapter, apart from a heading's number" {
  expect chapters_of([("a.txt", "Chapter Seven: Ann\nBo\nInterlude\nCy")])
    == [Chapter { label: "7", text: ": Ann\n\nBo\nInterlude\nCy" }]
}
