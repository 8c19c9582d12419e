fn labels(story: Str, marker: Text? = none) -> List<Text> {
  split(story, marker).chapters.map(chapter => chapter.label)
}

test "a chapter is its title and the lines below it" {
  expect split("By us\r\nChapter 1: Ann\r\nBo\r\n\r\nCy\rChapter Seven", none) == Sections {
    front_matter: "By us\n",
    chapters: [
      Chapter { label: "1", text: ": Ann\n\nBo\n\nCy\n" },
      Chapter { label: "7", text: "\n\n" },
    ],
  }
}

test "headings come in many styles" {
  line = each(
    "Chapter 12",
    "\u{feff}chapter 12",
    "  CHAPTER XII.",
    "## Chapter Twelve: the storm",
    "**Chapter 12** The Storm",
    "=== Chapter 012 – The Storm ===",
  )
  expect labels(line) == ["12"]
}

test "a prologue doesn't shift the numbers" {
  expect labels("# PROLOGUE\nChapter 1\nInterlude: Ann\nChapter 2\nEpilogue")
    == ["Prologue", "1", "Interlude", "2", "Epilogue"]
}

test "prose isn't a heading" {
  line = each(
    "Chapter 12 is coming next week!",
    "Chapter 12's notes",
    "Chapter 12, she thought, was best.",
    "as told in\nchapter 12.",
    "Chapter Notes",
    "Chapters 1 and 2",
    "Prologues are dull.",
  )
  expect labels(line).is_empty()
}

test "a marker replaces the usual headings" {
  expect labels("Episode 4\nChapter 1\nEpisode V", "Episode") == ["4", "5"]
  expect labels("## Storm\n### Scene\n## Calm", "## ") == ["1", "2"]
}

test "numbers that don't count up are found" {
  expect jumps(["Prologue", "1", "1.5", "2", "4", "1"]) == [(2, 4), (4, 1)]
  expect jumps([]).is_empty()
}

test "any text can follow a heading's word" (text: Text, marker: Text?) {
  _ = split("Chapter {text}", marker)
}
