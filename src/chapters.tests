import random
import ./prose
import ./words

pub fn labels(story: Str, marker: Text? = none) -> List<Text> {
  split(story, marker).chapters.map(chapter => chapter.label)
}

test "a chapter is its title and the lines below it" {
  expect split("By us\r\nChapter 1: Ann\r\nBo\r\n\r\nCy\rChapter Seven", none) == Sections {
    front_matter: "By us\n",
    chapters: [
      Chapter { label: "1", text: ": Ann\n\nBo\n\nCy\n" },
      Chapter { label: "7", text: "\n\n" },
    ],
    near_headings: [],
  }
}

test "files that are joined into one keep their headings, though each has a byte-order mark" {
  expect labels("\u{feff}Chapter 1\nAnn\n\u{feff}Chapter 2\nBo\n\u{feff}Epilogue")
    == ["1", "2", "Epilogue"]
}

test "a file's heading may follow a line that only looks blank" {
  expect whole("\u{a0}\n\u{200b}\nChapter 2", none, "draft").label == "2"
}

table Line | text: Str {
  blank    | " "
  digits   | "Chapter 12: Al"
  compound | "CHAPTER TWENTY-ONE"
  phrase   | "## Chapter One Hundred and Two"
  lower    | "chapter 3"
  prologue | "Prologue"
  episode  | "Episode Thirty-Two Alq"
  sentence | "Chapter 4's end"
  story    | "Al and Bo"
}

// Writes a line in any way that looks the same, and in which its words are the same.
fn disguised(line: Str, edit rng: random.Rng) -> Text {
  unseen: List<Text> = ["", "", "\u{feff}", "\u{200e}", "\u{2060}"]
  var text = ["", "\u{200b}"][rng.below(2)] + unseen[rng.below(unseen.size)]
  for c in prose.typed(line, false, edit rng).replace("  ", " ").chars {
    text.add("{c}{unseen[rng.below(unseen.size)]}")
  }

  text
}

pub fn as_read(chapter: Chapter) -> (Text, Text) {
  (chapter.label, words.tokens(chapter.text).join("").trim())
}

test "stories that look the same have the same chapters" (lines: List<Line>, seed: u64) {
  var rng = random.new(seed)
  marker: Text? = each(none, "Episode")
  plain = lines.map(line => line.text.replace("q", "é")).join("\n")
  typed = lines.map(line => disguised(line.text, edit rng)).join("\n")
  expect split(typed, marker).chapters.map(as_read) == split(plain, marker).chapters.map(as_read)
  expect as_read(whole(typed, marker, "file")) == as_read(whole(plain, marker, "file"))
}

test "a prologue doesn't shift the numbers" {
  expect labels("# PROLOGUE\nChapter 1\nInterlude: Ann\nChapter 2\nEpilogue")
    == ["Prologue", "1", "Interlude", "2", "Epilogue"]
}
