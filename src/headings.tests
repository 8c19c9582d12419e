// These try the rules as a story meets them, through the functions that split it.
import ./chapters { Chapter, as_read, labels, split, whole }

test "headings come in many styles" {
  line = each(
    "Chapter 12",
    "\u{feff}chapter 12",
    "  CHAPTER XII.",
    "## Chapter Twelve: the storm",
    "**Chapter 12** The Storm",
    "=== Chapter 012 – The Storm ===",
  )
  expect labels(line) == ["12"]
}

test "a number may have a hyphen or a space that doesn't break" {
  expect labels("Chapter Twenty\u{2011}One\nChapter Twenty\u{a0}Two") == ["21", "22"]
}

test "prose isn't a heading" {
  line = each(
    "Chapter 12 is coming next week!",
    "Chapter 12's notes",
    "Chapter 12, she thought, was best.",
    "as told in\nchapter 12.",
    "Chapter Notes",
    "Chapters 1 and 2",
    "Prologues are dull.",
  )
  expect labels(line).is_empty()
}

table Margin | text: Str | is_markdown: Bool {
  nothing    | ""        | false
  indented   | "  "      | false
  bold       | "**"      | false
  dash       | "- "      | false
  top        | "# "      | true
  close      | "##"      | true
  deep       | " ### "   | true
  deep_bold  | "## **"   | true
}

table Start | text: Str   | label: Str {
  digits    | "Chapter 2" | "2"
  numeral   | "Chapter V" | "5"
  prologue  | "Prologue"  | "Prologue"
  interlude | "Interlude" | "Interlude"
  epilogue  | "Epilogue"  | "Epilogue"
}

type Case = lower | mixed | upper

test "a heading is only missed if it could be wrapped prose" (
  lines: List<(Margin, Start, Case, Bool)>,
) {
  var story = "Ann ran.", expected = List<Text>()
  for (margin, start, case, is_apart) in lines {
    text: Text = match case {
      :lower => start.text.lower_ascii()
      :mixed => start.text
      :upper => start.text.upper_ascii()
    }

    story.add("{if is_apart { "\n\n" } else { "\n" }}{margin.text}{text}")
    if is_apart or margin.is_markdown or case != :lower { expected.push(start.label) }
  }

  expect labels(story) == expected
}

// How a line may go on from a heading's words.
table Onward  | text: Str             | is_sentence: Bool {
  nothing     | ""                    | false
  title       | " The Storm"          | false
  colon       | ": the storm"         | false
  hyphen      | "-The Storm"          | false
  dash        | " - the storm"        | false
  loose_dash  | "- the storm"         | false
  two_hyphens | "--the storm"         | false
  long_dash   | "—the storm"          | false
  verb        | " is coming soon!"    | true
  comma       | ", she wrote."        | true
  possessive  | "'s end was near."    | true
  compound    | "-like dreams came."  | true
  accented    | "-évoquant, she said" | true
}

test "a sentence never starts a chapter, and is pointed out if it has a chapter's number" {
  (start, onward, mark) = (each(Start.all), each(Onward.all), each("", "**", "_"))
  found = split("{each("", "## ")}{mark}{start.text}{mark}{onward.text}", none)
  expect found.chapters.map(chapter => chapter.label)
    == if onward.is_sentence { [] } else { [start.label] }
  expect found.near_headings.size
    == if onward.is_sentence and start.text.starts_with("Chapter") { 1 } else { 0 }
}

test "a marker replaces the usual headings" {
  expect labels("Episode 4\nChapter 1\nEpisode V", "Episode") == ["4", "5"]
  expect labels("## Storm\n### Scene\n## Calm", "## ") == ["1", "2"]
}

test "chapters keep their own numbers after a marker" {
  expect labels("## Prologue\n## Chapter 1\n## Chapter Seven", "## ") == ["Prologue", "1", "7"]
  expect labels("## Prologue\n## Storm\n## Interlude\n## Calm", "## ")
    == ["Prologue", "1", "Interlude", "2"]
}

// Each of these could begin a title, and also reads as a number.
table Opening | text: Str    | number: Str {
  one         | "One"        | "1"
  compound    | "Twenty-One" | "21"
  pronoun     | "I"          | "1"
  shouted     | "XI"         | "11"
  letter      | "X"          | "10"
}

table Sequel | text: Str | is_apart: Bool {
  nothing    | ""        | true
  full_stop  | "."       | true
  colon      | ": Ann"   | true
  numbered   | ". Ann"   | true
  dash       | " - Ann"  | true
  long_dash  | "—Ann"    | true
  phrase     | " Ann"    | false
  compound   | "-Ann"    | false
  initials   | ".J. Ann" | false
  possessive | "'s Ann"  | false
  comma      | ", Ann"   | false
}

test "after a marker, a chapter has the number that a reader would give it, and all its title" (
  headings: List<(Opening, Sequel, Bool)>,
) {
  marker = each("## ", "***", "POV: ")
  var story = "{marker}Prologue", expected: List<(Text, Text)> = [("Prologue", "")]
  for at, (opening, sequel, says_chapter) in headings {
    story.add("\n{marker}{if says_chapter { "Chapter " } else { "" }}{opening.text}{sequel.text}")
    expected.push(
      if says_chapter or sequel.is_apart {
        (opening.number, sequel.text.trim())
      } else {
        ("{at + 1}", opening.text + sequel.text)
      }
    )
  }

  expect split(story, marker).chapters.map(as_read) == expected
}

// Each row is the pieces of a line, which marks may go around.
const lead_ins: List<List<Text>> = [[], ["Chapter", " "], ["chapter", " "], ["#"], [":", " "]]

const numerals: List<List<Text>> = [
  ["41"],
  ["12", ".5"],
  ["XI"],
  ["Ten"],
  ["Twenty", "-", "One"],
  ["2", "b"],
  ["Liv"],
  ["Epilogue"],
]

const tails: List<List<Text>> = [
  [],
  [".", " ", "Storm"],
  [":", " ", "the storm"],
  [" ", "The Storm"],
  [" ", "is", " ", "near!"],
  [",", " ", "she wrote."],
  ["'s", " ", "end"],
  ["-", "like", " ", "dreams"],
  [" - ", "Storm"],
]

fn shown(line: Str, marker: Text?) -> (List<Text>, List<Text>, Text) {
  (labels(line, marker), split(line, marker).near_headings, whole(line, marker, "file").label)
}

test "bold and italics change no chapter's number, and neither make a heading nor hide one" {
  (start, marker): (Str, Text?) =
    each(("", none), ("## ", none), ("## ", "## "), ("Episode ", "Episode"))
  pieces = each(lead_ins) + each(numerals) + each(tails)
  plain = shown(start + pieces.join(""), marker)
  for first in 0..pieces.size {
    for end in first + 1..=pieces.size {
      (before, inside, after) =
        (pieces[..first].join(""), pieces[first..end].join(""), pieces[end..].join(""))
      if inside != inside.trim() { continue }

      // Markdown's underscores don't work inside a word.
      is_in_word = [first, end].any(at => 0 < at < pieces.size and pieces[at] == "b")
      for mark in ["*", "**", "***", "_", "__"] {
        if is_in_word and mark.has('_') { continue }
        expect shown("{start}{before}{mark}{inside}{mark}{after}", marker) == plain
      }
    }
  }
}

table Joint | text: Str {
  space     | " "
  hash      | " #"
  spaced    | " # "
  colon     | ": "
  close     | ":"
  both      | ": #"
  wide      | " : "
}

// What may follow a marker's word. One with no label is all title.
table Written | text: Str | label: Str? | is_counted: Bool {
  digits      | "41"      | "41"        | true
  padded      | "007"     | "7"         | true
  half        | "12.5"    | "12.5"      | true
  numeral     | "XI"      | "11"        | true
  lettered    | "2b"      | "2b"        | false
  capital     | "02B"     | "02B"       | false
  cyrillic    | "2б"      | "2б"        | false
  ordinal     | "2nd"     | none        | true
  seat        | "2b3"     | none        | true
  title       | "Storm"   | none        | true
}

test "after a marker's word, a chapter has its own label, or else its place" (
  headings: List<(Joint, Written, Bool)>,
) {
  marker = each("Episode", "Chapter", "## Ep.", "Часть")
  var story = "", expected = List<Text>(), place = 0
  for (joint, written, has_title) in headings {
    story.add("{marker}{joint.text}{written.text}{if has_title { ": Ann" } else { "" }}\n")
    if written.is_counted { place += 1 }
    expected.push(if written.label is some(label) { label } else { "{place}" })
  }

  expect labels(story, marker) == expected
}

test "a title after a marker's colon isn't a number because it begins like one" {
  title = each("Ten Years Later", "Liv", "I Am Ann")
  expect split("Episode: {title}", "Episode").chapters.map(as_read) == [("1", ": {title}")]
}

test "a word for \"chapter\" that follows its number isn't a letter such as the b of 2b" {
  expect labels("第7章", "第") == ["7"] and labels("제7장", "제") == ["7"]
}

test "after a marker that doesn't end in a word, 3D is a title" {
  expect labels("## 3D", "## ") == ["1"]
}

test "marks that set a title apart from its number still do" {
  title = each(" * the storm", "_the storm", "**The Storm**", "_2")
  expect labels("Chapter 3{title}", each(none, "Chapter")) == ["3"]
}

test "the marks in a title are text, as they are in the story" {
  expect split("**Chapter 3**: *Mira* Vale", each(none, "**Chapter")).chapters.map(as_read)
    == [("3", ": *Mira* Vale")]
}

test "a name is a title, even if its letters are numerals" {
  name = each("Liv", "Vi", "Di", "Li", "Xi", "Clix")
  expect split("## {name}", "## ").chapters.map(as_read) == [("1", name)]
}

test "a word isn't a number because it begins like one" {
  expect labels("CHAPTER DÉJÀ VU").is_empty()
  expect split("## Léa Returns", "## ").chapters
    == [Chapter { label: "1", text: "Léa Returns\n\n" }]
}

test "a word isn't a marker because it begins like one" {
  expect labels("PART 1\nPARTED AT LAST\nPART2\nPARTIII\nPART: END", "PART") == ["1", "2", "3", "4"]
  expect labels("第一章\n第二章", "第") == ["1", "2"]
}

table Piece | text: Str {
  space     | " "
  roman     | "L"
  english   | "Ten"
  plain     | "ED"
  accented  | "É"
  cyrillic  | "Я"
  hyphen    | "-"
  stop      | "."
}

fn letter_runs(text: Str) -> List<Str> {
  unicode.split_where(text, c => not unicode.is_letter(c)).filter(run => not run.is_empty())
}

test "cutting off a heading makes no word that wasn't there" (pieces: List<Piece>) {
  start = each("Chapter ", "Prologue", "PART", "## ")
  marker: Text? = each(none, start)
  line = start + pieces.map(piece => piece.text).join("")
  for chapter in split(line, marker).chapters + [whole(line, marker, "file")] {
    expect letter_runs(chapter.text).all(run => letter_runs(line).has(run))
  }
}

test "any text can follow a heading's word" (text: Text, marker: Text?) {
  _ = split("Chapter {text}", marker)
  _ = split("Chapter *2*{text}_", each(none, "Chapter"))
}
