// Splits a story into chapters at its headings.
import unicode
import ./emphasis
import ./numbers
import ./typography
import ./words

// `label` is what the authors call the chapter, such as "12" or "Prologue".
pub data Chapter { label: Text, text: Text }

pub data Sections {
  front_matter: Text,  // Whatever comes before the first heading.
  chapters: List<Chapter>,
  near_headings: List<Text>,  // Lines that begin a paragraph like a heading, and aren't one.
}

type Heading { label: Text, title: Text }

const unnumbered: List<Text> = ["Prologue", "Interlude", "Epilogue"]
const decoration = ascii_set("#*=_~- \t")
const before_number = ascii_set("#: \t")

// If there's a `marker`, the headings are the lines that begin with it.
pub fn split(story: Str, marker: Text?) -> Sections {
  var front_matter = "", chapters = List<Chapter>(), numbered = 0, starts_paragraph = true
  var near_headings = List<Text>()
  for line in typography.lines(story) {
    plain = typography.plain(line)

    // Only a heading's title is text, so "Chapter Seven" doesn't mention someone called Seven.
    if heading(plain, marker, "{numbered + 1}", starts_paragraph) is some(found) {
      if numbers.value(found.label) is not none { numbered += 1 }
      chapters.push(Chapter { label: found.label, text: "{found.title}\n\n" })
    } else {
      if marker is none and starts_paragraph and near_heading(plain) is some(text) {
        near_headings.push(text)
      }

      if chapters.is_empty() {
        front_matter.add("{plain}\n")
      } else {
        chapters[chapters.size - 1].text.add("{line}\n")
      }
    }

    starts_paragraph = plain.is_blank()
  }

  Sections { front_matter, chapters, near_headings }
}

// Makes one chapter of all of `text`. It has `label`, unless it begins with a heading that has
// another.
pub fn whole(text: Str, marker: Text?, label: Str) -> Chapter {
  lines = typography.lines(text)
  (at, found) = opening_heading(lines, marker, label) else return Chapter { label, text }
  Chapter { label: found.label, text: "{found.title}\n\n{lines[at + 1..].join("\n")}" }
}

pub fn begins_with_heading(text: Str, marker: Text?) -> Bool {
  opening_heading(typography.lines(text), marker, "") is not none
}

// Returns the first line that isn't blank, and its position, if it's a heading.
fn opening_heading(lines: [Text], marker: Text?, default_label: Str) -> (Int, Heading)? {
  at = try lines.find_where(line => not typography.plain(line).is_blank())
  first = typography.plain(lines[at])
  (at, try heading(first.trim_start(), marker, default_label, true))
}

// The line is as `typography.plain` returns it.
fn heading(line: Str, marker: Text?, default_label: Str, starts_paragraph: Bool) -> Heading? {
  if marker is some(prefix) {
    return marked_heading(line, typography.plain(prefix), default_label)
  }

  usual_heading(line, starts_paragraph)
}

fn marked_heading(line: Str, marker: Str, default_label: Str) -> Heading? {
  rest = try line.strip_prefix(marker)
  if cut_label_after(emphasis.removed(marker), emphasis.removed(rest)) is some((label, title)) {
    return Heading { label, title: emphasis.restored(title, rest) }
  }

  if words.runs_on(line, marker.size) { return none }
  Heading { label: default_label, title: rest }
}

// A word such as "Episode" or "Ep." says that a number comes next, but "##" doesn't.
fn cut_label_after(marker: Str, rest: Str) -> (Text, Str)? {
  if cut_label(rest.trim_chars(decoration)) is some(found) { return found }
  last = marker.trim_end().trim_suffix(".").char_list().last()
  if not (last is some(c) and unicode.is_letter(c)) { return numbers.cut_bare_number(rest.trim()) }
  text = rest.trim_start_chars(before_number).trim()
  if numbers.cut_lettered(text) is some(found) { return found }

  // A colon may as well bring in a title, as in "Episode: Ten Years Later".
  if rest.trim().starts_with(":") {
    numbers.cut_bare_number(text)
  } else {
    numbers.cut_number(text)
  }
}

// A sentence may begin with these words too, or be wrapped so that a line does.
fn usual_heading(line: Str, starts_paragraph: Bool) -> Heading? {
  typed = line.trim_chars(decoration)
  text = emphasis.removed(typed)
  may_be_wrapped = not starts_paragraph and not line.trim_start().starts_with("#")
  if may_be_wrapped and starts_in_lower_case(text) { return none }
  (label, title) = try cut_label(text)
  if reads_on(title) { return none }
  Heading { label, title: emphasis.restored(title, typed) }
}

// Whether what follows a heading's words makes a sentence of them, as " is near" and "-like" do.
fn reads_on(rest: Str) -> Bool {
  starts_in_lower_case(rest.trim())
    or starts_in_lower_case(rest.trim_prefix("-"))
    or ["'", ","].any(it => rest.starts_with(it))
}

// Returns the line without its decoration, if it begins with "Chapter" and a number or a digit.
fn near_heading(line: Str) -> Text? {
  text = emphasis.removed(line.trim_chars(decoration))
  (word, rest) = unicode.split_prefix_where(text, unicode.is_letter)
  if not word.equals_no_case_ascii("chapter") { return none }
  (first, _) = try rest.trim().decode_char(0)
  if unicode.is_digit(first) or numbers.cut_number(rest.trim()) is not none { text } else { none }
}

fn cut_label(text: Str) -> (Text, Str)? {
  (word, rest) = unicode.split_prefix_where(text, unicode.is_letter)
  if word.equals_no_case_ascii("chapter") { return numbers.cut_number(rest.trim()) }
  (try unnumbered.first_where(name => name.equals_no_case_ascii(word)), rest)
}

fn starts_in_lower_case(text: Str) -> Bool {
  text.decode_char(0) is some((first, _)) and unicode.is_lower(first)
}
