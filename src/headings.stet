// The rules for which lines are headings, and for the label that each gives its chapter.
import unicode
import ./emphasis
import ./numbers
import ./typography
import ./words

pub data Heading { label: Text, title: Text }

const unnumbered: List<Text> = ["Prologue", "Interlude", "Epilogue"]
const decoration = ascii_set("#*=_~- \t")
const before_number = ascii_set("#: \t")

// The line is as `typography.plain` returns it.
pub fn heading(line: Str, marker: Text?, default_label: Str, starts_paragraph: Bool) -> Heading? {
  if marker is some(prefix) {
    return marked_heading(line, typography.plain(prefix), default_label)
  }

  usual_heading(line, starts_paragraph)
}

fn marked_heading(line: Str, marker: Str, default_label: Str) -> Heading? {
  rest = try line.strip_prefix(marker)
  if cut_label_after(emphasis.removed(marker), emphasis.removed(rest)) is some((label, title)) {
    return Heading { label, title: emphasis.restored(title, rest) }
  }

  if words.runs_on(line, marker.size) { return none }
  Heading { label: default_label, title: rest }
}

// A word such as "Episode" or "Ep." says that a number comes next, but "##" doesn't.
fn cut_label_after(marker: Str, rest: Str) -> (Text, Str)? {
  if cut_label(rest.trim_chars(decoration)) is some(found) { return found }
  last = marker.trim_end().trim_suffix(".").char_list().last()
  if not (last is some(c) and unicode.is_letter(c)) { return numbers.cut_bare_number(rest.trim()) }
  text = rest.trim_start_chars(before_number).trim()
  if numbers.cut_lettered(text) is some(found) { return found }

  // A colon may as well bring in a title, as in "Episode: Ten Years Later".
  if rest.trim().starts_with(":") {
    numbers.cut_bare_number(text)
  } else {
    numbers.cut_number(text)
  }
}

// A sentence may begin with these words too, or be wrapped so that a line does.
fn usual_heading(line: Str, starts_paragraph: Bool) -> Heading? {
  typed = line.trim_chars(decoration)
  text = emphasis.removed(typed)
  may_be_wrapped = not starts_paragraph and not line.trim_start().starts_with("#")
  if may_be_wrapped and starts_in_lower_case(text) { return none }
  (label, title) = try cut_label(text)
  if reads_on(title) { return none }
  Heading { label, title: emphasis.restored(title, typed) }
}

// Whether what follows a heading's words makes a sentence of them, as " is near" and "-like" do.
fn reads_on(rest: Str) -> Bool {
  starts_in_lower_case(rest.trim())
    or starts_in_lower_case(rest.trim_prefix("-"))
    or ["'", ","].any(it => rest.starts_with(it))
}

// Returns the line without its decoration, if it begins with "Chapter" and a number or a digit.
pub fn near_heading(line: Str) -> Text? {
  text = emphasis.removed(line.trim_chars(decoration))
  (word, rest) = unicode.split_prefix_where(text, unicode.is_letter)
  if not word.equals_no_case_ascii("chapter") { return none }
  (first, _) = try rest.trim().decode_char(0)
  if unicode.is_digit(first) or numbers.cut_number(rest.trim()) is not none { text } else { none }
}

fn cut_label(text: Str) -> (Text, Str)? {
  (word, rest) = unicode.split_prefix_where(text, unicode.is_letter)
  if word.equals_no_case_ascii("chapter") { return numbers.cut_number(rest.trim()) }
  (try unnumbered.first_where(name => name.equals_no_case_ascii(word)), rest)
}

fn starts_in_lower_case(text: Str) -> Bool {
  text.decode_char(0) is some((first, _)) and unicode.is_lower(first)
}
