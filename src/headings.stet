// The rules for which lines are headings, and for the label that each gives its chapter.
import unicode
import ./emphasis
import ./numbers
import ./typography
import ./words

pub type Reading =
  | heading(Heading)
  | near_heading(Text)  // It begins a paragraph like a heading. This is the text to quote.
  | prose

// A heading that's only a marker and a title, such as "## Storm", has no label.
pub data Heading { label: Text?, title: Text }

// The chapters that go by a word in place of a number, in a heading or in a file's name.
pub table Unnumbered | label: Str {
  prologue           | "Prologue"
  interlude          | "Interlude"
  epilogue           | "Epilogue"
}

const decoration = ascii_set("#*=_~- \t")
const before_number = ascii_set("#: \t")

// The line is as `typography.plain` returns it. If there's a `marker`, the headings are the lines
// that begin with it.
pub fn read(line: Str, marker: Text?, starts_paragraph: Bool) -> Reading {
  prefix = marker else return read_usual(line, starts_paragraph)
  read_marked(line, typography.plain(prefix))
}

// The part of a line that may begin with a label. The rules read `bare`, which has no emphasis.
type Candidate { typed: Str, bare: Text }

fn Candidate.new(typed: Str) -> Candidate { Candidate { typed, bare: emphasis.removed(typed) } }

// `title` is cut from `bare`, and gets its marks back, since it's counted as the story's text is.
fn Candidate.heading(self, label: Str, title: Str) -> Reading {
  :heading(Heading { label, title: emphasis.restored(title, @typed) })
}

// With no marker, a heading begins with a usual label. But a sentence may begin with those words
// too, or be wrapped so that a line does.
fn read_usual(line: Str, starts_paragraph: Bool) -> Reading {
  text = Candidate(line.trim_chars(decoration))
  may_be_wrapped = not starts_paragraph and not line.trim_start().starts_with("#")
  if may_be_wrapped and starts_in_lower_case(text.bare) { return :prose }
  if cut_usual_label(text.bare) is some((label, title)) and not reads_on(title) {
    return text.heading(label, title)
  }

  if starts_paragraph and begins_like_chapter(text.bare) {
    :near_heading(text.bare)
  } else {
    :prose
  }
}

// Returns the label of "Chapter 12" or "Prologue", and the text after it.
fn cut_usual_label(text: Str) -> (Text, Str)? {
  if after_chapter(text) is some(rest) { return numbers.cut_number(rest) }
  (word, rest) = unicode.split_prefix_where(text, unicode.is_letter)
  kind = try Unnumbered.all.first_where(it => it.label.equals_no_case_ascii(word))
  (kind.label, rest)
}

// Whether it begins with "Chapter" and a number or a digit, as "Chapter 2b" does.
fn begins_like_chapter(text: Str) -> Bool {
  rest = after_chapter(text) else return false
  (first, _) = rest.decode_char(0) else return false
  unicode.is_digit(first) or numbers.cut_number(rest) is not none
}

// Returns what follows the first word, if that's "Chapter" in any case.
fn after_chapter(text: Str) -> Str? {
  (word, rest) = unicode.split_prefix_where(text, unicode.is_letter)
  if word.equals_no_case_ascii("chapter") { rest.trim() } else { none }
}

// Whether what follows a label makes a sentence of it, as " is near" and "-like" do.
fn reads_on(rest: Str) -> Bool {
  starts_in_lower_case(rest.trim())
    or starts_in_lower_case(rest.trim_prefix("-"))
    or ["'", ","].any(it => rest.starts_with(it))
}

fn starts_in_lower_case(text: Str) -> Bool {
  text.decode_char(0) is some((first, _)) and unicode.is_lower(first)
}

// A line that begins with the marker is a heading, even if it reads on as a sentence. The exception
// is one with no label, in which the marker is only the start of a word, as Part is in "Party".
fn read_marked(line: Str, marker: Str) -> Reading {
  text = Candidate(line.strip_prefix(marker) else return :prose)
  found = cut_usual_label(text.bare.trim_chars(decoration)) else cut_number_after(marker, text.bare)
  if found is some((label, title)) { return text.heading(label, title) }
  if words.runs_on(line, marker.size) { return :prose }
  :heading(Heading { label: none, title: text.typed })
}

// What leads from a marker into the rest of its line says how surely a number comes next.
type LeadIn =
  | word            // "Episode Ten Years Later" is chapter 10.
  | word_and_colon  // "Episode: Ten Years Later" is a title, though "Episode: Ten" is chapter 10.
  | symbol          // "## Ten Years Later" is a title, and so is "## 3D".

fn lead_in(marker: Str, rest: Str) -> LeadIn {
  last = emphasis.removed(marker).trim_end().trim_suffix(".").char_list().last()
  if not (last is some(c) and unicode.is_letter(c)) { return :symbol }
  if rest.trim().starts_with(":") { :word_and_colon } else { :word }
}

// Returns the number that `rest` begins with, as a label, and the text after it.
fn cut_number_after(marker: Str, rest: Str) -> (Text, Str)? {
  text = rest.trim_start_chars(before_number).trim()
  match lead_in(marker, rest) {
    :word => numbers.cut_lettered(text) else numbers.cut_number(text)
    :word_and_colon => numbers.cut_lettered(text) else numbers.cut_bare_number(text)
    :symbol => numbers.cut_bare_number(rest.trim())
  }
}
