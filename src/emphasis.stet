// Lets a heading be read as it would be without Markdown's bold and italics.
import unicode

const marks = ascii_set("*_")

pub fn removed(text: Str) -> Text {
  var bare = "", rest = text
  while rest.find_in(marks) is some(start) {
    end = rest.skip(start, marks)
    is_kept = is_separator(rest[..start], rest[start..end], rest[end..])
    bare.add(rest[..if is_kept { end } else { start }])
    rest = rest[end..]
  }

  bare.add(rest)
  bare
}

// Whether a run of marks is what sets two things apart, as in "3 * Storm", "3_storm" and
// "**3**The Storm".
fn is_separator(before: Str, run: Str, after: Str) -> Bool {
  if before.ends_with(" ") { return after.starts_with(" ") }
  if unicode.split_suffix_where(before, is_alphanumeric).1.is_empty() { return false }
  word = unicode.split_prefix_where(after, is_alphanumeric).0
  (first, size) = word.decode_char(0) else return false
  run.has('_') or (unicode.is_upper(first) and size < word.size)
}

fn is_alphanumeric(c: Char) -> Bool { unicode.is_letter(c) or unicode.is_digit(c) }

// Takes the end of `removed(text)`, and returns that part of `text`, with its marks.
pub fn restored(ending: Str, text: Str) -> Str {
  var start = text.size
  for byte in reverse ending.bytes {
    start = text.bytes[..start].find_last(byte) else panic("removing marks adds nothing")
  }

  text[start..]
}

expect removed("**Chapter** _2_: *Ann*ual") == "Chapter 2: Annual"
expect removed("3 * Storm, 3_storm, **3**The Storm") == "3 * Storm, 3_storm, 3**The Storm"
expect restored(": Zoé Lee", "**Chapter 2**: *Zoé* Lee") == ": *Zoé* Lee"
