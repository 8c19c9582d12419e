// Lets a heading be read as it would be without Markdown's bold and italics.
import unicode

const marks = ascii_set("*_")

pub fn removed(text: Str) -> Text {
  var bare = "", rest = text
  while rest.find_in(marks) is some(start) {
    end = rest.skip(start, marks)
    is_kept = is_separator(rest[..start], rest[start..end], rest[end..])
    bare.add(rest[..if is_kept { end } else { start }])
    rest = rest[end..]
  }

  bare.add(rest)
  bare
}

// Whether a run of marks is what sets two things apart, as in "3 * Storm", "3_storm" and
// "**3**The Storm".
fn is_separator(before: Str, run: Str, after: Str) -> Bool {
  if before.ends_with(" ") { return after.starts_with(" ") }
  if unicode.split_suffix_where(before, is_alphanumeric).1.is_empty() { return false }
  word = unicode.split_prefix_where(after, is_alphanumeric).0
  (first, size) = word.decode_char(0) else return false

  // The run has a letter or a digit on each side. Markdown takes no underscore there as emphasis,
  // so one always separates. Asterisks only do before a new word, which is a capital with more
  // after it. So "*Ann*ual" and "**2**B" are each one word.
  starts_new_word = unicode.is_upper(first) and size < word.size
  run.has('_') or starts_new_word
}

fn is_alphanumeric(c: Char) -> Bool { unicode.is_letter(c) or unicode.is_digit(c) }

// Takes the end of `removed(text)`, which may have been trimmed, and returns `text` from there on,
// with its marks.
//
// `removed` only drops marks, so the bytes of `ending` are all in `text`, in order, and a search
// back finds each in turn. A mark is ASCII, so it's never taken for part of another character. The
// last byte that's found is the first of `ending`, so the cut is between two characters.
pub fn restored(ending: Str, text: Str) -> Str {
  var start = text.size
  for byte in reverse ending.bytes {
    start = text.bytes[..start].find_last(byte) else panic("removing marks adds nothing")
  }

  text[start..]
}

expect removed("**Chapter** _2_: *Ann*ual") == "Chapter 2: Annual"
expect removed("3 * Storm, 3_storm, **3**The Storm") == "3 * Storm, 3_storm, 3**The Storm"
expect removed("**2**B") == "2B"
expect restored(": Zoé Lee", "**Chapter 2**: *Zoé* Lee") == ": *Zoé* Lee"
