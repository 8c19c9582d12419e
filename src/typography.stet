// Removes the differences in how text was typed that a reader wouldn't notice. The list, the
// headings and the words all come through here, so that they agree.

const other_line_ends: List<Text> = ["\r\n", "\r", "\u{b}", "\u{c}", "\u{85}", "\u{2028}"]
const paragraph_end = "\u{2029}"

// Returns `text` with LF for each line end, and a blank line for each paragraph separator.
pub fn with_lf(text: Str) -> Text {
  var plain = text.replace(paragraph_end, "\n\n")
  for end in other_line_ends {
    if plain.contains(end) { plain = plain.replace(end, "\n") }
  }

  plain
}

pub fn lines(text: Str) -> List<Text> { with_lf(text).split('\n').map(line => "{line}") }
