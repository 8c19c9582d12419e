// Removes the differences in how text was typed that a reader wouldn't notice. The list, the
// headings and the words all come through here, so that they agree.
import unicode

const other_line_ends: List<Text> = ["\r\n", "\r", "\u{b}", "\u{c}", "\u{85}", "\u{2028}"]
const paragraph_end = "\u{2029}"
pub const soft_hyphen: Char = '\u{ad}'

pub fn lines(text: Str) -> List<Text> { with_lf(text).split('\n').map(line => "{line}") }

// Returns `text` with one way to write each line end, space, apostrophe, double quote, hyphen and
// accent, and without the characters that can't be seen. A soft hyphen is only seen at the end of a
// line.
pub fn plain(text: Str) -> Text {
  var visible = "", previous = Char(' ')
  for c in with_lf(text).chars {
    match c {
      '\'' | '’' | '‘' | '‛' | 'ʼ' | '´' | '`' | '′' | '＇' => push_apostrophe(edit visible)
      '“' | '”' | '„' | '\u{201f}' => visible.push('"')
      ' '..='~' | '\t' => visible.push_char(c)
      '\n' => visible.add(if previous == soft_hyphen { "\u{ad}\n" } else { "\n" })
      '\u{2010}' | '\u{2011}' => visible.push('-')
      '\u{200b}' => if not visible.is_empty() { visible.push(' ') }  // It still ends a word.
      _ if c.is_space() => visible.push(' ')
      else => if not unicode.is_default_ignorable(c) { visible.push_char(c) }
    }

    previous = c
  }

  unicode.nfc(visible)
}

// Markdown escapes an apostrophe with a backslash. A run of them all goes, so that tidying a name
// or a title twice is the same as tidying it once.
fn push_apostrophe(edit text: Text) {
  while text.ends_with("\\") { _ = text.pop() }
  text.push('\'')
}

fn with_lf(text: Str) -> Text {
  var same = text.replace(paragraph_end, "\n\n")
  for end in other_line_ends {
    if same.contains(end) { same = same.replace(end, "\n") }
  }

  same
}
