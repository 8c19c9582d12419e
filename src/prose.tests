// Draws lists and stories with apostrophes, punctuation, accents and line wraps, and counts them in
// a way that shares nothing with the program.
//
// They're drawn as plain ASCII, in which q stands for é and | for a blank line. The model reads
// that, and the program reads it as `typed` writes it out.
import random

pub table Word | text: Str {
  al           | "Al"
  shouted      | "AL"
  lower_case   | "al"
  accented     | "Alq"
  unaccented   | "Ale"
  bo           | "Bo"
  s            | "s"
  t            | "t"
  ll           | "LL"
  digit        | "2"
}

// Only the first eight can be inside a listed name.
pub table Gap  | text: Str {
  space        | " "
  hyphen       | "-"
  apostrophe   | "'"
  possessive   | "'s "
  full_stop    | ". "
  nothing      | ""
  quote        | " \""
  unquote      | "\" "
  comma        | ", "
  dash         | "--"
  loose_hyphen | "- "
  opening      | " '"
  closing      | "' "
  emphasis     | "_"
  would_have   | "'d've "
  we_are       | "'re!"
  in_compound  | "'s-"
  blank_line   | "|"
}

type NameGap = Int where 0 <= it <= 7
type FurtherWords = List<(NameGap, Word)> where it.size <= 2
pub type Character = Int where 0 <= it <= 2

pub data Nickname { who: Character, first: Word, rest: FurtherWords }

pub fn Nickname.text(self) -> Text {
  "{@first.text}{@rest.map(((gap, word)) => "{Gap.all[gap].text}{word.text}").join("")}"
}

// Random words seldom make a name, so each gap is followed by a word, a name or a shouted name.
pub fn story(nicknames: [Nickname], gaps: [Gap], edit rng: random.Rng) -> Text {
  var choices = Word.all.map(word => "{word.text}")
  for name in nicknames {
    choices.extend([name.text(), name.text(), name.text().upper_ascii()])
  }

  var text = "So"
  for gap in gaps + Gap.all { text.add("{gap.text}{choices[rng.below(choices.size)]}") }
  text
}

// Writes each character in any of the ways that a reader would take for the same.
pub fn typed(plain: Str, may_wrap: Bool, edit rng: random.Rng) -> Text {
  var text = ""
  for at, byte in plain.bytes {
    var ways: List<Text> = match byte {
      'q' => ["é", "e\u{301}"]
      'Q' => ["É", "E\u{301}"]
      'A' => ["A", "A\u{ad}"]
      '\'' => ["'", "’", "‘", "‛", "ʼ", "´", "`", "′", "＇"]
      '"' => ["\"", "“", "”", "„", "\u{201f}"]
      '-' => ["-", "\u{2011}"]
      ' ' => [" ", "  ", "\u{a0}"]
      '|' => ["\n\n", " \r\n \r\n", "\r\r"]
      else => ["{Char(byte)}"]
    }

    if may_wrap and byte == ' ' { ways.extend([" \n", " \r\n  "]) }
    if may_wrap and byte == ' ' and plain[at - 1] != '-' { ways.push("\n") }
    if may_wrap and shape(plain, at - 1, 3) == "w-w" { ways.extend(["-\n", "-\r\n  "]) }

    // Markdown escapes an apostrophe, and a second export escapes the escape.
    if byte == '\'' {
      text.add(["", "", "\\", "\\\\\\", "\\\u{2060}"][rng.below(5)])
    }

    text.add(ways[rng.below(ways.size)])

    // Any word may be wrapped at a soft hyphen.
    if may_wrap and shape(plain, at, 2) == "ww" {
      text.add(["", "", "\u{ad}\n", "\u{ad}\r\n  "][rng.below(4)])
    }
  }

  text
}

// The `size` characters at `from`, with w for each letter or digit. Off the page they're spaces.
fn shape(page: Str, from: Int, size: Int) -> Text {
  var shown = ""
  for at in from..from + size {
    byte = page.get(at) else ' '
    shown.push_char(if byte.is_letter() or byte.is_digit() { 'w' } else { Char(byte) })
  }

  shown
}

fn has_ending(page: Str, at: Int) -> Bool {
  ["'s", "'d", "'ll", "'re", "'ve"].any(ending => {
    after = shape(page, at + ending.size, 2)
    page[at..].lower_ascii().starts_with(ending) and not after.starts_with("w") and after != "-w"
  })
}

fn is_inside_word(page: Str, at: Int) -> Bool {
  shape(page, at - 1, 2) == "ww"
    or shape(page, at - 2, 3) is "w-w" | "w'w"
    or (shape(page, at - 1, 3) is "w-w" | "w'w" and not has_ending(page, at))
}

// Underlines names with a pen, the longest first, and returns how many each character has.
pub fn counts(nicknames: [Nickname], page: Str) -> List<Int> {
  var is_underlined = List.filled(page.size, false), totals: List<Int> = [0, 0, 0]
  for length in reverse 1..=page.size {
    names = nicknames.map(name => name.text()).filter(name => name.size == length)
    spellings =
      names.flat_map(name => [name, name[..1].upper_ascii() + name[1..], name.upper_ascii()])
    if spellings.is_empty() { continue }
    for start in 0..=page.size - length {
      end = start + length
      seen = page[start..end]
      if not spellings.has(seen) or is_underlined[start..end].has(true) { continue }
      if is_inside_word(page, start) or is_inside_word(page, end) { continue }

      for at in start..end { is_underlined[at] = true }
      owners =
        nicknames.filter(name => name.text().equals_no_case_ascii(seen)).map(name => name.who)
      if owners.all(who => who == owners[0]) { totals[owners[0]] += 1 }
    }
  }

  totals
}
