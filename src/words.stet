// Cuts text into tokens: whole words, single punctuation marks and spaces. Names are matched token
// by token, which is why one can't be found inside another word.
import unicode

// What an apostrophe can add to a name and leave it that name. "Don't" is one word, but "Don's" is
// "Don" and an ending.
const endings: List<Text> = ["'s", "'d", "'ll", "'re", "'ve"]

// Returns the tokens of `text`, after removing the differences that a reader wouldn't notice.
pub fn tokens(text: Str) -> List<Text> {
  chars = plain_chars(text)
  var found = List<Text>(), start = 0
  while start < chars.size {
    end = token_end(chars, start)
    found.push(token_text(chars[start..end]))
    start = end
  }

  found
}

// Tells a word from a space, a punctuation mark or an ending.
pub fn is_word(token: Str) -> Bool {
  token.decode_char(0) is some((first, _)) and (unicode.is_letter(first) or is_word_char(first))
}

fn plain_chars(text: Str) -> List<Char> {
  var visible = ""
  for c in text.replace("\r\n", "\n").chars {
    match c {
      '\r' | '\u{c}' => visible.push('\n')
      '’' | '‘' | 'ʼ' => visible.push('\'')
      '\u{2010}' | '\u{2011}' => visible.push('-')
      '\u{200b}' => visible.push(' ')  // A zero-width space still ends a word.
      else => if not unicode.is_default_ignorable(c) { visible.push_char(c) }
    }
  }

  unwrap_compounds(unicode.nfc(visible).char_list())
}

// Takes out the line break in a compound that has been wrapped at its hyphen.
fn unwrap_compounds(take chars: List<Char>) -> List<Char> {
  var kept = 0, at = 0
  while at < chars.size {
    if kept >= 2
        and chars[at] == '\n'
        and chars[kept - 1] == '-'
        and is_word_char(chars[kept - 2]) {
      next = run_end(chars, at + 1, c => c is ' ' | '\t')
      if next < chars.size and is_word_char(chars[next]) { at = next }
    }

    chars[kept] = chars[at]
    kept += 1
    at += 1
  }

  chars.truncate(kept)
  chars
}

// A name may wrap onto the next line, but it doesn't run on past a blank line.
fn token_text(chars: [Char]) -> Text {
  if chars[0].is_space() {
    return if chars.count(c => c == '\n') >= 2 { "\n" } else { " " }
  }

  text_of(chars)
}

fn text_of(chars: [Char]) -> Text {
  var text = ""
  for c in chars { text.push_char(c) }
  text
}

fn token_end(chars: [Char], start: Int) -> Int {
  if chars[start].is_space() { return run_end(chars, start, c => c.is_space()) }
  if not is_word_char(chars[start]) and not is_ending(chars, start) { return start + 1 }

  var end = run_end(chars, start + 1, is_word_char)
  while joins_words(chars, end) { end = run_end(chars, end + 1, is_word_char) }
  end
}

fn run_end(chars: [Char], start: Int, belongs: fn(Char) -> Bool) -> Int {
  var end = start
  while end < chars.size and belongs(chars[end]) { end += 1 }
  end
}

// Whether the character at `at` makes one word of its neighbors, as in "Anne-Marie" and "O'Brien".
fn joins_words(chars: [Char], at: Int) -> Bool {
  is_between_words(chars, at) and chars[at] is '-' | '\'' and not is_ending(chars, at)
}

// The 's of "Cat's-Eye" is in the middle of a compound, so it doesn't end anything.
fn is_ending(chars: [Char], at: Int) -> Bool {
  if chars[at] != '\'' or not is_between_words(chars, at) { return false }
  end = run_end(chars, at + 1, is_word_char)
  endings.has(text_of(chars[at..end]).lower_ascii())
    and not (is_between_words(chars, end) and chars[end] == '-')
}

fn is_between_words(chars: [Char], at: Int) -> Bool {
  0 < at < chars.size - 1 and is_word_char(chars[at - 1]) and is_word_char(chars[at + 1])
}

// Chinese and Japanese put no spaces between words, so each of their characters is a token. A run
// of katakana, which is how Japanese spells foreign names, is still one word.
fn is_word_char(c: Char) -> Bool {
  if Int(c) < 128 { return c is 'a'..='z' | 'A'..='Z' | '0'..='9' }
  if unicode.script(c) is :han | :hiragana { return false }
  unicode.is_letter(c)
    or unicode.is_digit(c)
    or unicode.category(c) is :nonspacing_mark | :spacing_mark | :enclosing_mark
}
