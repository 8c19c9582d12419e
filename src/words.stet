// Cuts text into tokens: whole words, single punctuation marks and spaces. Names are matched token
// by token, which is why one can't be found inside another word.
import unicode
import ./typography

// Returns the tokens of `text`, after removing the differences that a reader wouldn't notice.
pub fn tokens(text: Str) -> List<Text> {
  spec plain = plain_chars(text)
  spec places = cuts(plain)
  claim are_cuts(plain, places) and result.size == places.size - 1

  // Each token is the text between two cuts, and neither of them is inside a word.
  claim every i in 0..result.size {
    result[i] == token_text(plain[places[i]..places[i + 1]])
      and not is_inside_word(plain, places[i])
      and not is_inside_word(plain, places[i + 1])
  }

  chars = plain_chars(text)
  ends = cuts(chars)
  List.filled_by(ends.size - 1, i => token_text(chars[ends[i]..ends[i + 1]]))
}

// Returns `text` as its tokens spell it, with no space at either end.
pub fn tidy(text: Str) -> Text { tokens(text).join("").trim() }

// Texts that differ only in case have the same key. Capitals alone wouldn't do, since ß has two,
// and nor would lower case, since ı and i share a capital. The capitals of ΐ and ŉ need tidying
// again.
pub fn key_of(text: Str) -> Text { tidy(unicode.upper(unicode.lower(text))) }

fn cuts(chars: [Char]) -> List<Int> {
  claim are_cuts(chars, result)
  claim every cut in result { not is_inside_word(chars, cut) }

  var found: List<Int> = [0], start = 0
  while start < chars.size {
    invariant found.size > 0 and found[0] == 0 and found[found.size - 1] == start

    // Each token begins where the last one ended, which is outside any word.
    invariant 0 <= start <= chars.size and not is_inside_word(chars, start)

    // So there's one token between each cut and the next.
    invariant every i in 1..found.size { is_token(chars, found[i - 1], found[i]) }

    start = token_end(chars, start)
    found.push(start)
  }

  found
}

// Tells a word from a space, a punctuation mark or an ending.
pub fn is_word(token: Str) -> Bool {
  token.decode_char(0) is some((first, _)) and (unicode.is_letter(first) or is_word_char(first))
}

// Whether the byte at `at` in `text` is a letter that carries on the word before it.
pub fn runs_on(text: Str, at: Int) -> Bool {
  (next, _) = text.decode_char(at) else return false
  last = text[..at].char_list().last() else return false
  is_word_char(last) and is_word_char(next) and not unicode.is_digit(next)
}

fn plain_chars(text: Str) -> List<Char> {
  visible = typography.plain(text)
  chars = visible.char_list()
  if visible.contains("-\n") or visible.contains("\u{ad}\n") { unwrap_words(chars) } else { chars }
}

// Takes out the line break in a word that has been wrapped at a hyphen. A soft hyphen goes too.
fn unwrap_words(take chars: List<Char>) -> List<Char> {
  var kept = 0, at = 0
  while at < chars.size {
    if chars[at] == '\n' {
      is_soft = kept >= 1 and chars[kept - 1] == typography.soft_hyphen
      if is_soft { kept -= 1 }
      is_hard = kept >= 1 and chars[kept - 1] == '-'
      last = if is_hard { kept - 2 } else { kept - 1 }
      if (is_soft or is_hard) and last >= 0 and is_word_char(chars[last]) {
        next = run_end(chars, at + 1, c => c is ' ' | '\t')
        if next < chars.size and is_word_char(chars[next]) { at = next }
      }
    }

    chars[kept] = chars[at]
    kept += 1
    at += 1
  }

  chars.truncate(kept)
  chars
}

// A name may wrap onto the next line, but it doesn't run on past a blank line.
fn token_text(chars: [Char]) -> Text {
  require chars.size > 0
  claim if not chars[0].is_space() { result.chars.remaining() == chars }

  if chars[0].is_space() {
    return if chars.count(c => c == '\n') >= 2 { "\n" } else { " " }
  }

  text_of(chars)
}

fn text_of(chars: [Char]) -> Text {
  claim result.chars.remaining() == chars

  var text = ""
  for c in chars { text.push_char(c) }

  text
}

fn token_end(chars: [Char], start: Int) -> Int {
  proved require 0 <= start < chars.size and not is_inside_word(chars, start)
  claim is_token(chars, start, result)

  if chars[start].is_space() { return run_end(chars, start, c => c.is_space()) }
  if not is_word_char(chars[start]) and not is_ending(chars, start) { return start + 1 }

  var end = word_end(chars, start + 1)
  while joins_words(chars, end) {
    invariant start < end <= chars.size
      and not has_word_char(chars, end)
      and has_word_char(chars, end - 1)
    invariant every at in start + 1..end { is_inside_word(chars, at) }

    end = word_end(chars, end + 1)
  }

  end
}

fn word_end(chars: [Char], start: Int) -> Int {
  proved require 0 <= start <= chars.size
  claim start <= result <= chars.size and not has_word_char(chars, result)
  claim every at in start..result { has_word_char(chars, at) }

  run_end(chars, start, is_word_char)
}

fn run_end(chars: [Char], start: Int, belongs: fn(Char) -> Bool) -> Int {
  var end = start
  while end < chars.size and belongs(chars[end]) { end += 1 }
  end
}

// Whether the character at `at` makes one word of its neighbors, as in "Anne-Marie" and "O'Brien".
fn joins_words(chars: [Char], at: Int) -> Bool {
  is_between_words(chars, at) and chars[at] is '-' | '\'' and not is_ending(chars, at)
}

// What an apostrophe can add to a name and leave it that name. "Don't" is one word, but "Don's" is
// "Don" and an ending. The 's of "Cat's-Eye" is in the middle of a compound, so it ends nothing.
fn is_ending(chars: [Char], at: Int) -> Bool {
  claim result == has_ending(chars, at)

  if chars[at] != '\'' or not is_between_words(chars, at) { return false }
  end = word_end(chars, at + 1)
  if is_between_words(chars, end) and chars[end] == '-' { return false }
  chars[at + 1..end].map(c => c.lower_ascii()) is ['s']
    | ['d']
    | ['l', 'l']
    | ['r', 'e']
    | ['v', 'e']
}

fn is_between_words(chars: [Char], at: Int) -> Bool {
  0 < at < chars.size - 1 and is_word_char(chars[at - 1]) and is_word_char(chars[at + 1])
}

// Chinese and Japanese put no spaces between words, so each of their characters is a token. A run
// of katakana, which is how Japanese spells foreign names, is still one word.
inline fn is_word_char(c: Char) -> Bool {
  claim if c is 'a'..='z' | 'A'..='Z' | '0'..='9' { result }
  claim if c is '-' | '\'' or c.is_space() { not result }

  if Int(c) < 128 { return c is 'a'..='z' | 'A'..='Z' | '0'..='9' }
  if c.is_space() or unicode.script(c) is :han | :hiragana { return false }
  unicode.is_letter(c)
    or unicode.is_digit(c)
    or unicode.category(c) is :nonspacing_mark | :spacing_mark | :enclosing_mark
}

// The rest is the rule about words, for the claims above.

// Whether a cut just before the character at `at` would fall inside a word.
pub spec fn is_inside_word(chars: [Char], at: Int) -> Bool {
  (has_word_char(chars, at - 1) and has_word_char(chars, at))
    or has_joiner(chars, at - 1)
    or (has_joiner(chars, at) and not has_ending(chars, at))
}

spec fn is_inside_space(chars: [Char], at: Int) -> Bool {
  0 < at < chars.size and chars[at - 1].is_space() and chars[at].is_space()
}

spec fn has_word_char(chars: [Char], at: Int) -> Bool {
  0 <= at < chars.size and is_word_char(chars[at])
}

spec fn has_joiner(chars: [Char], at: Int) -> Bool {
  has_word_char(chars, at - 1) and has_word_char(chars, at + 1) and chars[at] is '-' | '\''
}

// 's, 'd, 'll, 're or 've, with no more of the word after it.
spec fn has_ending(chars: [Char], at: Int) -> Bool {
  if not has_joiner(chars, at) or chars[at] != '\'' { return false }
  first = chars[at + 1].lower_ascii()
  if is_end_of_compound(chars, at + 2) { return first is 's' | 'd' }
  has_word_char(chars, at + 2)
    and is_end_of_compound(chars, at + 3)
    and (first, chars[at + 2].lower_ascii()) is ('l', 'l') | ('r', 'e') | ('v', 'e')
}

spec fn is_end_of_compound(chars: [Char], at: Int) -> Bool {
  not has_word_char(chars, at) and not (has_joiner(chars, at) and chars[at] == '-')
}

// Whether `cuts` has, in order, all the places in `chars` that are inside neither a word nor a
// space.
pub spec fn are_cuts(chars: [Char], cuts: [Int]) -> Bool {
  cuts.size > 0
    and cuts[0] == 0
    and cuts[cuts.size - 1] == chars.size
    and every i in 1..cuts.size { is_token(chars, cuts[i - 1], cuts[i]) }
}

spec fn is_token(chars: [Char], start: Int, end: Int) -> Bool {
  0 <= start < end <= chars.size
    and not is_inside_word(chars, end)
    and not is_inside_space(chars, end)
    and every at in start + 1..end { is_inside_word(chars, at) or is_inside_space(chars, at) }
}
