// Reads a chapter's number, however it's written: 21, XXI or Twenty-One.
import unicode
import ./words

const small: List<Text> = [
  "", "one", "two", "three", "four", "five", "six", "seven", "eight", "nine", "ten", "eleven",
  "twelve", "thirteen", "fourteen", "fifteen", "sixteen", "seventeen", "eighteen", "nineteen",
]

const tens: List<Text> = [
  "", "", "twenty", "thirty", "forty", "fifty", "sixty", "seventy", "eighty", "ninety",
]

const spelled_numbers = spell_numbers()
const longest_spelling = "seven hundred and seventy-seven".size
const separators: List<Text> = [":", ". ", ")", "- ", "--", "–", "—", "|"]

// Returns the number that `text` begins with, in digits, and the text after it.
pub fn cut_number(text: Str) -> (Text, Str)? {
  for end in reverse 1..=min(text.size, longest_spelling) {
    if end < text.size and (text[end].is_letter() or text[end].is_digit()) { continue }
    word = text.slice(0, end) else continue
    if word.parse_digits(10) is some(number) { return ("{number}", text[end..]) }
    if is_fraction(word) { return (word, text[end..]) }
    number = spelled_numbers.get(word.lower_ascii().replace("-", " ")) else continue
    if not words.runs_on(text, end) { return ("{number}", text[end..]) }
  }

  none
}

// The same, for text that may as well be a title, such as "Ten Years Later" or "Liv". A number in
// letters has to be set apart from any words after it, and a numeral has to be in one case.
pub fn cut_bare_number(text: Str) -> (Text, Str)? {
  (number, rest) = try cut_number(text)
  word = text[..text.size - rest.size]
  if word[0].is_digit() { return (number, rest) }

  is_numeral = word.lower_ascii().bytes.all(letter => "ivxlcdm".has(letter))
  is_name = is_numeral and word != word.lower_ascii() and word != word.upper_ascii()
  is_apart = separators.any(separator => rest.trim_start().starts_with(separator))
    or not words.tokens(rest).any(token => words.is_word(token))
  if is_apart and not is_name { (number, rest) } else { none }
}

// Returns a label such as "2b" as it's written, and the text after it. The letter has to have a
// case, since the 章 of 第7章 is a word.
pub fn cut_lettered(text: Str) -> (Text, Str)? {
  (digits, rest) = unicode.split_prefix_where(text, c => c.is_digit())
  (letter, title) = unicode.split_prefix_where(rest, c => unicode.is_letter(c) or c.is_digit())
  [only] = letter.char_list() else return none
  has_case = unicode.category(only) is :lowercase_letter | :uppercase_letter
  if has_case and not digits.is_empty() { (digits + letter, title) } else { none }
}

// Compares as the number does, since the digits after the point have no zeros at their end.
pub type Value { whole: Int, fraction: Text }

Value is Ordered

pub fn Value.is_whole(self) -> Bool { @fraction.is_empty() }

pub fn Value.can_follow(self, before: Value) -> Bool {
  before < self and @whole - before.whole <= 1
}

// Returns the value of a chapter's label, if it's a number such as "12" or "12.5".
pub fn value(label: Str) -> Value? {
  (whole, part) = label.cut('.')
  if part is not none and not is_fraction(label) { return none }
  Value { whole: try whole.parse_digits(10), fraction: (part else "").trim_end_chars("0") }
}

// Serials often slip in a chapter 12.5.
fn is_fraction(word: Str) -> Bool {
  (whole, some(part)) = word.cut('.') else return false
  whole.parse_digits(10) is not none and part.parse_digits(10) is not none
}

fn spell_numbers() -> Map<Text, Int> {
  var spelled = Map<Text, Int>()
  for number in 1..1000 {
    spelled[roman(number)] = number
    spelled[english(number)] = number
    spelled[english(number).replace(" and ", " ")] = number
  }

  spelled
}

fn english(number: Int) -> Text {
  if number < 20 { return small[number] }
  if number < 100 { return "{tens[number / 10]} {small[number % 10]}".trim() }
  hundreds = "{small[number / 100]} hundred"
  if number % 100 == 0 { hundreds } else { "{hundreds} and {english(number % 100)}" }
}

fn roman(number: Int) -> Text {
  roman_digit(number / 100, "c", "d", "m")
    + roman_digit(number / 10 % 10, "x", "l", "c")
    + roman_digit(number % 10, "i", "v", "x")
}

fn roman_digit(digit: Int, one: Str, five: Str, ten: Str) -> Text {
  match digit {
    0..=3 => one.repeat(digit)
    4 => one + five
    9 => one + ten
    else => five + one.repeat(digit - 5)
  }
}

expect cut_number("007: Title") == ("7", ": Title")
expect cut_number("12.5. Title") == ("12.5", ". Title")
expect cut_number("XCIV") == ("94", "")
expect cut_number("Twenty-One Guns") == ("21", " Guns")
expect cut_number("One Hundred and Two—End") == ("102", "—End")
expect cut_number("Notes") is none
expect cut_number("12th") is none
expect cut_lettered("2b: Title") == ("2b", ": Title")
expect ["2", "b", "2nd", "3x04", "2 b", "1º"].all(text => cut_lettered(text) is none)
expect value("007") == value("7.0")
expect value("12.50") == value("12.5")
expect ["", "Prologue", "ch12.5", "12.", "1.2.3", "2026-05"].all(label => value(label) is none)
