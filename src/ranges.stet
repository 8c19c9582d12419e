// Reads which chapters are meant by text such as "Prologue, 7, 12 to 14".
import csv
import ./words { key_of }

// The chapters at the positions `first..=last`.
pub data Range { first: Int, last: Int } where first <= last

pub fn all(chapters: Size) -> Range { Range { first: 0, last: chapters - 1 } }

pub fn Range.size(self) -> Int { @last - @first + 1 }

// Whether it has any of the chapters at the positions `start..end`.
pub fn Range.meets(self, start: Int, end: Int) -> Bool { start <= @last and @first < end }

pub fn covers(ranges: [Range], chapter: Int) -> Bool {
  ranges.any(range => range.first <= chapter <= range.last)
}

pub type Problem = unknown(Text) | shown_twice(Text) | backwards(Text)

// What a message quotes from the text that was read. Each caller has its own way to quote it.
pub fn Problem.quoted(self) -> Str {
  match self {
    :unknown(text) | :shown_twice(text) | :backwards(text) => text
  }
}

// The words that follow the quote.
pub fn Problem.reason(self) -> LogLine {
  match self {
    :unknown(_) => "which isn't a chapter of the story or a range of them"
    :shown_twice(_) => "which the story shows more than once"
    :backwards(_) => "which runs backwards"
  }
}

// Finds a story's chapters by their labels, in any case.
pub type Contents { positions: Map<Text, List<Int>>, chapters: Size, most_commas: Int }

pub fn Contents.new(labels: [Text]) -> Contents {
  var positions = Map<Text, List<Int>>(), most_commas = 0
  for at, label in labels {
    for spelling in spellings(label) {
      positions.get_or_insert(key_of(spelling), []).push_unique(at)
    }

    most_commas = max(most_commas, label.count(","))
  }

  Contents { positions, chapters: labels.size, most_commas }
}

// The CSV puts quotes around some labels, and an apostrophe before one that looks like a formula. A
// spreadsheet shows the apostrophe, but not the quotes.
fn spellings(label: Str) -> List<Text> {
  var out = csv.Writer.for_people(',', line_ending: :lf)
  out.write_cell(label)
  out.end_row()
  cell = out.take_text().trim_end()
  [label, cell, cell.trim_prefix(`"`).trim_suffix(`"`).replace(`""`, `"`)]
}

// `text` has single spaces, as `words.tidy` leaves it.
pub fn Contents.read(self, text: Str) -> List<Range> {
  parts = text.split(',').list()
  var ranges = List<Range>(), start = 0
  while start < parts.size {
    // A label that comes from a file's name may have commas, and a range has two labels.
    var end = min(start + 2 * @most_commas + 1, parts.size)
    while end > start + 1 and @ends_of(parts[start..end].join(",")) is none { end -= 1 }
    item = parts[start..end].join(",")
    if item.is_blank() { fail Problem.unknown(text) }
    ranges.push(@range_of(item.trim()))
    start = end
  }

  ranges
}

fn Contents.range_of(self, item: Str) -> Range {
  (from, to) = @ends_of(item) else fail Problem.unknown(item)
  first = @position_of(from)
  last = if to is some(label) { @position_of(label) } else { @chapters - 1 }
  if first > last { fail Problem.backwards(item) }
  Range { first, last }
}

// Returns the labels of the first and last chapters of `item`, if the story has them. The last is
// none for "to end". A label may have "to" in it as well, so each one is tried.
fn Contents.ends_of(self, item: Str) -> (Text, Text?)? {
  if @has(item) { return (item, item) }

  parts = item.words().list()
  for at, word in parts {
    if not word.equals_no_case_ascii("to") { continue }
    (from, to) = (parts[..at].join(" "), parts[at + 1..].join(" "))
    if not @has(from) { continue }
    if to.equals_no_case_ascii("end") { return (from, none) }
    if @has(to) { return (from, to) }
  }

  none
}

fn Contents.has(self, label: Str) -> Bool { @positions.has(key_of(label)) }

fn Contents.position_of(self, label: Str) -> Int {
  positions = @positions.get(key_of(label)) else panic("`ends_of` found this label")
  [at] = positions else fail Problem.shown_twice(label)
  at
}
