// Splits a story into chapters at its headings.
import ./headings { Heading }
import ./numbers
import ./typography

// `label` is what the authors call the chapter, such as "12" or "Prologue".
pub data Chapter { label: Text, text: Text }

pub data Sections {
  front_matter: Text,  // Whatever comes before the first heading.
  chapters: List<Chapter>,
  near_headings: List<Text>,  // Lines that begin a paragraph like a heading, and aren't one.
}

// If there's a `marker`, the headings are the lines that begin with it. One that has no label gets
// its place among the numbered chapters.
pub fn split(story: Str, marker: Text?) -> Sections {
  var front_matter = "", chapters = List<Chapter>(), numbered = 0, starts_paragraph = true
  var near_headings = List<Text>()
  for line in typography.lines(story) {
    plain = typography.plain(line)
    reading = headings.read(plain, marker, starts_paragraph)
    if reading is :near_heading(text) { near_headings.push(text) }

    // Only a heading's title is text, so "Chapter Seven" doesn't mention someone called Seven.
    if reading is :heading(found) {
      label = found.label else "{numbered + 1}"
      if numbers.value(label) is not none { numbered += 1 }
      chapters.push(Chapter { label, text: "{found.title}\n\n" })
    } else if chapters.is_empty() {
      front_matter.add("{plain}\n")
    } else {
      chapters[chapters.size - 1].text.add("{line}\n")
    }

    starts_paragraph = plain.is_blank()
  }

  Sections { front_matter, chapters, near_headings }
}

// Makes one chapter of all of `text`. It has `label`, unless it begins with a heading that has
// another.
pub fn whole(text: Str, marker: Text?, label: Str) -> Chapter {
  lines = typography.lines(text)
  (at, found) = opening_heading(lines, marker) else return Chapter { label, text }
  Chapter { label: found.label else label, text: "{found.title}\n\n{lines[at + 1..].join("\n")}" }
}

pub fn begins_with_heading(text: Str, marker: Text?) -> Bool {
  opening_heading(typography.lines(text), marker) is not none
}

// Returns the first line that isn't blank, and its position, if it's a heading.
fn opening_heading(lines: [Text], marker: Text?) -> (Int, Heading)? {
  at = try lines.find_where(line => not typography.plain(line).is_blank())
  first = typography.plain(lines[at])
  :heading(found) = headings.read(first.trim_start(), marker, true) else return none
  (at, found)
}
