// The survey in words and numbers: the report, the CSV, and the phrases that the picture shares.
import csv
import unicode
import ./absences { Absence }
import ./numbering
import ./survey { Character, SharedName, Survey }

const longest_quote = 60  // In columns.

pub fn text(found: Survey) -> Text { lines_of(found).join("\n") }

fn lines_of(found: Survey) -> List<Text> {
  // Each shared nickname has a line, below the summary and the table.
  claim result.size >= 2 + found.shared.size
  claim every at, name in found.shared { result[2 + at] == describe_shared(name) }

  var rows: List<List<Text>> = [["Character", "Mentions", "Chapters", "Long absences"]]
  for character in found.characters {
    rows.push([
      character.name,
      character.total_in(found.shown).with_commas(),
      character.counts_in(found.shown).count(count => count > 0).with_commas(),
      character.absences.map(absence => describe_absence(found, absence)).join(", "),
    ])
  }

  table = unicode.format_table(rows, [:left, :right, :right, :left])
  heading: List<Text> = [summary(found), table.trim_end()]
  warnings = numbering.jumps(found.labels)
    .map(((before, after)) => "Check the headings: chapter {after} follows chapter {before}.")
  slips = found.characters.filter_map(character => slips_line(character, found.labels))
  heading + found.shared.map(name => describe_shared(name)) + slips + warnings
}

pub fn summary(found: Survey) -> Text {
  var chapters = found.labels.size.with_noun("chapter", "chapters")
  if found.shown.size() < found.labels.size {
    chapters = "{found.shown.size().with_commas()} of {chapters}"
  }

  "{found.shown_total().with_noun("mention", "mentions")} in {chapters}"
}

pub fn describe_absence(found: Survey, absence: Absence) -> Text {
  if absence.start == 0 { return "never mentioned" }
  var length = absence.length().with_noun("chapter", "chapters")
  if absence.is_planned { length.add(", planned") }
  if absence.end == found.labels.size {
    return "not seen since {found.labels[absence.start - 1]} ({length})"
  }

  if absence.length() == 1 { return "absent {found.labels[absence.start]} ({length})" }

  "absent {found.labels[absence.start]}–{found.labels[absence.end - 1]} ({length})"
}

pub fn describe_shared(name: SharedName) -> Text {
  last = name.owners.size - 1
  owners = "{name.owners[..last].join(", ")} and {name.owners[last]}"
  "“{name.text}” is shared by {owners}, so it isn't counted ({name.uses.with_noun("use", "uses")})."
}

fn slips_line(character: Character, labels: [Text]) -> Text? {
  if character.slips.is_empty() { return none }
  "{character.name} is away but mentioned in {character.slips.map(at => labels[at]).join(", ")}."
}

pub fn near_headings_warning(lines: [Text]) -> Text? {
  first = unicode.truncate(try lines.first(), longest_quote)
  if lines.size == 1 {
    return "Check the headings: 1 line begins like a heading but isn't taken as one: “{first}”."
  }

  "Check the headings: {lines.size.with_commas()} lines begin like a heading but aren't taken as one. "
    + "The first is “{first}”."
}

// Has a row for each chapter that's shown, and a column for each character.
pub fn counts_csv(found: Survey) -> Text {
  var out = csv.Writer.for_people(',', line_ending: :lf)
  out.write_cell("Chapter")
  for character in found.characters { out.write_cell(character.name) }
  out.end_row()

  for chapter in found.shown.first..=found.shown.last {
    out.write_cell(found.labels[chapter])
    for character in found.characters { out.write_cell("{character.counts[chapter]}") }
    out.end_row()
  }

  out.take_text()
}
