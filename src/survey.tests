// Compares a survey that has a timeline with a model, which writes a list for each chapter and
// counts that chapter with no timeline.
import ./cast
import ./report

const full_names: List<Text> = ["Al", "Bo", "Al Bo"]

table Alias | text: Str {
  al        | "Al"
  lower_al  | "al"
  al_bo     | "Al Bo"
  cap       | "Cap"
  the_cap   | "the Cap"
  lower_cap | "The cap"
  shouted   | "THE CAP"
}

type Who = Int where 0 <= it <= 2
type Place = Int where 0 <= it <= 4

// A line with no name says that the character is away.
data Line { who: Who, name: Alias?, from: Place, to: Place }
type Lines = List<Line> where it.size <= 8
type Nicknames = List<(Who, Alias)> where it.size <= 5
type Words = List<Alias> where it.size <= 3

fn Line.covers(self, chapter: Int) -> Bool { min(@from, @to) <= chapter <= max(@from, @to) }

fn Line.written(self) -> Text {
  saying: Text = if @name is some(name) { "called {name.text}" } else { "away" }
  "{full_names[@who]}: {saying}: {min(@from, @to) + 1} to {max(@from, @to) + 1}"
}

fn listed_for(who: Int, nicknames: [(Who, Alias)]) -> List<Text> {
  [full_names[who]] + nicknames.filter(it => it.0 == who).map(it => "{it.1.text}")
}

fn surveyed(
  nicknames: [(Who, Alias)],
  lines: [Line],
  texts: [Text],
  long: Int,
  shown: Range = ranges.all(5),
) -> Survey {
  listed = cast.parse(List.filled_by(3, who => listed_for(who, nicknames).join(", ")).join("\n"))
  story = List.filled_by(texts.size, at => Chapter { label: "{at + 1}", text: texts[at] })
  text = lines.map(line => line.written()).join("\n")
  of(listed, timeline.parse(text, listed, story.map(chapter => chapter.label)), story, long, shown)
}

// A full name can be lost too, so this list calls the characters 0, 1 and 2.
fn list_in(chapter: Int, nicknames: [(Who, Alias)], lines: [Line]) -> Text {
  var list = ""
  for who in 0..3 {
    own = lines.filter(line => line.who == who)
    given = own.filter(line => line.covers(chapter)).filter_map(line => line.name)
    timed = own.filter_map(line => line.name)
    kept = listed_for(who, nicknames).filter(name => {
      given.any(it => it.text.equals_no_case_ascii(name))
        or not timed.any(it => it.text.equals_no_case_ascii(name))
    })

    list.add("{who}: {kept.join(", ")}, {given.map(it => it.text).join(", ")}\n")
  }

  list
}

fn Survey.named(self, name: Str) -> Character {
  @characters.first_where(character => character.name == name) else panic("everyone is there")
}

test "each chapter is counted, and shares names, as if it had a list of its own" (
  nicknames: Nicknames,
  lines: Lines,
  openings: [Words; 5],
  from: Place,
  to: Place,
) {
  shown = each(ranges.all(5), Range { first: min(from, to), last: max(from, to) })
  every_name = Alias.all.map(it => it.text).join(". ")
  texts = openings.map(words => "{words.map(it => it.text).join(" ")} {every_name}")
  found = surveyed(nicknames, lines, texts, 2, shown)

  var sharers = Set<(Text, Text)>(), uses = Map<Text, Int>()
  for at in shown.first..=shown.last {
    text = texts[at]
    alone = of(
      cast.parse(list_in(at, nicknames, lines)),
      Timeline {},
      [Chapter { label: "1", text }],
      2,
      ranges.all(1),
    )
    for who, name in full_names {
      expect found.named(name).counts[at] == alone.named("{who}").counts[0]
      for note in alone.shared {
        if note.owners.has("{who}") { sharers.add((note.text.lower_ascii(), name)) }
      }
    }

    for note in alone.shared { uses.get_or_insert(note.text.lower_ascii(), 0) += note.uses }
  }

  expect found.shared.size == uses.size
  for note in found.shared {
    key = note.text.lower_ascii()
    expect uses.get(key) == note.uses
    expect note.owners == full_names.filter(name => sharers.has((key, name)))
  }
}

test "being away only makes absences planned, and mentions slips" (
  nicknames: Nicknames,
  lines: Lines,
  story: [Words; 5],
) {
  long = each(1, 2, 3)
  texts = story.map(words => words.map(it => it.text).join(" "))
  found = surveyed(nicknames, lines, texts, long)
  var expected = surveyed(nicknames, lines.filter(line => line.name is not none), texts, long)
  for edit character in expected.characters {
    expect character.slips.is_empty() and not character.absences.any(it => it.is_planned)
    away = lines.filter(line => line.name is none and full_names[line.who] == character.name)
    is_away = List.filled_by(5, at => away.any(line => line.covers(at)))
    for at in 0..5 {
      if is_away[at] and character.counts[at] > 0 { character.slips.push(at) }
    }

    is_mentioned = character.counts.any(count => count > 0)
    for edit absence in character.absences {
      absence.is_planned =
        is_mentioned and is_away[absence.start..absence.end].count(it => not it) < long
    }
  }

  expect found == expected
}

test "a range has its part of the whole story's counts, absences and slips" (
  nicknames: Nicknames,
  lines: Lines,
  story: [Words; 5],
  from: Place,
  to: Place,
) {
  (long, first, last) = (each(1, 2, 3), min(from, to), max(from, to))
  texts = story.map(words => words.map(it => it.text).join(" "))
  whole = surveyed(nicknames, lines, texts, long)
  found = surveyed(nicknames, lines, texts, long, Range { first, last })
  expect found.shown_labels() == whole.shown_labels()[first..=last]

  places = List.filled_by(5, at => at)[first..=last]
  var expected = full_names.map(name => whole.named(name))
  for edit character in expected {
    expect found.named(character.name).counts_in(found.shown)
      == places.map(at => character.counts[at])
    character.absences.retain(absence => places.any(at => absence.start <= at < absence.end))
    character.slips.retain(at => places.has(at))
  }

  expect found.characters
    == expected.sorted_by(character => -places.sum(at => Int(character.counts[at])))
  for character in found.characters {
    for absence in character.absences {
      expect report.describe_absence(found, absence) == report.describe_absence(whole, absence)
    }
  }
}
