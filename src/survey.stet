// All that's known about a story once it has been counted. The report and the picture both show
// this.
import ./absences { Absence }
import ./cast { Cast }
import ./chapters { Chapter }
import ./mentions

pub data Survey {
  labels: List<Text>,           // One for each chapter.
  characters: List<Character>,  // The most mentioned comes first.
  shared: List<SharedName>,
}

pub data Character { name: Text, counts: List<Size>, absences: List<Absence> }
pub data SharedName { text: Text, owners: List<Text>, uses: Int }

pub fn of(cast: Cast, chapters: [Chapter], long_absence: Int) -> Survey {
  tally = mentions.tally(cast, chapters.map(chapter => chapter.text))
  var characters = List<Character>(), shared = List<SharedName>()
  for who, counts in tally.by_character {
    name = cast.characters[who]
    characters.push(Character { name, counts, absences: absences.find(counts, long_absence) })
  }

  for at, name in cast.names {
    if not name.is_shared() { continue }
    owners = name.owners.map(who => cast.characters[who])
    shared.push(SharedName { text: name.text, owners, uses: tally.by_name[at] })
  }

  characters.sort_by(character => -character.total())
  Survey { labels: chapters.map(chapter => chapter.label), characters, shared }
}

pub fn Character.total(self) -> Int { @counts.sum(count => Int(count)) }

pub fn Survey.total(self) -> Int { @characters.sum(character => character.total()) }

pub fn Survey.summary(self) -> Text {
  "{@total().with_noun("mention", "mentions")} in {@labels.size.with_noun("chapter", "chapters")}"
}

pub fn Survey.describe(self, absence: Absence) -> Text {
  if absence.start == 0 { return "never mentioned" }
  length = absence.length().with_noun("chapter", "chapters")
  if absence.end == @labels.size {
    return "not seen since {@labels[absence.start - 1]} ({length})"
  }

  if absence.length() == 1 { return "absent {@labels[absence.start]} ({length})" }
  "absent {@labels[absence.start]}–{@labels[absence.end - 1]} ({length})"
}

pub fn SharedName.describe(self) -> Text {
  owners = "{@owners[..@owners.size - 1].join(", ")} and {@owners[@owners.size - 1]}"
  "“{@text}” is shared by {owners}, so it isn't counted ({@uses.with_noun("use", "uses")})."
}
