// All that's known about a story once it has been counted. The report and the picture both show
// this.
import ./absences { Absence }
import ./cast { Cast, Name }
import ./chapters { Chapter }
import ./mentions

pub data Survey {
  labels: List<Text>,           // One for each chapter.
  characters: List<Character>,  // The most mentioned comes first.
  shared: List<SharedName>,
}

pub data Character { name: Text, counts: List<Size>, absences: List<Absence> }
pub data SharedName { text: Text, owners: List<Text>, uses: Int }

pub fn of(cast: Cast, chapters: [Chapter], long_absence: Int) -> Survey {
  spec counted = mentions.tally(cast, chapters.map(chapter => chapter.text))
  claim result.labels == chapters.map(chapter => chapter.label)

  // Each character is there once, with their own count for each chapter, and their own absences.
  claim is_permutation(
    result.characters.map(character => (character.name, character.counts)),
    range_list(0, cast.characters.size)
      .map(who => (cast.characters[who], counted.by_character[who])),
  )
  claim every character in result.characters {
    character.counts.size == result.labels.size
      and absences.are_long_absences(character.counts, long_absence, character.absences)
  }

  // A nickname is noted, with its owners and its uses, just if it's shared.
  claim every at, name in cast.names {
    if name.is_shared() {
      any note in result.shared {
        is_note_on(cast, name, note) and note.uses == counted.by_name[at]
      }
    }
  }

  claim result.shared.size == cast.names.count(name => name.is_shared())

  // If two characters list one nickname, a note names them both.
  claim every a in cast.listings {
    every b in cast.listings {
      if a.key == b.key and a.who != b.who {
        any note in result.shared {
          note.owners.has(cast.characters[a.who])
            and note.owners.has(cast.characters[b.who])
            and any listing in cast.listings { listing.key == a.key and listing.text == note.text }
        }
      }
    }
  }

  tally = mentions.tally(cast, chapters.map(chapter => chapter.text))
  Survey {
    labels: chapters.map(chapter => chapter.label),
    characters: ranked(cast.characters, tally.by_character, long_absence),
    shared: shared_names(cast, tally.by_name),
  }
}

fn ranked(names: [Text], counts: [List<Size>], long_absence: Int) -> List<Character> {
  require names.size == counts.size
  claim is_permutation(
    result.map(character => (character.name, character.counts)),
    range_list(0, names.size).map(who => (names[who], counts[who])),
  )
  claim every character in result {
    counts.has(character.counts)
      and absences.are_long_absences(character.counts, long_absence, character.absences)
  }

  var characters = List.filled_by(names.size, who => Character {
    name: names[who],
    counts: counts[who],
    absences: absences.find(counts[who], long_absence),
  })

  prove characters.map(character => (character.name, character.counts))
    == range_list(0, names.size).map(who => (names[who], counts[who]))
  characters.sort_by(character => -character.total())
  characters
}

spec fn is_note_on(cast: Cast, name: Name, note: SharedName) -> Bool {
  note.text == name.text
    and note.owners.size == name.owners.size
    and every at, who in name.owners { cast.characters.get(who) == note.owners[at] }
}

fn shared_names(cast: Cast, uses: [Size]) -> List<SharedName> {
  require uses.size == cast.names.size
  claim result.size == cast.names.count(name => name.is_shared())
  claim every at, name in cast.names {
    if name.is_shared() {
      any note in result { is_note_on(cast, name, note) and note.uses == uses[at] }
    }
  }

  var shared = List<SharedName>()
  for at, name in cast.names {
    if not name.is_shared() { continue }
    owners = name.owners.map(who => cast.characters[who])
    shared.push(SharedName { text: name.text, owners, uses: uses[at] })
  }

  shared
}

pub fn Character.total(self) -> Int {
  claim (result > 0) == any count in @counts { count > 0 }

  @counts.sum(count => Int(count))
}

pub fn Survey.total(self) -> Int { @characters.sum(character => character.total()) }

pub fn Survey.summary(self) -> Text {
  "{@total().with_noun("mention", "mentions")} in {@labels.size.with_noun("chapter", "chapters")}"
}

pub fn Survey.describe(self, absence: Absence) -> Text {
  if absence.start == 0 { return "never mentioned" }
  length = absence.length().with_noun("chapter", "chapters")
  if absence.end == @labels.size {
    return "not seen since {@labels[absence.start - 1]} ({length})"
  }

  if absence.length() == 1 { return "absent {@labels[absence.start]} ({length})" }
  "absent {@labels[absence.start]}–{@labels[absence.end - 1]} ({length})"
}

pub fn SharedName.describe(self) -> Text {
  owners = "{@owners[..@owners.size - 1].join(", ")} and {@owners[@owners.size - 1]}"
  "“{@text}” is shared by {owners}, so it isn't counted ({@uses.with_noun("use", "uses")})."
}
