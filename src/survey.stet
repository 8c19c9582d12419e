// All that's known about a story once it has been counted. The report and the picture both show
// this.
import ./absences { Absence }
import ./cast { Cast, Listing, Name }
import ./chapters { Chapter }
import ./mentions { Tally }
import ./ranges { Range, covers }
import ./timeline { Timeline, both_have, whole_cast }

// Every position in a survey is that of a chapter in the whole story, whatever is shown.
pub data Survey {
  labels: List<Text>,  // One for each chapter.
  shown: Range,
  characters: List<Character>,  // The most mentioned in the chapters that are shown comes first.
  shared: List<SharedName>,
}

pub data Character {
  name: Text,
  counts: List<Size>,       // One for each chapter.
  absences: List<Absence>,  // Those that reach into what's shown, though they may run past it.
  slips: List<Int> = [],    // The shown chapters that mention them while they're away, in order.
}

pub data SharedName { text: Text, owners: List<Text>, uses: Int }

pub fn Character.counts_in(self, range: Range) -> [Size] {
  claim result.size == range.size()
  claim every at, count in result { count == @counts[range.first + at] }

  @counts[range.first..=range.last]
}

pub fn Character.total_in(self, range: Range) -> Int {
  claim (result > 0) == any count in @counts_in(range) { count > 0 }

  @counts_in(range).sum(count => Int(count))
}

pub fn Survey.shown_labels(self) -> [Text] {
  claim result.size == @shown.size()
  claim every at, label in result { label == @labels[@shown.first + at] }

  @labels[@shown.first..=@shown.last]
}

pub fn Survey.shown_total(self) -> Int { @characters.sum(character => character.total_in(@shown)) }

// All of the story is counted, since an absence may begin or end outside the chapters in `shown`.
pub fn of(
  cast: Cast,
  timeline: Timeline,
  chapters: [Chapter],
  long_absence: Int,
  shown: Range,
) -> Survey {
  require 0 <= shown.first and shown.last < chapters.size
  spec counted = mentions.tally(cast, timeline.called, chapters.map(chapter => chapter.text))
  claim result.labels == chapters.map(chapter => chapter.label) and result.shown == shown

  // Each character is there once, with their own count for each chapter, whatever else is shown.
  claim is_permutation(
    result.characters.map(character => (character.name, character.counts)),
    range_list(0, cast.characters.size)
      .map(who => (cast.characters[who], counted.map(tally => tally.by_character[who]))),
  )
  claim every character in result.characters { character.counts.size == chapters.size }

  // Their absences follow from their own counts in the whole story.
  claim every character in result.characters {
    any who, name in cast.characters {
      character.name == name
        and follows_from(
          character,
          counted.map(tally => tally.by_character[who]),
          timeline.away_in(who),
          long_absence,
          shown,
        )
    }
  }

  spec whole = whole_cast(cast, timeline.called)
  claim are_notes(whole, counted[shown.first..=shown.last], result.shared)

  // If two characters have one name in a chapter that's shown, a note names them both.
  claim every at in shown.first..=shown.last {
    every a: Listing {
      every b: Listing {
        if both_have(cast, timeline.called, at, a, b) { names_both(whole, result.shared, a, b) }
      }
    }
  } by {
    sharers_are_noted(
      whole,
      counted[shown.first..=shown.last],
      at - shown.first,
      result.shared,
      a,
      b,
    )
  }

  tallies = mentions.tally(cast, timeline.called, chapters.map(chapter => chapter.text))
  Survey {
    labels: chapters.map(chapter => chapter.label),
    shown,
    characters: ranked(cast.characters, tallies, timeline, long_absence, shown),
    shared: shared_names(whole_cast(cast, timeline.called), tallies[shown.first..=shown.last]),
  }
}

fn ranked(
  names: [Text],
  tallies: [Tally],
  timeline: Timeline,
  long_absence: Int,
  shown: Range,
) -> List<Character> {
  require every tally in tallies { tally.by_character.size == names.size }
  require 0 <= shown.first and shown.last < tallies.size
  claim is_permutation(
    result.map(character => (character.name, character.counts)),
    range_list(0, names.size)
      .map(who => (names[who], tallies.map(tally => tally.by_character[who]))),
  )

  claim every character in result {
    any who, name in names {
      character.name == name
        and follows_from(
          character,
          tallies.map(tally => tally.by_character[who]),
          timeline.away_in(who),
          long_absence,
          shown,
        )
    }
  }

  var characters = List.filled_by(names.size, who => {
    counts = tallies.map(tally => tally.by_character[who])
    away = timeline.away_in(who)
    Character {
      name: names[who],
      absences: absences.find(counts, away, long_absence, shown),
      slips: slips(counts, away, shown),
      counts,
    }
  })

  prove characters.map(character => (character.name, character.counts))
    == range_list(0, names.size)
      .map(who => (names[who], tallies.map(tally => tally.by_character[who])))
  characters.sort_by(character => -character.total_in(shown))
  characters
}

fn slips(counts: [Size], away: [Range], shown: Range) -> List<Int> {
  require 0 <= shown.first and shown.last < counts.size
  claim are_slips(counts, away, shown, result)

  var found = List<Int>()
  for chapter in shown.first..shown.last + 1 {
    if counts[chapter] > 0 and covers(away, chapter) { found.push(chapter) }
  }

  found
}

fn shared_names(cast: Cast, tallies: [Tally]) -> List<SharedName> {
  claim are_notes(cast, tallies, result)

  var shared = List<SharedName>()
  for name in cast.names {
    if name.is_shared() and tallies.any(tally => tally.shared.has(name.key)) {
      shared.push(note_on(cast, name, tallies))
    }
  }

  shared
}

fn note_on(cast: Cast, name: Name, tallies: [Tally]) -> SharedName {
  claim is_note_on(cast, name, tallies, result)

  sharers = name.owners.filter(who => tallies.any(tally => {
    tally.shared.get(name.key) is some(sharing) and sharing.owners.has(who)
  }))

  SharedName {
    text: name.text,
    owners: sharers.map(who => cast.characters[who]),
    uses: tallies.sum(tally => tally.shared.get(name.key)?.uses else 0),
  }
}

// The rest is for the claims above.

// The character has these counts, and just the absences and slips that `shown` takes in. Being away
// makes some absences planned, and some mentions slips.
spec fn follows_from(
  character: Character,
  counts: [Size],
  away: [Range],
  long: Int,
  shown: Range,
) -> Bool {
  are_slips(counts, away, shown, character.slips)
    and character.counts == counts
    and absences.are_long_absences(counts, long, shown, character.absences)
    and every absence in character.absences { absences.is_as_planned(absence, away, long) }
}

spec fn are_slips(counts: [Size], away: [Range], shown: Range, found: [Int]) -> Bool {
  0 <= shown.first
    and shown.last < counts.size
    and found == range_list(shown.first, shown.last + 1)
      .filter(chapter => counts[chapter] > 0 and covers(away, chapter))
}

// A name is noted just if it's shared in some chapter.
spec fn are_notes(cast: Cast, tallies: [Tally], notes: [SharedName]) -> Bool {
  notes.size == cast.names.count(name => is_ever_shared(name, tallies))
    and every name in cast.names {
      if is_ever_shared(name, tallies) {
        any note in notes { is_note_on(cast, name, tallies, note) }
      }
    }
}

spec fn is_ever_shared(name: Name, tallies: [Tally]) -> Bool {
  name.is_shared() and any tally in tallies { tally.shared.has(name.key) }
}

// The note has those who share the name in some chapter, and its uses where it's shared.
spec fn is_note_on(cast: Cast, name: Name, tallies: [Tally], note: SharedName) -> Bool {
  sharers = name.owners.filter(who => any tally in tallies {
    tally.shared.get(name.key) is some(sharing) and sharing.owners.has(who)
  })

  note.text == name.text
    and note.owners.size == sharers.size
    and (every at, who in sharers { cast.characters.get(who) == note.owners[at] })
    and note.uses == tallies.sum(tally => tally.shared.get(name.key)?.uses else 0)
}

spec fn names_both(cast: Cast, notes: [SharedName], a: Listing, b: Listing) -> Bool {
  any note in notes {
    note.owners.any(owner => cast.characters.get(a.who) == owner)
      and note.owners.any(owner => cast.characters.get(b.who) == owner)
      and any listing in cast.listings { listing.key == a.key and listing.text == note.text }
  }
}

proof fn sharers_are_noted(
  whole: Cast,
  tallies: [Tally],
  at: Int,
  notes: [SharedName],
  a: Listing,
  b: Listing,
) {
  require 0 <= at < tallies.size and are_notes(whole, tallies, notes)
  claim if a.key == b.key
      and a.who != b.who
      and whole.listings.has(a)
      and whole.listings.has(b)
      and tallies[at].is_shared_by(a, b) {
    names_both(whole, notes, a, b)
  }
}
