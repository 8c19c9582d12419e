fn counts(list: Str, text: Str) -> List<Int> {
  tally(cast.parse(list), [text]).by_character.map(chapters => Int(chapters[0]))
}

test "nicknames count for their character, chapter by chapter" {
  found = tally(cast.parse("Mira Vale: Mira, Cap\nTobin"), ["Mira, Cap!", "", "Tobin's Mira Vale"])
  expect found == Tally { by_character: [[2, 0, 1], [0, 0, 1]], by_name: [1, 1, 1, 1] }
}

test "the longest name wins" {
  expect counts("Mary\nJane\nMary Jane", "Mary Jane met Mary and Jane.") == [1, 1, 1]
  expect counts("Mira\nMira's mother", "Mira's mother took Mira's hat.") == [1, 1]
}

test "the longest name wins even if it starts later, and what's left can still match" {
  expect counts("Mary Jane\nJane Watson", "Mary Jane Watson") == [0, 1]
  expect counts("Mary Jane\nJane Watson\nMary", "Mary Jane Watson") == [0, 1, 1]
}

test "of two names that are as long, the first in the text wins" {
  expect counts("Lee Roy\nAnn Lee", "Ann Lee Roy") == [0, 1]
}

test "a longer name that ends inside a word doesn't hide a shorter one" {
  expect counts("Ann\nAnn Lee", "Ann Leeds") == [1, 0]
}

test "a name isn't found inside another word" {
  expect counts("Ann", "Anna JoAnn Annual Ann2 Anné Ann\u{301} Ann-Marie D'Ann") == [0]
  expect counts("Don", "Don't, Don. Don’t touch Don’s hat.") == [2]
}

test "case matters, apart from capitals" {
  expect counts("Will\nthe Captain", "Will will. WILL! The Captain saw the captain.") == [2, 1]
}

test "a match with \"the\" beats a shorter name inside it" {
  story = "Ask the Doctor. Yes, Doctor, you must ask the Doctor."
  expect counts("John Smith: The Doctor\nMartha: Doctor", story) == [2, 1]
}

test "only the whole word \"The\" may lose its capital" {
  story = "Theo would bathe Master Li, and soothe the Masters. So theo is no name."
  expect counts("Theo\nThe Master", "{story} Theo bowed to the\nMaster.") == [2, 1]
}

test "a name may wrap, but not across paragraphs" {
  expect counts("Mr. Fox", "Mr.\r\n  Fox and Mr.\n\nFox") == [1]
}

test "a shared nickname counts for nobody, and hides the names inside it" {
  found = tally(cast.parse("A: Old Tom\nB: Old Tom\nTom"), ["Old Tom, OLD TOM and Tom"])
  expect found == Tally { by_character: [[0], [0], [1]], by_name: [0, 2, 0, 1] }
}

table Word | text: Str {
  al       | "Al"
  alba     | "Alba"
  bo       | "Bo"
  compound | "Al-Bo"
}

type Phrase = List<Word> where 1 <= it.size <= 3
type Character = Int where 0 <= it <= 2

fn written(phrase: [Word]) -> Text { phrase.map(word => word.text).join(" ") }

// Strikes names out of the text with a pen, the longest first.
fn plain_counts(nicknames: [(Character, Phrase)], story: [Word]) -> List<Int> {
  var page = " {written(story)} ", totals: List<Int> = [0, 0, 0]
  for length in reverse 1..20 {
    for at in 0..page.size {
      rest = copy page[at..]
      owners = Set.of(
        nicknames
          .filter(((_, phrase)) => written(phrase).size == length)
          .filter(((_, phrase)) => rest.starts_with(" {written(phrase)} "))
          .map(((who, _)) => who)
      )
      if owners.is_empty() { continue }
      page = "{page[..at]} {"#".repeat(length)}{rest[length + 1..]}"
      if owners.size == 1 { totals[owners.keys()[0]] += 1 }
    }
  }

  totals
}

test "matches a plain model" (nicknames: List<(Character, Phrase)>, story: List<Word>) {
  var lines: List<Text> = ["X", "Y", "Z"]
  for (who, phrase) in nicknames { lines[who] += ", {written(phrase)}" }
  expect counts(lines.join("\n"), written(story)) == plain_counts(nicknames, story)
}
