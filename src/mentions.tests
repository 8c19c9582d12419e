import random
import unicode
import ./prose

fn counts(list: Str, text: Str) -> List<Int> {
  tally(cast.parse(list), [], [text])[0].by_character.map(count => Int(count))
}

test "nicknames count for their character, chapter by chapter" {
  found =
    tally(cast.parse("Mira Vale: Mira, Cap\nTobin"), [], ["Mira, Cap!", "", "Tobin's Mira Vale"])
  expect found.map(chapter => chapter.by_character) == [[2, 0], [0, 0], [1, 1]]
  expect found.all(chapter => chapter.shared.is_empty())
}

test "the longest name wins" {
  expect counts("Mary\nJane\nMary Jane", "Mary Jane met Mary and Jane.") == [1, 1, 1]
  expect counts("Mira\nMira's mother", "Mira's mother took Mira's hat.") == [1, 1]
}

test "the longest name wins even if it starts later, and what's left can still match" {
  expect counts("Mary Jane\nJane Watson", "Mary Jane Watson") == [0, 1]
  expect counts("Mary Jane\nJane Watson\nMary", "Mary Jane Watson") == [0, 1, 1]
}

test "of two names that are as long, the first in the text wins" {
  expect counts("Lee Roy\nAnn Lee", "Ann Lee Roy") == [0, 1]
}

test "a longer name that ends inside a word doesn't hide a shorter one" {
  expect counts("Ann\nAnn Lee", "Ann Leeds") == [1, 0]
}

test "a name isn't found inside another word" {
  expect counts("Ann", "Anna JoAnn Annual Ann2 Anné Ann\u{301} Ann-Marie D'Ann") == [0]
  expect counts("Don", "Don't, Don. Don’t touch Don’s hat.") == [2]
}

test "a compound is one word even if it has a possessive in it" {
  expect counts("Cat\nEye\nJohn", "A Cat's-Eye, St John's-wort and x's'Eye") == [0, 0, 0]
  expect counts("Cat\nCat's-Eye", "Cat's-Eye's Cat's--Cat's-") == [2, 1]
}

test "case matters, apart from capitals" {
  expect counts("Will\nthe Captain", "Will will. WILL! The Captain saw the captain.") == [2, 1]
}

test "a name's first letter may be a capital after an apostrophe" {
  expect counts("'arry", "'Arry waved, so we waved to 'arry.") == [2]
}

type Marks = List<Mark> where it.size <= 3

table Mark   | text: Str {
  apostrophe | "'"
  quote      | "“"
  bracket    | "("
  question   | "¿"
  emphasis   | "*"
}

test "a name's first letter may be a capital, whatever comes before it" (marks: Marks) {
  before = marks.map(mark => mark.text).join("")
  (listed, capital, wrong) = each(("kid", "Kid", "kId"), ("él cid", "Él cid", "él Cid"))
  story = [listed, capital, wrong].map(name => before + name).join(" and ")
  expect counts(before + listed, story) == [2]
}

test "a match with \"the\" beats a shorter name inside it" {
  story = "Ask the Doctor. Yes, Doctor, you must ask the Doctor."
  expect counts("John Smith: The Doctor\nMartha: Doctor", story) == [2, 1]
}

test "only the whole word \"The\" may lose its capital" {
  story = "Theo would bathe Master Li, and soothe the Masters. So theo is no name."
  expect counts("Theo\nThe Master", "{story} Theo bowed to the\nMaster.") == [2, 1]
}

test "\"The\" keeps its capital unless it's the first of several words" {
  expect counts("The\nThe ?\nThe-End", "the ? the-End") == [0, 0, 0]
  expect counts("Jack The Lad\nTHE BOSS", "Jack the Lad, the BOSS") == [0, 0]
}

test "a name may wrap, but not across paragraphs" {
  expect counts("Mr. Fox", "Mr.\r\n  Fox and Mr.\n\nFox") == [1]
}

test "a blank line parts a name, however the lines end" {
  end = each("\n", "\r\n", "\r", "\u{c}")
  expect counts("Ann Lee", "Ann{end}Lee, Ann{end}{end}Lee, Ann{end} {end}Lee") == [1]
}

test "a compound that wraps at its hyphen is still one word" {
  end = each("\n", "\r\n", "\n  ")
  expect counts("Anne\nMarie\nAnne-Marie", "Anne-{end}Marie and Anne-{end}ke") == [0, 0, 1]
  expect counts("Anne\nMarie", "Anne--{end}Marie, Anne -{end}Marie, Anne-{end}{end}Marie") == [3, 3]
}

test "a word that wraps at a soft hyphen is still one word" {
  expect counts("Ann\nTobin", "The Ann\u{ad}\nual Ball bored To\u{ad}\r\n  bin.") == [0, 1]
  expect counts("Ann\nTobin", "Ann\u{ad}\n\nTobin\u{ad}\n") == [1, 1]
  expect counts("Ann\nAnn-Marie", "Ann-\u{ad}\nMarie") == [0, 1]
}

test "an accent that's typed for an apostrophe is one" {
  expect counts("Don\nO'Dell", "Don´t, Don`t, said O´Dell´s friend `Don`.") == [1, 1]
}

test "a shared nickname counts for nobody, and hides the names inside it" {
  found = tally(cast.parse("A: Old Tom\nB: Old Tom\nTom"), [], ["Old Tom, OLD TOM and Tom"])
  expect found[0].by_character == [0, 0, 1]
  expect found[0].shared.values() == [Sharing { owners: [0, 1], uses: 2 }]
}

table Word | text: Str {
  al       | "Al"
  alba     | "Alba"
  bo       | "Bo"
  compound | "Al-Bo"
}

type Phrase = List<Word> where 1 <= it.size <= 3
type Character = Int where 0 <= it <= 2

fn written(phrase: [Word]) -> Text { phrase.map(word => word.text).join(" ") }

// Every way that the story may write a name. This only knows ASCII words with spaces between them.
fn plain_spellings(name: Str) -> List<Text> {
  var spellings: List<Text> = [name, name[..1].upper_ascii() + name[1..], name.upper_ascii()]
  if name.strip_prefix("The ") is some(rest) { spellings.push("the {rest}") }
  spellings
}

// Strikes names out of the text with a pen, the longest first.
fn plain_counts(nicknames: [(Character, Text)], story: Str) -> List<Int> {
  var page = " {story} ", totals: List<Int> = [0, 0, 0]
  for length in reverse 1..20 {
    names = nicknames.map(((_, name)) => name).filter(name => name.size == length)
    spellings = names.flat_map(name => plain_spellings(name))
    for at in 0..page.size {
      rest = copy page[at..]
      seen = spellings.first_where(spelling => rest.starts_with(" {spelling} ")) else continue
      owners = Set.of(
        nicknames.filter(((_, name)) => name.equals_no_case_ascii(seen)).map(((who, _)) => who)
      )
      page = "{page[..at]} {"#".repeat(length)}{rest[length + 1..]}"
      if owners.size == 1 { totals[owners.keys()[0]] += 1 }
    }
  }

  totals
}

fn list_of(nicknames: [(Character, Text)]) -> Text {
  var lines: List<Text> = ["X", "Y", "Z"]
  for (who, name) in nicknames { lines[who] += ", {name}" }
  lines.join("\n")
}

test "matches a plain model" (phrases: List<(Character, Phrase)>, story: List<Word>) {
  nicknames = phrases.map(((who, phrase)) => (who, written(phrase)))
  expect counts(list_of(nicknames), written(story)) == plain_counts(nicknames, written(story))
}

type Stem = the | theo | doc
type Case = lower | capital | upper
type CasedPhrase = List<(Stem, Case)> where 1 <= it.size <= 3

fn cased(stem: Stem, case: Case) -> Text {
  match case {
    :lower => stem.name
    :capital => stem.name[..1].upper_ascii() + stem.name[1..]
    :upper => stem.name.upper_ascii()
  }
}

fn spelled(phrase: [(Stem, Case)]) -> Text {
  phrase.map(((stem, case)) => cased(stem, case)).join(" ")
}

test "matches the model, whatever the case of each word in the list and in the story" (
  phrases: List<(Character, CasedPhrase)>,
  opening: CasedPhrase,
) {
  // Random words seldom make a name, so the story has each name with each word in each case.
  var story = spelled(opening)
  for (_, phrase) in phrases {
    for at in 0..phrase.size {
      for case in Case.all {
        var changed = copy phrase
        changed[at].1 = case
        story += " {spelled(changed)}"
      }
    }
  }

  nicknames = phrases.map(((who, phrase)) => (who, spelled(phrase)))
  expect counts(list_of(nicknames), story) == plain_counts(nicknames, story)
}

test "it makes no difference whether a name is listed with \"The\" or \"the\"" (ending: Text) {
  // A comma, a colon or a line end of any kind would end the name.
  (tail, _) = unicode.split_prefix_where(ending, c => {
    c is not ',' | ':' | '\n'..='\r' | '\u{85}' | '\u{2028}' | '\u{2029}'
  })

  before = each("", "“")
  rest = "{each("Doctor", "doctor", "13th", "'Kid'", "小桜", "Man in The Moon")} {tail}"
  story = ["The", "the", "THE"].map(article => "{before}{article} {rest}").join(" and ")
  capital = counts("{before}The {rest}\nDoctor", story)
  expect capital == counts("{before}the {rest}\nDoctor", story)
  expect capital[0] >= 2
}

test "matches a model that has apostrophes, punctuation, accents and line wraps" (
  nicknames: List<prose.Nickname>,
  gaps: List<prose.Gap>,
  seed: u64,
) {
  var rng = random.new(seed), listed = List<(Character, Text)>()
  for name in nicknames {
    listed.push((name.who, prose.typed(name.text(), false, edit rng)))
  }

  story = prose.story(nicknames, gaps, edit rng)
  expect counts(list_of(listed), prose.typed(story, true, edit rng))
    == prose.counts(nicknames, story)
}

test "curly and straight double quotes are the same" {
  (listed, told) = each(("\"Toby\"", "“Toby”"), ("“Toby”", "\"Toby\""))
  expect counts("Tobin: Tobin {listed} Ash, Toby", "Tobin {told} Ash bowed.") == [1]
}

test "a backslash before an apostrophe is ignored" {
  expect counts("Don\nT'Pol", `Don\'t, said T\'Pol\'s friend.`) == [0, 1]
  expect counts(`T\'Pol`, "T'Pol") == [1]
}

test "any other backslash is punctuation" {
  expect counts("Don\nAnn", `Don\Ann, Don\ 't, Don'\t`) == [3, 1]
}
