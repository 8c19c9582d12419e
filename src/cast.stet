// The list of characters, and every name that they go by.
import unicode
import ./words

// A full name or a nickname. Names that differ only in case are one Name.
pub data Name {
  text: Text,
  owners: List<Int>,            // The characters who go by it, as positions in `Cast.characters`.
  spellings: List<List<Text>>,  // The tokens of each way that the story may write it.
}

pub type Cast { pub readonly characters: List<Text> = [], pub readonly names: List<Name> = [] }

pub type Problem = nobody | no_name(line: Int) | listed_twice(line: Int, name: Text)

Problem is Shown {
  fn text(self) -> LogLine {
    match self {
      :nobody => "it lists no characters"
      :no_name(line) => "line {line} doesn't begin with a name"
      :listed_twice(line, name) => "line {line} lists {name} again"
    }
  }
}

pub fn Name.is_shared(self) -> Bool { @owners.size > 1 }

// Reads one character from each line, as in "Mira Vale: Mira, the Captain".
pub fn parse(list: Str) -> Cast {
  var characters = List<Text>(), seen = Set<Text>(), names = Map<Text, Name>()
  for index, line in list.lines() {
    parts = line.replace(":", ",").split(',').map(part => tidy(part))
    character = parts[0]
    if parts.all(part => part.is_empty()) or character.starts_with("#") { continue }
    if character.is_empty() { fail Problem.no_name(index + 1) }
    if not seen.add(key_of(character)) { fail Problem.listed_twice(index + 1, character) }

    for text in parts.filter(part => not part.is_empty()) {
      edit name = names.get_or_insert(key_of(text), Name { text, owners: [], spellings: [] })
      _ = name.owners.push_unique(characters.size)
      for spelling in spellings(text) { _ = name.spellings.push_unique(words.tokens(spelling)) }
    }

    characters.push(character)
  }

  if characters.is_empty() { fail Problem.nobody }
  Cast { characters, names: names.values() }
}

fn tidy(name: Str) -> Text { words.tokens(name).join("").trim() }

// Names that differ only in case have the same key. Capitals alone wouldn't do, since ß has two,
// and nor would lower case, since ı and i share a capital. The capitals of ΐ and ŉ need tidying
// again.
fn key_of(name: Str) -> Text { tidy(unicode.upper(unicode.lower(name))) }

// Case matters, or Will and Rose would be found everywhere. But a name may also begin a sentence,
// or be shouted.
fn spellings(name: Str) -> List<Text> {
  first = name.char_list()[0]
  [name, "{unicode.title_char(first)}{name[first.utf8_size()..]}", unicode.upper(name)]
    + article_spellings(name)
}

// "The Doctor" is "the Doctor" in the middle of a sentence, and a list may have either.
fn article_spellings(name: Str) -> List<Text> {
  tokens = words.tokens(name)
  at = tokens.find_where(token => words.is_word(token)) else return []
  if tokens[at] is not "The" | "the" { return [] }
  if not tokens[at + 1..].any(token => words.is_word(token)) { return [] }
  ["The", "the"].map(article => "{tokens[..at].join("")}{article}{tokens[at + 1..].join("")}")
}
