// The list of characters, and every name that they go by.
import unicode
import ./typography
import ./words { key_of, tidy }

// A full name or a nickname, as the list has it for the character at position `who`.
pub data Listing { who: Size, text: Text, key: Text, spellings: List<List<Text>> }

// The listings that have the same key, which differ only in case.
pub data Name {
  text: Text,
  key: Text,
  owners: List<Int>,            // The characters who go by it, as positions in `Cast.characters`.
  spellings: List<List<Text>>,  // The tokens of each way that the story may write it.
}

pub type Cast {
  pub readonly characters: List<Text>,
  pub readonly listings: List<Listing>,
  pub readonly names: List<Name>,
}
  claim every listing in @listings { listing.who < @characters.size }
  claim are_names_of(@listings, @names)

// There's one name for each key, with the owners and spellings of all its listings, and no others.
pub spec fn are_names_of(listings: [Listing], names: [Name]) -> Bool {
  names.all_distinct(name => name.key)
    and (every listing in listings {
      any name in names { includes(name, listing) }
    })
    and every name in names { is_from(listings, name) }
}

spec fn includes(name: Name, listing: Listing) -> Bool {
  name.key == listing.key
    and name.owners.has(listing.who)
    and every tokens in listing.spellings { name.spellings.has(tokens) }
}

spec fn is_from(listings: [Listing], name: Name) -> Bool {
  name.owners.all_distinct(who => who)
    and (any listing in listings { listing.key == name.key and listing.text == name.text })
    and (every who in name.owners {
      any listing in listings { listing.key == name.key and listing.who == who }
    })
    and every tokens in name.spellings {
      any listing in listings { listing.key == name.key and listing.spellings.has(tokens) }
    }
}

pub type Problem =
  | nobody
  | no_name(line: Int)
  | listed_twice(line: Int, name: Text)
  | comma_in_name(line: Int, suffix: Text)

Problem is Shown {
  fn text(self) -> LogLine {
    match self {
      :nobody => "it lists no characters"
      :no_name(line) => "line {line} doesn't begin with a name"
      :listed_twice(line, name) => "line {line} lists {name} again"
      :comma_in_name(line, suffix) =>
        "line {line} has {suffix} after a comma, but a name can't hold a comma"
    }
  }
}

pub fn Name.is_shared(self) -> Bool { @owners.size > 1 }

// A name is shared if two characters list it, and otherwise it belongs to the one who does.
pub proof fn owners_are_as_listed(cast: Cast, name: Name, listing: Listing) {
  require cast.names.has(name), cast.listings.has(listing), listing.key == name.key
  claim name.is_shared()
    == any other in cast.listings { other.key == name.key and other.who != listing.who }
  claim name.is_shared() or name.owners == [listing.who]

  prove if name.is_shared() { name.owners[0] != name.owners[1] }
}

// Reads one character from each line, as in "Mira Vale: Mira, the Captain".
pub fn parse(list: Str) -> Cast {
  claim if succeeds {
    every listing in result.listings { listing.key == key_of(listing.text) }
  }

  var characters = List<Text>(), seen = Set<Text>(), listings = List<Listing>()
  for index, line in typography.lines(list) {
    if is_blank_or_comment(line) { continue }
    parts = parts_of(line)
    character = parts[0]
    if character.is_empty() { fail Problem.no_name(index + 1) }
    if suffix_after_comma(line) is some(suffix) { fail Problem.comma_in_name(index + 1, suffix) }
    if not seen.add(key_of(character)) { fail Problem.listed_twice(index + 1, character) }

    for text in parts.filter(part => not part.is_empty()) {
      listings.push(listing_of(characters.size, text))
    }

    characters.push(character)
  }

  if characters.is_empty() { fail Problem.nobody }
  names = names_of(listings)
  Cast { characters, listings, names }
}

// The same characters, as if the list had just these names on their lines.
pub fn Cast.with_listings(self, listings: [Listing]) -> Cast {
  require every listing in listings { listing.who < @characters.size }
  claim result.characters == @characters and is_permutation(result.listings, listings)

  in_order = listings.sorted_by(listing => listing.who)
  names = names_of(in_order)
  Cast { characters: @characters, listings: in_order, names }
}

pub fn is_blank_or_comment(line: Str) -> Bool {
  parts = parts_of(line)
  parts.all(part => part.is_empty()) or parts[0].starts_with("#")
}

fn parts_of(line: Str) -> List<Text> { line.replace(":", ",").split(',').map(part => tidy(part)) }

// Finds the "Jr." of "Tom Ash, Jr.", which as a nickname would be found after anyone's name. With
// no dot, JR and SR are someone's initials.
fn suffix_after_comma(line: Str) -> Text? {
  after_commas = line.split(',').list()[1..].map(part => tidy(part.cut(':').0))
  after_commas.first_where(
    part => part.lower_ascii().trim_suffix(".") is "jr" | "sr" and part is not "JR" | "SR"
  )
}

pub fn listing_of(who: Size, text: Str) -> Listing {
  claim result.who == who and result.text == text and result.key == key_of(text)

  Listing { who, text, key: key_of(text), spellings: spellings(text).map(it => words.tokens(it)) }
}

fn names_of(listings: [Listing]) -> List<Name> {
  claim are_names_of(listings, result)

  var names = Map<Text, Name>()
  for done, listing in listings {
    invariant every key, name in names { name.key == key and is_from(listings, name) }
    invariant every earlier in listings[..done] {
      names.get(earlier.key) is some(name) and includes(name, earlier)
    }

    edit name = names.get_or_insert(listing.key, Name {
      text: listing.text,
      key: listing.key,
      owners: [],
      spellings: [],
    })

    name.add(listing)
  }

  names.values()
}

fn Name.add(edit self, listing: Listing) {
  claim @text == old @text and @key == old @key
  claim @owners
    == if (old @owners).has(listing.who) { old @owners } else { old @owners + [listing.who] }
  claim every tokens in old @spellings { @spellings.has(tokens) }
  claim every tokens in listing.spellings { @spellings.has(tokens) }
  claim every tokens in @spellings {
    (old @spellings).has(tokens) or listing.spellings.has(tokens)
  }

  @owners.push_unique(listing.who)
  for tokens in listing.spellings { @spellings.push_unique(tokens) }
}

// Case matters, or Will and Rose would be found everywhere. But a name may also begin a sentence,
// or be shouted.
fn spellings(name: Str) -> List<Text> {
  [name, capitalized(name), unicode.upper(name)] + article_spellings(name)
}

// The first letter may come after punctuation, as in 'Arry.
fn capitalized(name: Str) -> Text {
  (marks, rest) =
    unicode.split_prefix_where(name, c => not unicode.is_letter(c) and not unicode.is_digit(c))
  (first, size) = rest.decode_char(0) else return name
  "{marks}{unicode.title_char(first)}{rest[size..]}"
}

// "The Doctor" is "the Doctor" in the middle of a sentence, and a list may have either.
fn article_spellings(name: Str) -> List<Text> {
  tokens = words.tokens(name)
  at = tokens.find_where(token => words.is_word(token)) else return []
  if tokens[at] is not "The" | "the" { return [] }
  if not tokens[at + 1..].any(token => words.is_word(token)) { return [] }
  ["The", "the"].map(article => "{tokens[..at].join("")}{article}{tokens[at + 1..].join("")}")
}
