// Finds the cast's names in each chapter, and counts them.
import ./cast { Cast, Name }
import ./overlaps { Match }
import ./words

pub data Tally {
  by_character: List<List<Size>>,  // For each character, the mentions in each chapter.
  by_name: List<Size>,             // For each name, shared or not, its uses in the whole story.
}

// The spellings to try at a token, by the token that they begin with.
type Index = Map<Text, List<Spelling>>
type Spelling { name: Int, tokens: List<Text>, length: Int }

pub fn tally(cast: Cast, chapters: [Text]) -> Tally {
  index = index_of(cast.names)
  found = chapters.map(text => find(index, text))
  by_chapter = found.map(mentions => credit(mentions, cast.names, cast.characters.size))
  var by_name = List<Size>.filled(cast.names.size, 0)
  for mentions in found {
    for mention in mentions { by_name[mention.name] += 1 }
  }

  Tally {
    by_character: List.filled_by(
      cast.characters.size,
      who => by_chapter.map(counts => counts[who]),
    ),
    by_name,
  }
}

fn index_of(names: [Name]) -> Index {
  var index = Index()
  for at, name in names {
    for tokens in name.spellings {
      spelling = Spelling { name: at, tokens, length: tokens.sum(token => token.char_count()) }
      index.get_or_insert(tokens[0], []).push(spelling)
    }
  }

  index
}

// A shared nickname competes like any other, so a shared "Old Tom" isn't counted as someone's
// "Tom".
fn find(index: Index, text: Str) -> List<Match> {
  tokens = words.tokens(text)
  var found = List<Match>()
  for start, token in tokens {
    spellings = index.get(token) else continue
    for spelling in spellings {
      end = start + spelling.tokens.size
      if end <= tokens.size and tokens[start..end] == spelling.tokens {
        found.push(Match { name: spelling.name, start, end, length: spelling.length })
      }
    }
  }

  overlaps.keep_longest(found, tokens.size)
}

// Returns how many of one chapter's mentions each character gets.
fn credit(mentions: [Match], names: [Name], characters: Size) -> List<Size> {
  claim result.size == characters

  // A character gets each mention of a name that's theirs alone, and no other.
  claim every who in 0..characters {
    result[who] == mentions.count(mention => names[mention.name].owners == [who])
  }

  claim result.sum() <= mentions.size

  var counts = List<Size>.filled(characters, 0)
  for mention in mentions {
    if names[mention.name].owners is [owner] { counts[owner] += 1 }
  }

  counts
}
