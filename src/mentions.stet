// Finds the cast's names in each chapter, and counts them.
import ./cast { Cast, Listing, Name }
import ./overlaps { Match }
import ./timeline { Called, are_in_force, both_have, cast_with, in_force, is_cast_with }
import ./words

// What's been counted in one chapter.
pub data Tally {
  by_character: List<Size>,
  shared: Map<Text, Sharing>,  // The names that count for nobody there, by their keys.
}

pub data Sharing { owners: List<Int>, uses: Int }

// The spellings to try at a token, by the token that they begin with.
type Index = Map<Text, List<Spelling>>
type Spelling { name: Int, tokens: List<Text>, length: Int }

// The match covers whole tokens, which are a spelling of its name, and its length is theirs.
spec fn is_match(names: [Name], tokens: [Text], found: Match) -> Bool {
  0 <= found.name < names.size
    and found.end <= tokens.size
    and names[found.name].spellings.has(tokens[found.start..found.end])
    and found.length == tokens[found.start..found.end].sum(token => token.char_count())
}

// The mentions are matches that don't overlap, and every other match has lost to one of them.
spec fn are_mentions(names: [Name], tokens: [Text], mentions: [Match]) -> Bool {
  (every mention in mentions { is_match(names, tokens, mention) })
    and overlaps.are_apart(mentions)
    and every candidate: Match {
      if is_match(names, tokens, candidate) { overlaps.is_settled(candidate, mentions) }
    }
}

pub fn tally(cast: Cast, called: [Called], chapters: [Text]) -> List<Tally> {
  // Each chapter is counted as if the list held just the names that each character has in it.
  claim result.size == chapters.size
  claim every at, text in chapters {
    is_tally_of(cast_with(cast, called, in_force(called, at)), text, result[at])
  }

  claim every at, counted in result { has_all_sharing(cast, called, at, counted) }

  // Indexing a cast is slow, so that's only done when other lines come into force.
  var tallies = List<Tally>(), applies = in_force(called, 0)
  var current = cast_with(cast, called, applies)
  var index = index_of(current.names)
  for at, text in chapters {
    invariant identical(current, cast_with(cast, called, applies))
    invariant is_cast_with(cast, called, applies, current)
    invariant tallies.size == at
    invariant every done in 0..at {
      is_tally_of(cast_with(cast, called, in_force(called, done)), chapters[done], tallies[done])
    }

    invariant every done in 0..at { has_all_sharing(cast, called, done, tallies[done]) }

    now = in_force(called, at)
    if now != applies {
      applies = now
      current = cast_with(cast, called, applies)
      index = index_of(current.names)
    }

    prove are_in_force(called, at, applies) and is_cast_with(cast, called, applies, current)
    counted = tally_chapter(current, index, text)
    prove has_all_sharing(cast, called, at, counted)
    tallies.push(counted)
  }

  tallies
}

// If two characters have one name in a chapter, it's shared there.
pub spec fn has_all_sharing(cast: Cast, called: [Called], chapter: Int, tally: Tally) -> Bool {
  every a: Listing {
    every b: Listing {
      if both_have(cast, called, chapter, a, b) { tally.is_shared_by(a, b) }
    }
  }
}

pub spec fn Tally.is_shared_by(self, a: Listing, b: Listing) -> Bool {
  @shared.get(a.key) is some(sharing) and sharing.owners.has(a.who) and sharing.owners.has(b.who)
}

// A character gets each mention of a name that's theirs alone, and a shared one is set aside.
pub spec fn is_tally_of(cast: Cast, text: Str, tally: Tally) -> Bool {
  mentions = find(cast.names, index_of(cast.names), words.tokens(text))
  are_mentions(cast.names, words.tokens(text), mentions)
    and tally.by_character.size == cast.characters.size
    and (every who, count in tally.by_character {
      count == mentions.count(mention => cast.names[mention.name].owners == [who])
    })
    and are_shared(cast.names, mentions, tally.shared)
}

fn tally_chapter(cast: Cast, index: Index, text: Str) -> Tally {
  proved require identical(index, index_of(cast.names))
  proved require has_only_spellings(index, cast.names) and has_all_spellings(index, cast.names)
  claim is_tally_of(cast, text, result)
  claim every a in cast.listings {
    every b in cast.listings {
      if a.key == b.key and a.who != b.who { result.is_shared_by(a, b) }
    }
  }

  found = find(cast.names, index, words.tokens(text))
  Tally {
    by_character: credit(found, cast.names, cast.characters.size),
    shared: shared_uses(found, cast.names),
  }
}

// `shared` has each name that's shared, with its owners and its uses, and no other.
spec fn are_shared(names: [Name], mentions: [Match], shared: Map<Text, Sharing>) -> Bool {
  (every key, _ in shared {
    any name in names { name.key == key and name.is_shared() }
  })
    and every at, name in names {
      if name.is_shared() {
        shared.get(name.key) is some(sharing)
          and sharing.owners == name.owners
          and sharing.uses == mentions.count(mention => mention.name == at)
      }
    }
}

fn shared_uses(mentions: [Match], names: [Name]) -> Map<Text, Sharing> {
  proved require names.all_distinct(name => name.key)
  claim are_shared(names, mentions, result)

  uses = count_uses(mentions, names.size)
  var shared = Map<Text, Sharing>()
  for at, name in names {
    if name.is_shared() {
      shared[name.key] = Sharing { owners: name.owners, uses: uses[at] }
    }
  }

  shared
}

fn count_uses(mentions: [Match], names: Size) -> List<Size> {
  claim result.size == names
  claim every name in 0..names {
    result[name] == mentions.count(mention => mention.name == name)
  }

  var totals = List<Size>.filled(names, 0)
  for mention in mentions { totals[mention.name] += 1 }
  totals
}

spec fn is_spelling(names: [Name], spelling: Spelling) -> Bool {
  0 <= spelling.name < names.size
    and names[spelling.name].spellings.has(spelling.tokens)
    and spelling.length == spelling.tokens.sum(token => token.char_count())
}

spec fn has_spelling(index: Index, name: Int, tokens: [Text]) -> Bool {
  tokens.size > 0
    and index.get(tokens[0]) is some(spellings)
    and any spelling in spellings { spelling.name == name and spelling.tokens == tokens }
}

spec fn has_only_spellings(index: Index, names: [Name]) -> Bool {
  every _, spellings in index {
    every spelling in spellings { is_spelling(names, spelling) }
  }
}

spec fn has_all_spellings(index: Index, names: [Name]) -> Bool {
  every at, name in names {
    every tokens in name.spellings { has_spelling(index, at, tokens) }
  }
}

fn index_of(names: [Name]) -> Index {
  claim has_only_spellings(result, names) and has_all_spellings(result, names)

  var index = Index()
  for at, name in names {
    invariant has_only_spellings(index, names) and has_all_spellings(index, names[..at])

    for done, tokens in name.spellings {
      invariant has_only_spellings(index, names) and has_all_spellings(index, names[..at])
      invariant every earlier in name.spellings[..done] { has_spelling(index, at, earlier) }

      spelling = Spelling { name: at, tokens, length: tokens.sum(token => token.char_count()) }
      index.get_or_insert(tokens[0], []).push(spelling)
    }
  }

  index
}

// A shared nickname competes like any other, so a shared "Old Tom" isn't counted as someone's
// "Tom".
fn find(names: [Name], index: Index, tokens: [Text]) -> List<Match> {
  proved require has_only_spellings(index, names) and has_all_spellings(index, names)
  claim are_mentions(names, tokens, result)

  var found = List<Match>()
  for start, token in tokens {
    spellings = index.get(token) else continue
    for done, spelling in spellings {
      invariant every candidate in found { is_match(names, tokens, candidate) }
      invariant every candidate: Match {
        if is_match(names, tokens, candidate) and candidate.start < start { found.has(candidate) }
      }

      invariant every candidate: Match {
        if is_match(names, tokens, candidate)
            and candidate.start == start
            and (any tried in spellings[..done] {
              tried.name == candidate.name and tried.tokens == tokens[start..candidate.end]
            }) {
          found.has(candidate)
        }
      }

      end = start + spelling.tokens.size
      if end <= tokens.size and tokens[start..end] == spelling.tokens {
        found.push(Match { name: spelling.name, start, end, length: spelling.length })
      }
    }
  }

  overlaps.keep_longest(found, tokens.size)
}

// Returns how many of one chapter's mentions each character gets.
fn credit(mentions: [Match], names: [Name], characters: Size) -> List<Size> {
  claim result.size == characters

  // A character gets each mention of a name that's theirs alone, and no other.
  claim every who in 0..characters {
    result[who] == mentions.count(mention => names[mention.name].owners == [who])
  }

  claim result.sum() <= mentions.size

  var counts = List<Size>.filled(characters, 0)
  for mention in mentions {
    if names[mention.name].owners is [owner] { counts[owner] += 1 }
  }

  counts
}
