// Says in which chapters a character goes by a name, and in which they're away on purpose.
import ./cast { Cast, Listing, is_blank_or_comment, listing_of }
import ./ranges { Contents, Range, covers }
import ./typography
import ./words { key_of, tidy }

pub data Called { listing: Listing, chapters: List<Range> }
pub data Away { who: Size, chapters: List<Range> }
pub data Timeline { called: List<Called> = [], away: List<Away> = [] }

pub data Mistake { line: Int, problem: Problem }

pub type Problem =
  | neither_form
  | unknown_character(Text)
  | empty_name
  | comma_in_name
  | chapters(ranges.Problem)

Mistake is Shown {
  fn text(self) -> LogLine {
    match @problem {
      :neither_form =>
        "line {@line} isn't like \"Ann: called Doc: 1 to 3\" or \"Ann: away: 4, 6 to end\""
      :unknown_character(name) =>
        "line {@line} begins with {name}, which isn't a full name in the list"
      :empty_name => "line {@line} has no name after \"called\""
      :comma_in_name => "line {@line} has a comma in its name; give each name its own line"
      :chapters(problem) => "line {@line} has {problem.quoted()}, {problem.reason()}"
    }
  }
}

// Reads lines such as "Jack: called the Captain: 1 to 37" and "Rory: away: 49 to end". `labels` has
// one for each chapter of the story.
pub fn parse(text: Str, cast: Cast, labels: [Text]) -> Timeline {
  characters = cast.characters.map(name => key_of(name))
  contents = Contents(labels)
  var timeline = Timeline {}
  for index, line in typography.lines(text) {
    if is_blank_or_comment(line) { continue }
    timeline.add(line, characters, contents) catch e {
      problem: Problem = match e {
        Problem(problem) => problem
        ranges.Problem(problem) => :chapters(problem)
      }

      fail Mistake { line: index + 1, problem }
    }
  }

  timeline
}

// `characters` has the key of each one's full name.
fn Timeline.add(edit self, line: Str, characters: [Text], contents: Contents) {
  (before, some(rest)) = line.cut(':') else fail Problem.neither_form
  (middle, some(after)) = rest.cut(':') else fail Problem.neither_form
  (character, saying, chapters) = (tidy(before), tidy(middle), tidy(after))
  (verb, name) = saying.cut(' ')
  is_away = saying.equals_no_case_ascii("away")
  if not is_away and not verb.equals_no_case_ascii("called") { fail Problem.neither_form }
  if character.is_empty() or chapters.is_empty() { fail Problem.neither_form }

  who = characters.find(key_of(character)) else fail Problem.unknown_character(character)
  if is_away {
    @away.push(Away { who, chapters: contents.read(chapters) })
  } else {
    text = name else fail Problem.empty_name
    if text.has(',') { fail Problem.comma_in_name }
    @called.push(Called { listing: listing_of(who, text), chapters: contents.read(chapters) })
  }
}

// The cast with every name that the list or the timeline gives, in any chapter.
pub fn whole_cast(cast: Cast, called: [Called]) -> Cast {
  claim result.characters == cast.characters
  claim is_permutation(result.listings, cast.listings + called.map(line => line.listing))

  cast.with_listings(cast.listings + called.map(line => line.listing))
}

// Whether the character has this name in the chapter, spelled as `listing` has it.
pub spec fn has_name(cast: Cast, called: [Called], chapter: Int, listing: Listing) -> Bool {
  is_given = any line in called { line.listing == listing and covers(line.chapters, chapter) }
  is_timed = any line in called { is_about(line, listing) }
  is_in_time = any line in called { is_about(line, listing) and covers(line.chapters, chapter) }
  is_given or (cast.listings.has(listing) and (is_in_time or not is_timed))
}

// Whether two characters have one name in the same chapter.
pub spec fn both_have(cast: Cast, called: [Called], chapter: Int, a: Listing, b: Listing) -> Bool {
  a.key == b.key
    and a.who != b.who
    and has_name(cast, called, chapter, a)
    and has_name(cast, called, chapter, b)
}

spec fn is_about(line: Called, listing: Listing) -> Bool {
  line.listing.who == listing.who and line.listing.key == listing.key
}

// Says of each line whether it covers the chapter. Two chapters that agree on that have one cast.
pub fn in_force(called: [Called], chapter: Int) -> List<Bool> {
  claim are_in_force(called, chapter, result)

  called.map(line => covers(line.chapters, chapter))
}

// The cast of a chapter, where `applies` says which lines are in force.
pub fn cast_with(cast: Cast, called: [Called], applies: [Bool]) -> Cast {
  require applies.size == called.size
  claim result.characters == cast.characters
  claim every listing: Listing {
    result.listings.has(listing)
      == ((any at, line in called { applies[at] and line.listing == listing })
        or (cast.listings.has(listing) and is_kept(called, applies, listing)))
  }

  claim is_cast_with(cast, called, applies, result)

  var given = List<Listing>()
  for at, line in called {
    invariant every listing: Listing {
      given.has(listing) == any i in 0..at { applies[i] and called[i].listing == listing }
    }

    if applies[at] { given.push(line.listing) }
  }

  cast.with_listings(still_listed(cast.listings, called, applies) + given)
}

// In any chapter where those lines are in force, `current` has just the names that each character
// has.
pub spec fn is_cast_with(cast: Cast, called: [Called], applies: [Bool], current: Cast) -> Bool {
  every chapter: Int {
    if are_in_force(called, chapter, applies) {
      every listing: Listing {
        current.listings.has(listing) == has_name(cast, called, chapter, listing)
      }
    }
  }
}

pub spec fn are_in_force(called: [Called], chapter: Int, applies: [Bool]) -> Bool {
  applies.size == called.size
    and every at, line in called { applies[at] == covers(line.chapters, chapter) }
}

spec fn is_kept(called: [Called], applies: [Bool], listing: Listing) -> Bool {
  (any at, line in called { is_about(line, listing) and applies.get(at) == true })
    or not any line in called { is_about(line, listing) }
}

// Leaves out the names that the timeline only gives their characters in other chapters.
fn still_listed(listings: [Listing], called: [Called], applies: [Bool]) -> List<Listing> {
  require applies.size == called.size
  claim every listing: Listing {
    result.has(listing) == (listings.has(listing) and is_kept(called, applies, listing))
  }

  var timed = Set<(Size, Text)>(), in_time = Set<(Size, Text)>()
  for at, line in called {
    invariant every name: (Size, Text) {
      timed.has(name)
        == any earlier in called[..at] { (earlier.listing.who, earlier.listing.key) == name }
    }

    invariant every name: (Size, Text) {
      in_time.has(name) == any i in 0..at {
        applies[i] and (called[i].listing.who, called[i].listing.key) == name
      }
    }

    timed.add((line.listing.who, line.listing.key))
    if applies[at] { in_time.add((line.listing.who, line.listing.key)) }
  }

  listings.filter(it => in_time.has((it.who, it.key)) or not timed.has((it.who, it.key)))
}

// The chapters in which a character is away, from all of their lines.
pub fn Timeline.away_in(self, who: Int) -> List<Range> {
  claim every range: Range {
    result.has(range) == any line in @away { line.who == who and line.chapters.has(range) }
  }

  var found = List<Range>()
  for line in @away {
    if line.who == who { found.extend(line.chapters) }
  }

  found
}
