// Decides between names that match the same words.

// A name that matches the tokens `start..end`, and is `length` characters long.
pub data Match { name: Int, start: Size, end: Size, length: Int } where start < end

spec fn overlap(a: Match, b: Match) -> Bool { a.start < b.end and b.start < a.end }

// The longer match wins, and of two that are as long, the first in the text.
spec fn ranks_as_high(a: Match, b: Match) -> Bool {
  a.length > b.length or (a.length == b.length and a.start <= b.start)
}

// No word is counted twice.
pub spec fn are_apart(kept: [Match]) -> Bool {
  every i in 0..kept.size {
    every j in 0..i { not overlap(kept[i], kept[j]) }
  }
}

// Either `candidate` is kept, or it overlaps a kept match that wins over it.
pub spec fn is_settled(candidate: Match, kept: [Match]) -> Bool {
  any winner in kept {
    overlap(candidate, winner) and ranks_as_high(winner, candidate)
  }
}

// Keeps the longest matches that don't overlap. Of two that are as long, the first is kept.
pub fn keep_longest(found: [Match], token_count: Size) -> List<Match> {
  require every candidate in found { candidate.end <= token_count }
  claim every kept in result { found.has(kept) }
  claim are_apart(result)
  claim every candidate in found { is_settled(candidate, result) }

  longest_first = found.sorted_by(candidate => (-candidate.length, candidate.start))
  var kept = List<Match>(), is_taken = List.filled(token_count, false)
  for done, candidate in longest_first {
    invariant every token in 0..token_count {
      is_taken[token] == any winner in kept { winner.start <= token < winner.end }
    }

    invariant every winner in kept {
      every later in done..longest_first.size { ranks_as_high(winner, longest_first[later]) }
    }

    invariant every earlier in longest_first[..done] { is_settled(earlier, kept) }

    // A winner that overlaps this candidate has taken the later of their two starts.
    prove every winner in kept {
      if overlap(candidate, winner) { is_taken[max(candidate.start, winner.start)] }
    }

    if take_if_free(edit is_taken, candidate) { kept.push(candidate) }
  }

  kept
}

fn take_if_free(edit is_taken: List<Bool>, span: Match) -> Bool {
  require span.end <= is_taken.size
  claim is_taken.size == old is_taken.size
  claim result == every token in span.start..span.end { not (old is_taken)[token] }
  claim every token in 0..is_taken.size {
    is_taken[token] == ((old is_taken)[token] or (result and span.start <= token < span.end))
  }

  for token in span.start..span.end {
    if is_taken[token] { return false }
  }

  for token in span.start..span.end { is_taken[token] = true }
  true
}

test "the first in the text wins a tie, in whatever order the matches were found" {
  first = Match { name: 1, start: 0, end: 3, length: 7 }
  second = Match { name: 0, start: 2, end: 5, length: 7 }
  expect keep_longest([first, second], 5) == [first]
  expect keep_longest([second, first], 5) == [first]
}
