// Decides between names that match the same words.

// A name that matches the tokens `start..end`, and is `length` characters long.
pub data Match { name: Int, start: Size, end: Size, length: Int } where start < end

spec fn overlap(a: Match, b: Match) -> Bool { a.start < b.end and b.start < a.end }

// Keeps the longest matches that don't overlap. Of two that are as long, the first is kept.
pub fn keep_longest(found: [Match], token_count: Size) -> List<Match> {
  require every candidate in found { candidate.end <= token_count }
  claim every kept in result { found.has(kept) }

  // No word is counted twice.
  claim every i in 0..result.size {
    every j in 0..i { not overlap(result[i], result[j]) }
  }

  // A match is only dropped for one that's at least as long.
  claim every candidate in found {
    any kept in result { overlap(candidate, kept) and kept.length >= candidate.length }
  }

  longest_first = found.sorted_by(candidate => -candidate.length)
  var kept = List<Match>(), is_taken = List.filled(token_count, false)
  for done, candidate in longest_first {
    invariant every token in 0..token_count {
      is_taken[token] == any winner in kept { winner.start <= token < winner.end }
    }

    invariant every winner in kept {
      every later in done..longest_first.size { winner.length >= longest_first[later].length }
    }

    invariant every earlier in longest_first[..done] {
      any winner in kept { overlap(earlier, winner) and winner.length >= earlier.length }
    }

    // A winner that overlaps this candidate has taken the later of their two starts.
    prove every winner in kept {
      if overlap(candidate, winner) { is_taken[max(candidate.start, winner.start)] }
    }

    if take_if_free(edit is_taken, candidate) { kept.push(candidate) }
  }

  kept
}

fn take_if_free(edit is_taken: List<Bool>, span: Match) -> Bool {
  require span.end <= is_taken.size
  claim is_taken.size == old is_taken.size
  claim result == every token in span.start..span.end { not (old is_taken)[token] }
  claim every token in 0..is_taken.size {
    is_taken[token] == ((old is_taken)[token] or (result and span.start <= token < span.end))
  }

  for token in span.start..span.end {
    if is_taken[token] { return false }
  }

  for token in span.start..span.end { is_taken[token] = true }
  true
}
