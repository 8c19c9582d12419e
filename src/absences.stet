// Finds the long stretches in which a character isn't mentioned.

// The chapters at the positions `start..end`.
pub data Absence { start: Size, end: Size } where start < end

pub fn Absence.length(self) -> Int { @end - @start }

// The wait for a character's entrance isn't an absence, unless they never come.
spec fn is_long_absence(counts: [Size], start: Int, end: Int, long: Int) -> Bool {
  0 <= start < end <= counts.size
    and (every chapter in start..end { counts[chapter] == 0 })
    and (end == counts.size or counts[end] > 0)
    and if start == 0 { end == counts.size } else { counts[start - 1] > 0 and end - start >= long }
}

// Whether `found` has all of the long absences, in order, and no others.
pub spec fn are_long_absences(counts: [Size], long: Int, found: [Absence]) -> Bool {
  (every absence in found { is_long_absence(counts, absence.start, absence.end, long) })
    and (every at in 1..found.size { found[at - 1].end < found[at].start })
    and every start in 0..counts.size {
      every end in 0..=counts.size {
        if is_long_absence(counts, start, end, long) {
          any absence in found { absence.start == start and absence.end == end }
        }
      }
    }
}

// `counts` has a character's mentions in each chapter, and an absence of `long` chapters is long.
pub fn find(counts: [Size], long: Int) -> List<Absence> {
  claim are_long_absences(counts, long, result)

  var found = List<Absence>(), since = 0
  for chapter, count in counts {
    invariant 0 <= since <= chapter and (since == 0 or counts[since - 1] > 0)
    invariant every quiet in since..chapter { counts[quiet] == 0 }

    if count == 0 { continue }
    if 0 < since < chapter and chapter - since >= long {
      found.push(Absence { start: since, end: chapter })
    }

    since = chapter + 1
  }

  if since < counts.size and (since == 0 or counts.size - since >= long) {
    found.push(Absence { start: since, end: counts.size })
  }

  found
}

test "an absence is long from the given length, in the middle or at the end" {
  expect find([1, 0, 1, 0, 0, 1, 0, 0], 2)
    == [Absence { start: 3, end: 5 }, Absence { start: 6, end: 8 }]
  expect find([1, 0, 0, 1, 0, 0], 3).is_empty()
}

test "a late entrance isn't an absence, but never coming is" {
  expect find([0, 0, 0, 1], 2).is_empty()
  expect find([0, 0], 10) == [Absence { start: 0, end: 2 }]
}
