// Finds the long runs of chapters in which a character isn't mentioned.
import ./ranges { Range, covers }

// The chapters at the positions `start..end`.
pub data Absence { start: Size, end: Size, is_planned: Bool = false } where start < end

pub fn Absence.length(self) -> Int { @end - @start }

// The wait for a character's entrance isn't an absence, unless they never come.
spec fn is_long_absence(counts: [Size], start: Int, end: Int, long: Int) -> Bool {
  0 <= start < end <= counts.size
    and (every chapter in start..end { counts[chapter] == 0 })
    and (end == counts.size or counts[end] > 0)
    and if start == 0 { end == counts.size } else { counts[start - 1] > 0 and end - start >= long }
}

spec fn is_shown(start: Int, end: Int, shown: Range) -> Bool {
  max(start, shown.first) <= min(end - 1, shown.last)
}

// Whether `found` has all of the long absences with a chapter in `shown`, in order, and no others.
pub spec fn are_long_absences(counts: [Size], long: Int, shown: Range, found: [Absence]) -> Bool {
  (every absence in found { is_long_absence(counts, absence.start, absence.end, long) })
    and (every absence in found { is_shown(absence.start, absence.end, shown) })
    and (every at in 1..found.size { found[at - 1].end < found[at].start })
    and every start in 0..counts.size {
      every end in 0..=counts.size {
        if is_long_absence(counts, start, end, long) and is_shown(start, end, shown) {
          any absence in found { absence.start == start and absence.end == end }
        }
      }
    }
}

// An absence is planned if it wouldn't be long without the chapters in which the character is away.
// Never being mentioned is never planned.
pub spec fn is_as_planned(absence: Absence, away: [Range], long: Int) -> Bool {
  left = range_list(absence.start, absence.end).count(chapter => not covers(away, chapter))
  absence.is_planned == (absence.start > 0 and left < long)
}

// `counts` has a character's mentions in each chapter of the story, and an absence of `long`
// chapters is long. One that reaches into `shown` is returned whole.
pub fn find(counts: [Size], away: [Range], long: Int, shown: Range) -> List<Absence> {
  claim are_long_absences(counts, long, shown, result)
  claim every absence in result { is_as_planned(absence, away, long) }

  // Nobody's absence is excused unless they're away in some part of it.
  claim every absence in result {
    if absence.is_planned {
      any chapter in absence.start..absence.end { covers(away, chapter) }
    }
  }

  var found = List<Absence>(), since = 0
  for chapter, count in counts {
    invariant 0 <= since <= chapter and (since == 0 or counts[since - 1] > 0)
    invariant every quiet in since..chapter { counts[quiet] == 0 }

    if count == 0 { continue }
    if 0 < since < chapter and chapter - since >= long and shown.meets(since, chapter) {
      found.push(absence_over(since, chapter, away, long))
    }

    since = chapter + 1
  }

  if since < counts.size
      and (since == 0 or counts.size - since >= long)
      and shown.meets(since, counts.size) {
    found.push(absence_over(since, counts.size, away, long))
  }

  found
}

fn absence_over(start: Size, end: Size, away: [Range], long: Int) -> Absence {
  require start < end
  claim result.start == start and result.end == end and is_as_planned(result, away, long)

  var left = 0
  for chapter in start..end {
    if not covers(away, chapter) { left += 1 }
  }

  Absence { start, end, is_planned: start > 0 and left < long }
}

test "an absence is long from the given length, in the middle or at the end" {
  expect find([1, 0, 1, 0, 0, 1, 0, 0], [], 2, ranges.all(8))
    == [Absence { start: 3, end: 5 }, Absence { start: 6, end: 8 }]
  expect find([1, 0, 0, 1, 0, 0], [], 3, ranges.all(6)).is_empty()
}

test "a late entrance isn't an absence, but never coming is" {
  expect find([0, 0, 0, 1], [], 2, ranges.all(4)).is_empty()
  expect find([0, 0], [], 10, ranges.all(2)) == [Absence { start: 0, end: 2 }]
}

test "an absence is planned if too few of its chapters are left, even if those aren't in a row" {
  counts: List<Size> = [1, 0, 0, 0, 0, 0, 1]
  (second, fourth) = (Range { first: 2, last: 2 }, Range { first: 4, last: 4 })
  expect find(counts, [second, fourth, fourth], 3, ranges.all(7)) == [Absence { start: 1, end: 6 }]
  expect find(counts, [second, fourth], 4, ranges.all(7))
    == [Absence { start: 1, end: 6, is_planned: true }]
}

test "never being mentioned is never planned" {
  expect find([0, 0], [Range { first: 0, last: 1 }], each(1, 10), ranges.all(2))
    == [Absence { start: 0, end: 2 }]
}

test "an absence is found whole if any of its chapters is shown" {
  counts: List<Size> = [1, 0, 0, 0, 1, 0, 0, 0]
  (middle, last) = (Absence { start: 1, end: 4 }, Absence { start: 5, end: 8 })
  expect find(counts, [], 3, Range { first: 3, last: 5 }) == [middle, last]
  expect find(counts, [], 3, Range { first: 2, last: 2 }) == [middle]
  expect find(counts, [], 3, Range { first: 4, last: 7 }) == [last]
  at = each(0, 4)
  expect find(counts, [], 3, Range { first: at, last: at }).is_empty()
}
