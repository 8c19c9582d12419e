// Surveys for the tests of the picture's parts.
import ./absences
import ./ranges { Range }
import ./survey { Character, Survey }

// Has the characters "Name 0", "Name 1" and so on, for whom two chapters are a long absence.
pub fn survey_of(counts: [List<Size>]) -> Survey { part_of(counts, ranges.all(counts[0].size)) }

pub fn part_of(counts: [List<Size>], shown: Range) -> Survey {
  Survey {
    labels: List.filled_by(counts[0].size, at => "{at + 1}"),
    shown,
    characters: List.filled_by(counts.size, who => {
      Character {
        name: "Name {who}",
        counts: counts[who],
        absences: absences.find(counts[who], [], 2, shown),
      }
    }),
    shared: [],
  }
}

// Zero has three of the six rows, so that absences are common.
pub table Mentions | count: Size {
  zero             | 0
  zero_again       | 0
  zero_once_more   | 0
  one              | 1
  few              | 6
  many             | 400
}

pub type Rows = List<[Mentions; 6]> where 1 <= it.size <= 5

pub fn generated(rows: Rows) -> Survey {
  survey_of(rows.map(row => row.map(mentions => mentions.count)))
}
