// Checks that a story's chapters count up.
import ./numbers

// Returns each pair of numbered chapters that don't count up by one, or by less to a chapter such
// as 12.5. They usually mean that a heading was missed, or that a table of contents was taken for
// the story.
pub fn jumps(labels: [Text]) -> List<(Text, Text)> {
  // With no warning, no numbered chapter is out of order or there twice.
  spec read = labels.filter_map(label => numbers.value(label))
  claim if result.is_empty() {
    every at in 1..read.size { read[at - 1] < read[at] }
  }

  numbered = labels.filter(label => numbers.value(label) is not none)
  values = labels.filter_map(label => numbers.value(label))
  var found = List<(Text, Text)>(), last_whole: Int? = none
  for at, value in values {
    if at > 0 and not value.can_follow(values[at - 1]) {
      found.push((numbered[at - 1], numbered[at]))
    } else if value.is_whole() and last_whole is some(last) and not value.can_follow(values[last]) {
      found.push((numbered[last], numbered[at]))  // Chapter 2.5 doesn't stand in for chapter 2.
    }

    if value.is_whole() { last_whole = at }
  }

  found
}
