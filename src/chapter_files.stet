// Makes chapters of the files in a folder, one for each.
import unicode
import ./chapters { Chapter }
import ./numbers

pub fn is_chapter(name: Str) -> Bool {
  not name.starts_with(".") and [".txt", ".md"].any(ending => name.lower_ascii().ends_with(ending))
}

// Takes each file's name and text. Returns the files that are the story's, and then the strays,
// such as the authors' notes.
pub fn separate_strays(
  files: [(Text, Text)],
  marker: Text?,
) -> (List<(Text, Text)>, List<(Text, Text)>) {
  // No file is lost, or is in both lists, and most of them are always the story's.
  claim is_permutation(result.0 + result.1, files)
  claim result.1.is_empty() or result.1.size < result.0.size

  spec likely = files.filter(file => looks_like_chapter(file, marker))
  claim result.0 == if 2 * likely.size > files.size { likely } else { files }

  strays = files.filter(file => not looks_like_chapter(file, marker))
  if 2 * strays.size >= files.size { return (files, []) }
  (files.filter(file => looks_like_chapter(file, marker)), strays)
}

fn looks_like_chapter(file: (Text, Text), marker: Text?) -> Bool {
  (name, text) = file
  name.chars.any(unicode.is_digit)
    or ["prologue", "interlude", "epilogue"].any(word => name.lower_ascii().starts_with(word))
    or chapters.begins_with_heading(text, marker)
}

// Sorts file names as a person would, with ch2 before ch10, a prologue first and an epilogue last.
// The ending only settles a tie, so that ch12.txt is before ch12.5.txt.
pub fn in_order(names: [Text]) -> List<Text> {
  claim is_permutation(result, names) and result.is_sorted_by(name => part(name))

  names.sorted_by(name => (part(name), sort_key(stem(name)), name.lower_ascii()))
}

fn stem(name: Str) -> Str { name.cut_last('.').0 }

fn part(name: Str) -> Int {
  if name.lower_ascii().starts_with("prologue") { return 0 }
  if name.lower_ascii().starts_with("epilogue") { 2 } else { 1 }
}

// Writes each run of digits as its length and then its digits, so that shorter numbers sort first.
fn sort_key(name: Str) -> List<Int> {
  var key = List<Int>()
  for run in name.lower_ascii().bytes.chunks_by(byte => byte.is_digit()) {
    if run[0].is_digit() {
      digits = run[run.skip(0, "0")..]
      key.extend([Int('0'), digits.size])
      key.extend(digits.map(digit => Int(digit)))
    } else {
      key.extend(run.map(byte => Int(byte)))
    }
  }

  key
}

// Takes each file's name and text, as `in_order` sorts them. The chapters between the prologues and
// the epilogues then go by their numbers, if those settle it.
pub fn read(files: [(Text, Text)], marker: Text?) -> List<Chapter> {
  require files.is_sorted_by(((name, _)) => part(name))

  // No chapter is lost or repeated, or parted from its label.
  spec named = labeled(files, marker)
  claim is_permutation(result, named)

  // Prologues and epilogues stay at the ends, and the rest go by their numbers or stay as they
  // were.
  spec first = files.count(((name, _)) => part(name) == 0)
  spec last = files.size - files.count(((name, _)) => part(name) == 2)
  claim every at, (name, _) in files {
    (part(name) == 1) == (first <= at < last) and (part(name) == 1 or result[at] == named[at])
  }

  claim if have_own_numbers(named[first..last]) {
    numbers_rise(result[first..last])
  } else {
    result == named
  }

  var story = labeled(files, marker)
  start = files.count(((name, _)) => part(name) == 0)
  end = files.size - files.count(((name, _)) => part(name) == 2)
  proof parts_are_in_runs(files)
  sort_by_number(edit story[start..end])
  story
}

proof fn parts_are_in_runs(files: [(Text, Text)]) {
  require every at in 1..files.size { part(files[at - 1].0) <= part(files[at].0) }

  spec prologues = files.count(((name, _)) => part(name) == 0)
  spec epilogues = files.count(((name, _)) => part(name) == 2)
  claim every at, (name, _) in files {
    (part(name) == 0) == (at < prologues) and (part(name) == 2) == (at >= files.size - epilogues)
  }

  if files.size > 0 { parts_are_in_runs(files[..files.size - 1]) }
}

spec fn have_own_numbers(story: [Chapter]) -> Bool {
  story.all(chapter => numbers.value(chapter.label) is not none)
    and story.all_distinct(chapter => numbers.value(chapter.label))
}

spec fn numbers_rise(story: [Chapter]) -> Bool {
  every at in 1..story.size {
    numbers.value(story[at - 1].label) is some(before)
      and numbers.value(story[at].label) is some(after)
      and before < after
  }
}

// Leaves the order alone unless every chapter has a number of its own.
fn sort_by_number(edit story: [Chapter]) {
  claim is_permutation(story, old story)
  claim if have_own_numbers(old story) { numbers_rise(story) } else { story == old story }

  values = story.map(chapter => numbers.value(chapter.label))
  if values.has(none) or Set.of(values).size < values.size { return }
  story.sort_by(chapter => numbers.value(chapter.label) else panic("every chapter has a number"))
}

// A chapter is called what its first line calls it, if that's a heading. Otherwise it has the
// number in its file's name, or else that name.
fn labeled(files: [(Text, Text)], marker: Text?) -> List<Chapter> {
  claim result.size == files.size
  claim every at, (_, text) in files { result[at].text == chapters.whole(text, marker, "").text }

  in_names = files.filter_map(((name, _)) => only_number(name))
  are_distinct = Set.of(in_names).size == in_names.size
  files.map(((name, text)) => {
    label: Text = if are_distinct and only_number(name) is some(number) {
      "{number}"
    } else {
      stem(name)
    }

    chapters.whole(text, marker, label)
  })
}

// A name with several numbers, such as a date, doesn't say which chapter it is.
fn only_number(name: Str) -> Int? {
  [digits] =
    name.bytes.chunks_by(byte => byte.is_digit()).filter(run => run[0].is_digit()) else return none
  digits.to_int()
}
