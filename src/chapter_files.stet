// Makes chapters of the files in a folder, one for each.
import unicode
import ./chapters { Chapter }
import ./headings { Unnumbered }
import ./numbers

pub data File { name: Text, text: Text }

// The strays are the files that aren't the story's, such as the authors' notes.
pub data Separated { story: List<File>, strays: List<File> }

// Whether a file of this name is read at all. It may still turn out to be a stray.
pub fn is_visible_text_name(name: Str) -> Bool {
  not name.starts_with(".") and [".txt", ".md"].any(ending => name.lower_ascii().ends_with(ending))
}

pub fn separate_strays(files: [File], marker: Text?) -> Separated {
  // No file is lost, or is in both lists, and most of them are always the story's.
  claim is_permutation(result.story + result.strays, files)
  claim result.strays.is_empty() or result.strays.size < result.story.size

  spec likely = files.filter(file => looks_like_chapter(file, marker))
  claim result.story == if 2 * likely.size > files.size { likely } else { files }

  strays = files.filter(file => not looks_like_chapter(file, marker))
  if 2 * strays.size >= files.size { return Separated { story: files, strays: [] } }
  Separated { story: files.filter(file => looks_like_chapter(file, marker)), strays }
}

fn looks_like_chapter(file: File, marker: Text?) -> Bool {
  file.name.chars.any(unicode.is_digit)
    or unnumbered_by_name(file.name) is not none
    or chapters.begins_with_heading(file.text, marker)
}

// Returns the word that a file's name begins with, in any case, if it's one such as "prologue".
fn unnumbered_by_name(name: Str) -> Unnumbered? {
  lower = name.lower_ascii()
  Unnumbered.all.first_where(kind => lower.starts_with(kind.name))
}

// Sorts file names as a person would, with ch2 before ch10, a prologue first and an epilogue last.
// The ending only settles a tie, so that ch12.txt is before ch12.5.txt.
pub fn in_order(names: [Text]) -> List<Text> {
  claim is_permutation(result, names) and result.is_sorted_by(name => part(name).rank)

  var sorted = names.sorted_by(name => (sort_key(stem(name)), name.lower_ascii()))
  sorted.sort_by_int(name => part(name).rank)  // It's stable, so each part keeps that order.
  sorted
}

fn stem(name: Str) -> Str { name.cut_last('.').0 }

// Where a file's name puts it in the story.
table Part | rank: Int {
  front    | 0
  middle   | 1
  back     | 2
}

fn part(name: Str) -> Part {
  match unnumbered_by_name(name) {
    some(:prologue) => :front
    some(:interlude) | none => :middle
    some(:epilogue) => :back
  }
}

// Writes each run of digits as its length and then its digits, so that shorter numbers sort first.
fn sort_key(name: Str) -> List<Int> {
  var key = List<Int>()
  for run in name.lower_ascii().bytes.chunks_by(byte => byte.is_digit()) {
    if run[0].is_digit() {
      digits = run[run.skip(0, "0")..]
      key.extend([Int('0'), digits.size])
      key.extend(digits.map(digit => Int(digit)))
    } else {
      key.extend(run.map(byte => Int(byte)))
    }
  }

  key
}

// Takes the files as `in_order` sorts their names. The chapters between the prologues and the
// epilogues then go by their numbers, if those settle it.
pub fn read(files: [File], marker: Text?) -> List<Chapter> {
  require files.is_sorted_by(file => part(file.name).rank)

  // No chapter is lost or repeated, or parted from its label.
  spec named = labeled(files, marker)
  claim is_permutation(result, named)

  // Prologues and epilogues stay at the ends, and the rest go by their numbers or stay as they
  // were.
  spec first = files.count(file => part(file.name) == :front)
  spec last = files.size - files.count(file => part(file.name) == :back)
  claim every at, file in files {
    (part(file.name) == :middle) == (first <= at < last)
      and (part(file.name) == :middle or result[at] == named[at])
  }

  claim if have_own_numbers(named[first..last]) {
    numbers_rise(result[first..last])
  } else {
    result == named
  }

  var story = labeled(files, marker)
  start = files.count(file => part(file.name) == :front)
  end = files.size - files.count(file => part(file.name) == :back)
  proof parts_are_in_runs(files)
  sort_by_number(edit story[start..end])
  story
}

proof fn parts_are_in_runs(files: [File]) {
  require every at in 1..files.size { part(files[at - 1].name).rank <= part(files[at].name).rank }

  spec prologues = files.count(file => part(file.name) == :front)
  spec epilogues = files.count(file => part(file.name) == :back)
  claim every at, file in files {
    (part(file.name) == :front) == (at < prologues)
      and (part(file.name) == :back) == (at >= files.size - epilogues)
  }

  if files.size > 0 { parts_are_in_runs(files[..files.size - 1]) }
}

spec fn have_own_numbers(story: [Chapter]) -> Bool {
  story.all(chapter => numbers.value(chapter.label) is not none)
    and story.all_distinct(chapter => numbers.value(chapter.label))
}

spec fn numbers_rise(story: [Chapter]) -> Bool {
  every at in 1..story.size {
    numbers.value(story[at - 1].label) is some(before)
      and numbers.value(story[at].label) is some(after)
      and before < after
  }
}

// Leaves the order alone unless every chapter has a number of its own.
fn sort_by_number(edit story: [Chapter]) {
  claim is_permutation(story, old story)
  claim if have_own_numbers(old story) { numbers_rise(story) } else { story == old story }

  values = story.map(chapter => numbers.value(chapter.label))
  if values.has(none) or Set.of(values).size < values.size { return }
  story.sort_by(chapter => numbers.value(chapter.label) else panic("every chapter has a number"))
}

// A chapter is called what its first line calls it, if that's a heading. Otherwise it has the
// number in its file's name, or else that name.
fn labeled(files: [File], marker: Text?) -> List<Chapter> {
  claim result.size == files.size
  claim every at, file in files {
    result[at].text == chapters.whole(file.text, marker, "").text
  }

  in_names = files.filter_map(file => only_number(file.name))
  are_distinct = Set.of(in_names).size == in_names.size
  files.map(file => {
    label: Text = if are_distinct and only_number(file.name) is some(number) {
      "{number}"
    } else {
      stem(file.name)
    }

    chapters.whole(file.text, marker, label)
  })
}

// A name with several numbers, such as a date, doesn't say which chapter it is.
fn only_number(name: Str) -> Int? {
  [digits] =
    name.bytes.chunks_by(byte => byte.is_digit()).filter(run => run[0].is_digit()) else return none
  digits.to_int()
}
