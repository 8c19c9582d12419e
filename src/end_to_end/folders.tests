// A story that's a folder: which files are its chapters, and in what order.
import server/scenarios { CommandResult, read_file, run_command, write_file }
import ../chapter_files
import ../main { Story, refusal, run_on, with_tool }

test "a folder has a file for each chapter" with scenarios {
  files = [
    ("serial/ch9.txt", "Bo"),
    ("serial/ch10.md", "Ann and Ann"),
    ("serial/names.txt", "Ann\nBo"),
    ("serial/ch11.doc", "Bo"),
    ("empty/.hidden.txt", ""),
  ]
  with_tool(() => {
    for (path, text) in files { write_file(path, text) }
    counted = run_command("serial/names.txt serial --counts")
    expect counted.stdout == "Chapter,Ann,Bo\n9,0,1\n10,2,0\n"
    expect counted.stderr.starts_with("ch11.doc isn't read as a chapter.\n")
    expect run_command("serial/names.txt serial -o serial/ch9.txt")
      == refusal("--out would overwrite an input")
    expect run_command("serial/names.txt empty")
      == refusal("empty: it has no chapters in .txt or .md files")
  })
}

test "a folder's chapters go by number, however their files are named" with scenarios {
  with_tool(() => {
    story = Story.folder([
      ("ch1.txt", "Mira met Tobin.\n"),
      ("ch2.txt", "Mira slept.\n"),
      ("Chapter 3.txt", "Mira woke. Mira ate.\n"),
      ("ch4.txt", "Tobin found Mira.\n"),
    ])
    counted = run_on("Mira\nTobin\n", story, "--counts --absence 1")
    expect counted == CommandResult {
      stdout: "Chapter,Mira,Tobin\n1,1,1\n2,1,0\n3,2,0\n4,1,1\n",
      stderr: """
        7 mentions in 4 chapters
        Character  Mentions  Chapters  Long absences
        Mira              5         4
        Tobin             2         2  absent 2–3 (2 chapters)

        """,
    }

    expect run_command("names serial --absence 1").stdout.contains(">absent 2–3 (2 chapters)<")
  })
}

test "headings order a folder, between its prologue and its epilogue" with scenarios {
  with_tool(() => {
    story = Story.folder([
      ("epilogue.txt", "Epilogue\n\nTobin.\n"),
      ("four.txt", "Chapter Four\n\nMira, Mira, Mira, Mira.\n"),
      ("one.txt", "Chapter One\n\nMira.\n"),
      ("prologue.txt", "Prologue\n\nTobin, Tobin.\n"),
      ("three.txt", "Chapter Three\n\nMira, Mira, Mira.\n"),
      ("two.txt", "Chapter Two\n\nMira, Mira.\n"),
    ])
    counted = run_on("Mira\nTobin\n", story, "--counts --absence 1")
    expect counted.stdout
      == "Chapter,Mira,Tobin\nPrologue,0,2\n1,1,0\n2,2,0\n3,3,0\n4,4,0\nEpilogue,0,1\n"
  })
}

test "a title isn't taken for its chapter's number" with scenarios {
  with_tool(() => {
    story = Story.folder([("1.md", "# Liv"), ("2.md", "# Ten Years Later"), ("3.md", "# Calm")])
    expect run_on("Liv", story, "--counts --heading #").stdout == "Chapter,Liv\n1,1\n2,0\n3,0\n"
  })
}

test "chapter 9.5 comes between 9 and 10" with scenarios {
  with_tool(() => {
    story = Story.folder([
      ("ash.txt", "Chapter 10\n\nMira.\n"),
      ("birch.txt", "Chapter 9.5\n\nTobin.\n"),
      ("cedar.txt", "Chapter IX\n\nMira and Mira.\n"),
    ])
    counted = run_on("Mira\nTobin\n", story, "--counts --absence 1")
    expect counted.stdout == "Chapter,Mira,Tobin\n9,2,0\n9.5,0,1\n10,1,0\n"
  })
}

test "a folder with a number twice goes by its file names, with a warning" with scenarios {
  with_tool(() => {
    story = Story.folder([
      ("a.txt", "Chapter 2\n\nMira.\n"),
      ("b.txt", "Chapter 1\n\nTobin.\n"),
      ("c.txt", "Chapter 2\n\nMira and Mira.\n"),
    ])
    counted = run_on("Mira\nTobin\n", story, "--counts --absence 1")
    expect counted.stdout == "Chapter,Mira,Tobin\n2,1,0\n1,0,1\n2,2,0\n"
    expect counted.stderr.ends_with("Check the headings: chapter 1 follows chapter 2.\n")
  })
}

test "in a folder that goes by its names, ch12 is before ch12.5 and its other parts"
    with scenarios {
  with_tool(() => {
    story = Story.folder([
      ("ch11.txt", "Ann woke.\n"),
      ("ch12.txt", "Ann met Bo.\n"),
      ("ch12.5.txt", "Ann dreamed, and Ann woke.\n"),
      ("ch13.txt", "Ann rowed. Ann bailed. Ann swam.\n"),
      ("ch13 part 2.md", "Ann landed.\n"),
    ])
    counted = run_on("Ann\nBo\n", story, "--counts --absence 3")
    expect counted.stdout == "Chapter,Ann,Bo\n11,1,0\n12,1,1\nch12.5,2,0\n13,3,0\nch13 part 2,1,0\n"
    expect counted.stderr.contains("not seen since 12 (3 chapters)")
  })
}

test "a folder goes by its headings' numbers, though they're in bold or italics" with scenarios {
  with_tool(() => {
    story = Story.folder([
      ("zoe.md", "## **41. Storm**\nAnn met Bo.\n"),
      ("max.md", "## _42. Calm_\nAnn slept, and Ann woke.\n"),
      ("amy.md", "## **43**. Ann Goes Home\nThe end.\n"),
    ])
    counted = run_on("Ann\nBo\n", story, "--heading '## ' --counts --absence 2")
    expect counted.stdout == "Chapter,Ann,Bo\n41,1,1\n42,2,0\n43,1,0\n"
    expect counted.stderr.contains("not seen since 41 (2 chapters)")
  })
}

test "a file's name is never a negative chapter number" with scenarios {
  with_tool(() => {
    story = Story.folder([("+1.txt", "Chapter 1"), ("-9223372036854775808.txt", "Mira")])
    counted = run_on("Mira\nTobin\n", story, "--counts --absence 1")
    expect counted.exit_code == 0 and not counted.stderr.contains("Check the headings")
  })
}

// These go from the least to the greatest.
table Number     | label: Str | spelled: Str {
  zero           | "0"        | "00"
  two            | "2"        | "Two"
  nine           | "9"        | "IX"
  just_over_nine | "9.05"     | "9.05"
  nine_and_a_bit | "9.25"     | "9.25"
  nine_and_half  | "9.5"      | "9.5"
  ten            | "10"       | "Ten"
  ten_and_half   | "10.5"     | "10.5"
  hundred        | "100"      | "C"
}

table Author | prefix: Str {
  terse      | "ch"
  formal     | "Chapter "
  padded     | "00"
  late       | "z"
}

data Draft { number: Number, author: Author, has_heading: Bool }
type Drafts = List<Draft> where 1 <= it.size <= 8

// A file that the numbers can't place.
type Misfit = repeated | unnumbered

data Written { name: Text, heading: Text, label: Text }

fn Draft.written(self) -> Written {
  label = @number.label
  if @has_heading {
    name = "{@author.name} {@number.name}.md"
    return Written { name, heading: "Chapter {@number.spelled}", label }
  }

  prefix = if label.contains(".") { "" } else { @author.prefix }
  Written { name: "{prefix}{label}.txt", heading: "", label }
}

test "any folder is in order, with each chapter once, and its own counts" (
  drafts: Drafts,
  misfit: Misfit?,
  has_ends: Bool,
) with scenarios {
  var story_order =
    Number.all.filter_map(number => drafts.first_where(draft => draft.number == number)?.written())
  if misfit is some(kind) {
    label: Text = if kind == :repeated { story_order[0].label } else { "Interlude" }
    heading: Text = if kind == :repeated { "Chapter {label}" } else { label }
    story_order.push(Written { name: "more.txt", heading, label })
    by_name = chapter_files.in_order(story_order.map(file => file.name))
    story_order.sort_by(file => by_name.find(file.name) else panic("every name is sorted"))
  }

  if has_ends {
    story_order.insert(0, Written { name: "Prologue.txt", heading: "Chapter 10", label: "10" })
    story_order.push(Written { name: "epilogue.txt", heading: "", label: "epilogue" })
  }

  // Each chapter mentions Mira a different number of times.
  var files = List<(Text, Text)>(), rows = "Chapter,Mira,Tobin\n"
  for at, file in story_order {
    files.push((file.name, "{file.heading}\n\n{"Mira. ".repeat(at + 1)}"))
    rows.add("{file.label},{at + 1},0\n")
  }

  with_tool(() => {
    expect run_on("Mira\nTobin\n", :folder(files), "--counts --absence 1").stdout == rows
  })
}

test "notes beside the chapters don't bring a character back" with scenarios {
  with_tool(() => {
    story = Story.folder([
      ("ch1.txt", "Mira met Tobin.\n"),
      ("ch2.txt", "Mira slept.\n"),
      ("ch3.txt", "Mira woke.\n"),
      ("ch4.txt", "Mira left.\n"),
      ("notes.md", "Remember Tobin.\n"),
    ])
    counted = run_on("Mira\nTobin\n", story, "--counts --absence 1")
    expect counted.stdout == "Chapter,Mira,Tobin\n1,1,1\n2,1,0\n3,1,0\n4,1,0\n"
    expect counted.stderr.starts_with("notes.md isn't read as a chapter")
    expect counted.stderr.contains("not seen since 1 (3 chapters)")
  })
}

test "saved counts don't stop a folder from going by its headings" with scenarios {
  with_tool(() => {
    story = Story.folder([
      ("ash.txt", "Chapter 2\n\nMira and Mira.\n"),
      ("birch.txt", "Chapter 1\n\nMira met Tobin.\n"),
      ("counts.txt", "Chapter,Mira,Tobin\n1,1,1\n"),
    ])
    counted = run_on("Mira\nTobin\n", story, "--counts --absence 1")
    expect counted.stdout == "Chapter,Mira,Tobin\n1,1,1\n2,2,0\n"
    expect counted.stderr.starts_with("counts.txt isn't read as a chapter")
  })
}

test "an interlude is a chapter, and an outline isn't" with scenarios {
  with_tool(() => {
    story = Story.folder([
      ("ch1.txt", "Mira ran.\n"),
      ("ch2.txt", "Mira hid.\n"),
      ("Interlude.txt", "Tobin waited.\n"),
      ("outline.md", "Tobin, Tobin and Tobin.\n"),
    ])
    counted = run_on("Mira\nTobin\n", story, "--counts --absence 1")
    expect counted.stdout == "Chapter,Mira,Tobin\n1,1,0\n2,1,0\nInterlude,0,1\n"
    expect counted.stderr.starts_with("outline.md isn't read as a chapter")
  })
}

test "every file is read if only half of them look like chapters" with scenarios {
  with_tool(() => {
    story = Story.folder([("arrival.txt", "Mira met Tobin.\n"), ("room 9.txt", "Mira slept.\n")])
    counted = run_on("Mira\nTobin\n", story, "--counts --absence 1")
    expect counted.stdout == "Chapter,Mira,Tobin\narrival,1,1\n9,1,0\n"
  })
}

// What a file is to a reader who sees only its name and its first line.
type Look = chapter | stray | not_text

table FolderFile | file: Str          | opening: Str       | look: Look {
  numbered       | "ch2.txt"          | ""                 | :chapter
  wide_digit     | "第３章.md"        | ""                 | :chapter
  headed         | "ash.txt"          | "HEADING Four"     | :chapter
  headed_late    | "birch.MD"         | " \n\nHEADING 1"   | :chapter
  prologue       | "PROLOGUE.txt"     | ""                 | :chapter
  interlude      | "interlude, Bo.md" | ""                 | :chapter
  epilogue       | "Epilogue.txt"     | ""                 | :chapter
  notes          | "notes.md"         | "Ideas\nHEADING 5" | :stray
  saved_counts   | "counts.txt"       | "Chapter,Ann"      | :stray
  about_one      | "an interlude.txt" | ""                 | :stray
  other_heading  | "plan.txt"         | "OTHER 6"          | :stray
  cover          | "cover.png"        | ""                 | :not_text
  document       | "ch7.doc"          | ""                 | :not_text
}

type FolderFiles = List<FolderFile> where it.size <= 10

test "a file is counted once or named in the report, and one that's left out changes nothing" (
  drawn: FolderFiles,
  has_marker: Bool,
) with scenarios {
  files = Set.of(drawn).keys()
  readable = files.filter(it => it.look != :not_text)
  if readable.is_empty() { return }
  likely = files.filter(it => it.look == :chapter)
  counted = if likely.size > readable.size - likely.size { likely } else { readable }
  (heading, other, options) = if has_marker {
    ("Part", "Chapter", "--heading Part")
  } else {
    ("Chapter", "Part", "")
  }

  with_tool(() => {
    // Each file has a character of its own.
    write_file("names", FolderFile.all.map(it => "Only {Int(it)}").join("\n"))
    for it in files {
      text = it.opening.replace("HEADING", heading).replace("OTHER", other) + "\nOnly {Int(it)}"
      write_file("serial/{it.file}", text)
      if counted.has(it) { write_file("tidy/{it.file}", text) }
    }

    outcome = run_command("names serial --counts {options}")
    expect outcome.stdout == run_command("names tidy --counts {options}").stdout
    for it in files {
      row = outcome.stderr.lines().first_where(line => line.starts_with("Only {Int(it)} "))
      expect row?.words().get(2) == if counted.has(it) { "1" } else { "0" }
      expect outcome.stderr.count("{it.file} isn't read") == if counted.has(it) { 0 } else { 1 }
    }

    for it in readable {
      before = read_file("serial/{it.file}")
      refused = run_command("names serial {options} -o 'serial/{it.file}'")
      expect refused.exit_code == 2 and refused.stderr.ends_with("would overwrite an input\n")
      expect read_file("serial/{it.file}") == before
    }
  })
}

test "a file's name says whether it's read, and whether it goes at an end" with scenarios {
  with_tool(() => {
    story = Story.folder([
      ("Prologue b.md", "Chapter 7\n\nBo.\n"),
      ("prologue a.txt", "Ann.\n"),
      ("x.txt", "Chapter 2\n\nAnn, Ann.\n"),
      ("y.TXT", "Chapter 1\n\nAnn, Ann, Ann.\n"),
      ("epilogue, at last.txt", "Bo, Bo.\n"),
      ("ch3.doc", "Bo.\n"),
      (".ch4.txt", "Bo.\n"),
    ])
    counted = run_on("Ann\nBo\n", story, "--counts")
    expect counted.stdout
      == "Chapter,Ann,Bo\nprologue a,1,0\n7,0,1\n1,3,0\n2,2,0\n\"epilogue, at last\",0,2\n"
    expect counted.stderr.starts_with("ch3.doc isn't read as a chapter.\n")
  })
}
