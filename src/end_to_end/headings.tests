// A story in one file: which lines begin its chapters, and the warnings about them.
import server/scenarios { run_command }
import ../main { run_on, sample_list, with_tool }

test "a story in one file is never reordered" with scenarios {
  with_tool(() => {
    expect run_on("Mira", :file("Chapter 2\nMira\nChapter 1\n"), "--counts").stdout
      == "Chapter,Mira\n2,1\n1,0\n"
  })
}

test "it points out text that it skips, and headings that it may have missed" with scenarios {
  with_tool(() => {
    stderr =
      run_on(sample_list, :file("For Ann\nEpisode 1\nEpisode 3\nBo"), "--heading Episode").stderr
    expect stderr.starts_with("The text before the first heading isn't counted.\n1 mention in 2 ")
    expect stderr.ends_with("Check the headings: chapter 3 follows chapter 1.\n")
  })
}

test "it points out a chapter such as 7.5 that's out of place, or there twice" with scenarios {
  (told, before, after) =
    each(("1 7.5", "1", "7.5"), ("2 1.5", "2", "1.5"), ("1.5 1.5", "1.5", "1.5"))
  with_tool(() => {
    text = told.words().map(number => "Chapter {number}\n").join("")
    expect run_on("Ann", :file(text), "--counts").stderr
      .ends_with("chapter {after} follows chapter {before}.\n")
  })
}

test "it points out a line that looks like a heading and wasn't taken as one" with scenarios {
  with_tool(() => {
    text = "Chapter 1\n\nMira ran.\n\nChapter 2\n\nMira hid.\n\n"
      + "Chapter 2b\n\nTobin waited.\n\nChapter 3\n\nMira left.\n"
    counted = run_on("Mira\nTobin\n", :file(text), "--counts")
    expect counted.exit_code == 0 and counted.stdout == "Chapter,Mira,Tobin\n1,1,0\n2,1,1\n3,1,0\n"
    expect counted.stderr.starts_with(
      "Check the headings: 1 line begins like a heading but isn't taken as one: “Chapter 2b”.\n"
    )
  })
}

test "it points out a last heading that was missed, and quotes only its start" with scenarios {
  (line, quoted) = each(
    ("Chapter 3, in which Tobin leaves", "Chapter 3, in which Tobin leaves"),
    ("Chapter 3 the end", "Chapter 3 the end"),
    ("Chapter 3 {"o".repeat(5000)}", "Chapter 3 {"o".repeat(49)}…"),
  )
  with_tool(() => {
    expect run_on("Tobin", :file("Chapter 1\n\nChapter 2\n\n{line}\n"), "--counts").stderr
      .contains("“{quoted}”")
  })
}

type Reading = heading | missed | prose

// How a reader takes each line, if it begins a paragraph.
table Opening | text: Str                      | reading: Reading {
  plain       | "Chapter 2"                    | :heading
  titled      | "CHAPTER TWO: Ann"             | :heading
  lettered    | "Chapter 2b"                   | :missed
  close       | "Chapter2nd"                   | :missed
  in_parts    | "Chapter 2, Part 1"            | :missed
  spelled     | "Chapter Three, in which"      | :missed
  numeral     | "CHAPTER IV the end"           | :missed
  lower_case  | "chapter 4.5 is short"         | :missed
  huge        | "Chapter 99999999999999999999" | :missed
  wide_digit  | "Chapter ３"                   | :missed
  no_number   | "Chapter Notes"                | :prose
  like_number | "Chapter Mixed"                | :prose
  plural      | "Chapters 1 and 2"             | :prose
  prologue    | "Prologue, she said"           | :prose
  inside      | "See Chapter 2b"               | :prose
}

table Decoration | text: Str {
  bare           | ""
  markdown       | "## "
  bold           | "**"
  unseen         | "\u{feff}\u{a0}"
}

// Each line has a flag that says whether it begins a paragraph.
type Openings = List<(Decoration, Opening, Bool)> where it.size <= 8

test "a paragraph that begins like a chapter is one, or is counted in one warning" (lines: Openings)
    with scenarios {
  var text = "", missed = List<Text>()
  for at, (decoration, line, is_apart) in lines {
    text.add("{if is_apart { "\n" } else { "" }}{decoration.text}{line.text}\n")
    if (is_apart or at == 0) and line.reading == :missed { missed.push(line.text) }
  }

  with_tool(() => {
    counted = run_on("Ann", :file("{text}Chapter 9"), "--counts")
    headings = lines.count(((_, line, _)) => line.reading == :heading) + 1
    expect counted.exit_code == 0 and counted.stdout.lines().size == 1 + headings

    warnings = counted.stderr.lines().filter(line => line.contains("like a heading"))
    expect warnings.size == min(missed.size, 1)
    if missed.first() is some(first) {
      expect warnings[0].contains(" {missed.size} line") and warnings[0].contains("“{first}”")
    }

    // With a marker, or in a folder, such lines aren't headings at all.
    others = [
      run_command("names story --counts --heading 'Chapter 9'"),
      run_on("Ann", :folder([("1.txt", text)]), "--counts"),
    ]
    for other in others {
      expect other.exit_code == 0 and not other.stderr.contains("like a heading")
    }
  })
}

test "a Markdown heading in lower case needs no blank line, but wrapped prose does" with scenarios {
  with_tool(() => {
    text = "## chapter 1\nAnn met Bo, as you will see in\nchapter 9. Ann left.\n"
      + "## chapter 2\nAnn slept.\n---\n## epilogue\nAnn woke.\n"
    counted = run_on("Ann\nBo\n", :file(text), "--counts --absence 2")
    expect counted.stdout == "Chapter,Ann,Bo\n1,2,1\n2,1,0\nEpilogue,1,0\n"
    expect counted.stderr.contains("not seen since 1 (2 chapters)")
  })
}

test "a sentence that begins with a chapter in bold is text, and is pointed out" with scenarios {
  with_tool(() => {
    text = "Chapter **41**\n\n**Epilogue**, Ann wrote.\n\n**Chapter 42** is coming soon, says Bo!\n"
    counted = run_on("Ann\nBo\n", :file(text), "--counts")
    expect counted.stdout == "Chapter,Ann,Bo\n41,1,1\n"
    expect counted.stderr.contains("isn't taken as one: “Chapter 42 is coming soon, says Bo!”")
  })
}

test "an episode keeps a number that comes after # or a colon" with scenarios {
  with_tool(() => {
    text = "Episode #41\n\nAnn met Bo.\n\nEpisode **42**\n\nAnn slept.\n\n"
      + "Episode: 44\n\nAnn woke, and Ann left.\n"
    counted = run_on("Ann\nBo\n", :file(text), "--counts --heading Episode")
    expect counted.stdout == "Chapter,Ann,Bo\n41,1,1\n42,1,0\n44,2,0\n"
    expect counted.stderr.contains("chapter 44 follows chapter 42")
  })
}

test "with a marker, chapter 2b is shown as 2b, and can begin a range" with scenarios {
  with_tool(() => {
    text = "Chapter 1\n\nAnn woke.\n\nChapter 2\n\nBo rowed.\n\n"
      + "Chapter 2b: Ann Alone\n\nAnn waited.\n\nChapter 3\n\nAnn met Bo.\n"
    counted = run_on("Ann\nBo\n", :file(text), "--counts --heading Chapter --chapters '2b to 3'")
    expect counted.stdout == "Chapter,Ann,Bo\n2b,2,0\n3,1,1\n"
    expect counted.stderr.starts_with("4 mentions in 2 of 4 chapters")
    expect not counted.stderr.contains("Check the headings")
  })
}

test "\"Prologue-like\" begins a sentence, and not a chapter" with scenarios {
  with_tool(() => {
    text =
      "Chapter 1\n\nAnn met Bo.\n\n**Chapter 2** The Calm\n\nPrologue-like dreams woke Ann.\n\n"
        + "**Epilogue**, Ann wrote.\n\n**Chapter 3** is coming soon, says Bo!\n"
    counted = run_on("Ann\nBo\n", :file(text), "--counts")
    expect counted.stdout == "Chapter,Ann,Bo\n1,1,1\n2,2,1\n"
    expect counted.stderr.contains("1 line begins like a heading")
  })
}

test "marks may set a title apart, but a hyphen before lower case doesn't" with scenarios {
  with_tool(() => {
    text = "For Bo\n\n**Chapter I**: *Mira* Vale\n\nBo woke.\n\n"
      + "Chapter Two * the end\n\nMira Vale slept.\n\nChapter 3-the end came for Bo.\n\n"
      + "**Chapter 3**The Storm\n\nMira ran.\n\nEpilogue-The Calm\n\nMira sat.\n"
    counted = run_on("Mira Vale: Mira, Vale\nBo\n", :file(text), "--counts")
    expect counted.stdout == "Chapter,Mira Vale,Bo\n1,2,1\n2,1,1\n3,1,0\nEpilogue,1,0\n"
    expect counted.stderr.contains("The text before the first heading isn't counted.")
  })
}

test "a marker in bold is text, and a heading with no number gets its place" with scenarios {
  with_tool(() => {
    text = "Episode One\n\nAnn met Bo.\n\nEpisode 1b: Ann Alone\n\nRain.\n\n"
      + "Episode: Ten Years Later\n\nAnn woke.\n\n**Episode 41**\n\nBo rowed.\n\n"
      + "Episodes like this tired Ann.\n\nEpisode - 41\n\nAnn left.\n"
    expect run_on("Ann\nBo\n", :file(text), "--heading Episode --counts").stdout
      == "Chapter,Ann,Bo\n1,1,1\n1b,1,0\n2,2,1\n3,1,0\n"
  })
}
