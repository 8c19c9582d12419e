// --chapters: what goes by the range, what still goes by the whole story, and the refusals.
import server/scenarios { CommandResult, read_file }
import ../main { Story, numbered, refusal, run_on, sample_list, with_tool }

const crew = "Mira Vale: Mira\nTobin\nPip\n"
const voyage = """
  Chapter 1
  Mira woke Tobin. Mira ran, and Mira Vale fell.
  Chapter 2
  Tobin met Pip. Mira waved.
  Chapter 3
  Pip followed Tobin. Pip hid.
  Chapter 4
  Mira Vale found Pip.
  Chapter 5
  Tobin's boat took Pip home.
  """

test "a range has a row for each of its chapters, and its own totals and order" with scenarios {
  with_tool(() => {
    range = each("3 to end", "3 to 5", " 3\u{a0} TO\tEnd ")
    expect run_on(crew, :file(voyage), "--counts --chapters '{range}'") == CommandResult {
      stdout: "Chapter,Pip,Tobin,Mira Vale\n3,2,1,0\n4,1,0,1\n5,1,1,0\n",
      stderr: """
        7 mentions in 3 of 5 chapters
        Character  Mentions  Chapters  Long absences
        Pip               4         3
        Tobin             2         2
        Mira Vale         1         1

        """,
    }
  })
}

test "in one chapter, everyone keeps their column, and ties go by the list" with scenarios {
  with_tool(() => {
    counted =
      run_on("Juniper\nTobin\nPip\nMira Vale: Mira\n", :file(voyage), "--counts --chapters 2")
    expect counted.stdout == "Chapter,Tobin,Pip,Mira Vale,Juniper\n2,1,1,1,0\n"
    expect counted.stderr.starts_with("3 mentions in 1 of 5 chapters\n")
  })
}

test "a range goes by a folder's order, and may begin with its prologue" with scenarios {
  with_tool(() => {
    story = Story.folder([
      ("prologue.txt", "Prologue\n\nTobin dreamed.\n"),
      ("a.txt", "Chapter 2\n\nTobin rowed, and Mira slept.\n"),
      ("b.txt", "Chapter 1\n\nTobin packed.\n"),
      ("c.txt", "Chapter 3\n\nMira, Mira, Mira! Tobin sighed at Mira.\n"),
    ])
    counted = run_on("Mira Vale: Mira\nTobin\n", story, "--counts --chapters 'prologue to 2'")
    expect counted.stdout == "Chapter,Tobin,Mira Vale\nPrologue,1,0\n1,1,0\n2,1,1\n"
    expect counted.stderr.starts_with("4 mentions in 3 of 4 chapters\n")
  })
}

test "a name is reported with just its uses in the range, if it's shared there" with scenarios {
  list = "Jack: the Captain\nAda: the Captain\n"
  lines = "Jack: called the Captain: 1 to 3\nAda: called the Captain: 2 to 5\n"
  texts: List<Text> = [
    "The Captain met Ada.",
    "Jack and Ada saluted the Captain. The Captain bowed.",
    "Jack left the Captain.",
    "Ada steered. They cheered the Captain.",
    "Jack wrote to the Captain.",
  ]
  with_tool(() => {
    counted = run_on(list, numbered(texts), "--counts --chapters '3 to 4'", timeline: lines)
    expect counted.stdout == "Chapter,Ada,Jack\n3,0,1\n4,2,0\n"
    expect counted.stderr.ends_with("is shared by Jack and Ada, so it isn't counted (1 use).\n")

    later = run_on(list, numbered(texts), "--counts --chapters '4 to 5'", timeline: lines)
    expect later.exit_code == 0 and not later.stderr.contains("shared")
  })
}

test "someone who's away is pointed out in just the range's chapters" with scenarios {
  with_tool(() => {
    lines = "Tobin: away: 1, 3 to end\n"
    counted = run_on(crew, :file(voyage), "--counts --chapters '2 to 4'", timeline: lines)
    expect counted.stdout == "Chapter,Pip,Mira Vale,Tobin\n2,1,1,1\n3,2,0,1\n4,1,1,0\n"
    expect counted.stderr.ends_with("\nTobin is away but mentioned in 3.\n")
  })
}

test "a range that takes in the whole story changes nothing" with scenarios {
  with_tool(() => {
    lines: Text? = each(none, "Tobin: away: 3 to 4\nPip: called Mira: 2")
    options = "--absence 1 {each("", "--counts")}"
    with_range = "{options} --chapters '1 to {each("5", "end")}'"
    expect run_on(crew, :file(voyage), with_range, timeline: lines)
      == run_on(crew, :file(voyage), options, timeline: lines)

    counted = run_on(crew, :file(voyage), "--counts --chapters '1 to 5'")
    expect counted.stdout
      == "Chapter,Mira Vale,Pip,Tobin\n1,3,0,1\n2,1,1,1\n3,0,2,1\n4,1,1,0\n5,0,1,1\n"
    expect counted.stderr.starts_with("14 mentions in 5 chapters\n")
  })
}

test "a wrong range is refused by the option's name, and nothing is written" with scenarios {
  (range, message) = each(
    ("", "can't be blank"),
    (" \u{a0}", "can't be blank"),
    ("1, 3", "takes just one chapter or one range, such as \"3 to 7\""),
    ("1 to 2, 3 to 4", "takes just one chapter or one range, such as \"3 to 7\""),
    ("3,", "has “3,”, which isn't a chapter of the story or a range of them"),
    ("4 to 6", "has “4 to 6”, which isn't a chapter of the story or a range of them"),
    ("4 to 2", "has “4 to 2”, which runs backwards"),
    ("Interlude to end", "has “Interlude”, which the story shows more than once"),
  )
  with_tool(() => {
    text = "{voyage}\nInterlude\nInterlude\n"
    expect run_on(sample_list, :file(text), "--chapters '{range}' {each("--counts", "-o out")}")
      == refusal("--chapters {message}")
    expect read_file("out") is none
  })
}

test "a chapter whose label has a comma is one chapter" with scenarios {
  with_tool(() => {
    story = Story.folder([("Home.txt", "Bo"), ("Home, Again.txt", "Bo"), ("Again.txt", "Bo")])
    expect run_on(sample_list, story, "--counts --chapters 'home, again'").stdout
      == "Chapter,Bo,Ann Lee,Cy,Di\n\"Home, Again\",1,0,0,0\n"
  })
}

test "warnings about headings go by the whole story, whatever is shown" with scenarios {
  with_tool(() => {
    text = "Chapter 1\n\nChapter 2b\n\nChapter 3\n\nChapter 4\n"
    stderr = run_on(sample_list, :file(text), "--chapters 4").stderr
    expect stderr.starts_with("Check the headings: 1 line begins like a heading")
    expect stderr.ends_with("Check the headings: chapter 3 follows chapter 1.\n")
  })
}

test "a range neither hides a long absence nor makes one up" with scenarios {
  list = "Gone\nBack\nLeaving\nPausing\nEarly\nLate\nNobody"
  texts: List<Text> = [
    "Gone, Back, Leaving, Pausing, Early",
    "Leaving",
    "Leaving, Pausing",
    "Leaving",
    "Leaving, Early",
    "Back, Pausing, Early",
    "Back, Pausing, Early, Late",
    "Back, Pausing, Early, Late",
  ]
  with_tool(() => {
    lines = "Gone: away: 2 to 6"
    story = numbered(texts)
    expect run_on(list, story, "--counts --absence 3 --chapters '5 to 6'", timeline: lines).stderr
      == """
        5 mentions in 2 of 8 chapters
        Character  Mentions  Chapters  Long absences
        Early             2         2
        Back              1         1  absent 2–5 (4 chapters)
        Leaving           1         1  not seen since 5 (3 chapters)
        Pausing           1         1
        Gone              0         0  not seen since 1 (7 chapters, planned)
        Late              0         0
        Nobody            0         0  never mentioned

        """
  })
}

test "a range's stream is that of a story with just those chapters" with scenarios {
  (first, last) = each((1, 1), (3, 3), (1, 2), (2, 4), (3, 5))
  with_tool(() => {
    drawn = run_on(crew, :file(voyage), "--chapters '{first} to {last}'").stdout
    cut_up = run_on(crew, :file(voyage.lines()[2 * first - 2..2 * last].join("\n"))).stdout
    streams = [drawn, cut_up].map(svg => {
      above_rows = svg.cut_text("class=\"row\"").0
      above_rows.lines().filter(line => not line.contains(" mentions in ")).join("\n")
    })

    expect streams[0] == streams[1] and streams[0].contains("class=\"band\"")
    expect drawn.count("class=\"row\"") == 3
  })
}

test "an absence that began before the range is described in full" with scenarios {
  with_tool(() => {
    story = numbered(["Ann met Bo.", "Ann.", "Ann.", "Ann.", "Ann met Bo.", "Ann met Cy."])
    counted = run_on("Cy\nBo\nAnn\n", story, "--chapters '4 to 5' --absence 3 --counts")
    expect counted.stdout == "Chapter,Ann,Bo,Cy\n4,1,0,0\n5,1,1,0\n"
    expect counted.stderr.contains("absent 2–4 (3 chapters)")
  })
}

test "the option and a timeline each quote a wrong range in their own way" with scenarios {
  with_tool(() => {
    story = numbered(["Ann.", "Bo.", "Ann."])
    expect run_on("Ann\nBo\n", story, "--chapters '3 to 1' --counts")
      == refusal("--chapters has “3 to 1”, which runs backwards")
    expect run_on("Ann\nBo\n", story, "--counts", timeline: "# Gone\nBo: away: 3 to 1\n")
      == refusal("timeline: line 2 has \"3 to 1\", which runs backwards")
  })
}
