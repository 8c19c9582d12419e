// --timeline: names that change hands, characters who are away, and the refusals.
import server/scenarios { read_file, run_command }
import ../main { Story, numbered, refusal, run_on, sample_list, sample_story, with_tool }

test "a title changes hands, and is shared only while both have it" with scenarios {
  with_tool(() => {
    lines = "# The command changes hands in chapter 3.\nJack: called the Captain: 1 to 3\n\n"
      + "Ada: called The Captain: 3 to end\n"
    story = numbered([
      "Jack woke. The Captain was late.",
      "They cheered the Captain, and the Captain bowed.",
      "Ada met the Captain. Jack saluted the Captain.",
      "The Captain sailed.",
    ])
    counted = run_on("Jack: the Captain\nAda: the Captain\n", story, "--counts", timeline: lines)
    note = "“the Captain” is shared by Jack and Ada, so it isn't counted (2 uses)."
    expect counted.stdout == "Chapter,Jack,Ada\n1,2,0\n2,2,0\n3,1,1\n4,0,1\n"
    expect counted.stderr.ends_with("\n{note}\n")
    expect run_command("names story --timeline timeline").stdout
      .replace("&#39;", "'")
      .contains(note)
  })
}

test "narrators take turns at \"I\", and nothing is reported as shared" with scenarios {
  with_tool(() => {
    lines = "Mira Vale: called I: 2\nTobin: called I: 1\nmira vale: Called I: 3, 5\n"
    story = numbered([
      "I saw Mira, and I ran.",
      "I hid. I'd lost Tobin.",
      "I waited.",
      "“I know,” said the cook.",
      "I left, and I sang.",
    ])
    counted = run_on("Mira Vale: Mira\nTobin\n", story, "--counts", timeline: lines)
    expect counted.stdout == "Chapter,Mira Vale,Tobin\n1,1,2\n2,2,1\n3,1,0\n4,0,0\n5,2,0\n"
    expect not counted.stderr.contains("shared")
  })
}

test "where nobody has a name, the shorter names inside it count" with scenarios {
  with_tool(() => {
    lines = "Mira: called Mira Ash: 2 to end\nThe Master: called The Master: 1\nTobin: called the Master: 3\n"
    story = numbered([
      "Mira Ash? The Master laughed.",
      "Mira Ash wept for the Master.",
      "Mira Ash and Ash, who was the Master now. The Master!",
    ])
    counted = run_on("Mira: Mira Ash\nTobin: Ash\nThe Master\n", story, "--counts", timeline: lines)
    expect counted.stdout == "Chapter,Tobin,Mira,The Master\n1,1,1,1\n2,0,1,0\n3,3,1,0\n"
  })
}

test "a name matches as the list spells it and as that chapter's lines do" with scenarios {
  with_tool(() => {
    lines = "A: called SKIPPER: 1\nB: called hope: 1\nB: called Hope: 2"
    story = numbered(["Skipper, hope, Hope", "Skipper, hope, Hope"])
    counted = run_on("A: Skipper\nB", story, "--counts", timeline: lines)
    expect counted.stdout == "Chapter,B,A\n1,2,1\n2,1,0\n"
  })
}

test "a timeline in the story's folder isn't a chapter" with scenarios {
  with_tool(() => {
    lines = "Mira: called Skipper: prologue to 2\nPip: called Skipper: 2.5 to end\n"
    story = Story.folder([
      ("timeline2.txt", lines),
      ("prologue.txt", "Prologue\n\nSkipper.\n"),
      ("d.txt", "Chapter 1\n\nSkipper, Skipper.\n"),
      ("c.txt", "Chapter 2\n\nSkipper and Pip.\n"),
      ("b.txt", "Chapter 2.5\n\nSkipper and Mira.\n"),
      ("a.txt", "Chapter 10\n\nSkipper.\n"),
      ("epilogue.txt", "Epilogue\n\nSkipper and Mira.\n"),
    ])
    counted = run_on("Mira\nPip\n", story, "--timeline ./serial/timeline2.txt --counts")
    expect counted.stdout
      == "Chapter,Mira,Pip\nPrologue,1,0\n1,2,0\n2,1,1\n2.5,1,1\n10,0,1\nEpilogue,1,1\n"
    expect counted.stderr.starts_with("timeline2.txt isn't read as a chapter.\n")
  })
}

test "a wrong timeline is refused by its name and line, and nothing is written" with scenarios {
  with_tool(() => {
    lines = "# Who is where\nMira: away: 2\nTobin: away: 2 to 7\n"
    story = numbered(["Mira met Tobin.", "Rain.", "Mira."])
    expect run_on("Mira\nTobin\n", story, "--counts {each("", "-o out")}", timeline: lines)
      == refusal(
        "timeline: line 3 has \"2 to 7\", which isn't a chapter of the story or a range of them"
      )
    expect read_file("out") is none
  })
}

test "a timeline is refused as the list is, and is never overwritten" with scenarios {
  with_tool(() => {
    expect run_on(sample_list, :file(sample_story), "--timeline x")
      == refusal("\"x\": no such file or folder")
    expect run_on("Ann", numbered(["Ann"]), "--counts", timeline: "#\u{0}")
      == refusal("timeline: it holds a NUL character, so it may be UTF-16; save it as UTF-8")
    expect run_on("Ann", numbered(["Ann"]), "--counts -o ./timeline", timeline: "# Soon")
      == refusal("--out would overwrite an input")
    expect read_file("timeline") == "# Soon"
  })
}

test "an empty timeline changes nothing" with scenarios {
  with_tool(() => {
    options = "--absence 2 {each("", "--counts")}"
    expect run_on(sample_list, :file(sample_story), options, timeline: "")
      == run_on(sample_list, :file(sample_story), options)
  })
}

test "an absence is planned if its character is away for enough of it" with scenarios {
  (lines, last, told) = each(
    ("Tobin: away: 4 to end", "Mira.", "not seen since 1 (5 chapters, planned)"),
    ("Tobin: away: 3, 5", "Mira.", "not seen since 1 (5 chapters)"),
    ("Mira: away: 2 to end", "Mira.", "not seen since 1 (5 chapters)"),
    ("Tobin: away: 3\nTobin: away: 5", "Tobin.", "absent 2–5 (4 chapters, planned)"),
  )
  with_tool(() => {
    texts: List<Text> = ["Mira met Tobin.", "Mira.", "Mira.", "Mira.", "Mira.", last]
    counted = run_on("Mira\nTobin\n", numbered(texts), "--counts --absence 3", timeline: lines)
    expect counted.stdout == run_command("names story --counts").stdout
    expect counted.stdout.starts_with("Chapter,Mira,Tobin\n1,1,1\n2,1,0\n3,1,0\n4,1,0\n5,1,0\n")
    expect counted.stderr.contains(" {told}\n")
  })
}

test "a mention of someone who's away counts, and is pointed out" with scenarios {
  with_tool(() => {
    lines = each("Tobin: away: 2 to end\n", "Tobin: away: 5, 3 to 5\nTobin: away: 3")
    story = numbered([
      "Mira met Tobin.",
      "Mira.",
      "Mira mourned Toby.",
      "Mira.",
      "Mira dreamed of Tobin.",
    ])
    counted = run_on("Mira\nTobin: Toby\n", story, "--counts", timeline: lines)
    expect counted.stdout == "Chapter,Mira,Tobin\n1,1,1\n2,1,0\n3,1,1\n4,1,0\n5,1,1\n"
    expect counted.stderr.ends_with("\nTobin is away but mentioned in 3, 5.\n")
    expect counted.stderr.count("is away") == 1
  })
}
