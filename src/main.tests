// These tests run the real main on a simulated machine.
import server/scenarios { CommandResult, read_file, run_command, write_file }

// A story is the text of one file, or the name and the text of each file in a folder.
pub type Story = file(Text) | folder(List<(Text, Text)>)

// Runs the scene on a machine that has the tool, and no files.
pub fn with_tool(scene: fn()) { scenarios.run(main, autostart: false, scene) }

// Writes the inputs as `names`, `story` or `serial/`, and `timeline`, and runs the tool on them.
pub fn run_on(list: Str, story: Story, options: Str = "", timeline: Text? = none) -> CommandResult {
  write_file("names", list)
  match story {
    :file(text) => write_file("story", text)
    :folder(files) => for (name, text) in files { write_file("serial/{name}", text) }
  }

  command = "names {if story is :file(_) { "story" } else { "serial" }} {options}"
  lines = timeline else return run_command(command)
  write_file("timeline", lines)
  run_command("{command} --timeline timeline")
}

// A story in one file, with a chapter for each text, numbered from 1.
pub fn numbered(texts: [Text]) -> Story {
  :file(List.filled_by(texts.size, at => "Chapter {at + 1}\n\n{texts[at]}\n\n").join(""))
}

pub fn refusal(message: Str) -> CommandResult {
  CommandResult { exit_code: 2, stderr: "carries: {message}\n" }
}

pub const sample_list = "Ann Lee: Ann, Doc\nBo: Doc\nCy\nDi"
pub const sample_story = """
  Chapter 1
  Ann Lee, Bo and Cy sent for Doc.
  Chapter 2
  Ann waited.
  Chapter 3
  Ann's annual wait.
  Chapter 4
  BO! Doc!
  """
const sample_counts = "Chapter,Ann Lee,Bo,Cy,Di\n1,1,1,1,0\n2,1,0,0,0\n3,1,0,0,0\n4,0,1,0,0\n"

test "it counts, and reports absences and shared nicknames" with scenarios {
  with_tool(() => {
    expect run_on(sample_list, :file(sample_story), "--counts --absence 2") == CommandResult {
      stdout: sample_counts,
      stderr: """
        6 mentions in 4 chapters
        Character  Mentions  Chapters  Long absences
        Ann Lee           3         3
        Bo                2         2  absent 2–3 (2 chapters)
        Cy                1         1  not seen since 1 (3 chapters)
        Di                0         0  never mentioned
        “Doc” is shared by Ann Lee and Bo, so it isn't counted (2 uses).

        """,
    }
  })
}

test "it prints a picture" with scenarios {
  with_tool(() => {
    drawn = run_on(sample_list, :file(sample_story), "--title Saga --smooth 0").stdout
    expect drawn.starts_with("<svg ") and drawn.contains("<title>Saga</title>")
    expect drawn.contains(">never mentioned</text>") and drawn.contains("“Doc” is shared by")
    expect drawn != run_command("names story --title Saga").stdout
  })
}

test "it saves to a file, but never over an input" with scenarios {
  with_tool(() => {
    expect run_on(sample_list, :file(sample_story), "--counts -o out").stdout == ""
    expect read_file("out") == sample_counts
    input = each("names", "./story")
    expect run_command("names story -o {input}") == refusal("--out would overwrite an input")
    expect read_file("names") == sample_list and read_file("story") == sample_story
    expect run_command("names story -o missing/out").exit_code == 3
  })
}

test "it refuses input that it can't use" with scenarios {
  with_tool(() => {
    expect run_on(sample_list, :file(sample_story), "--absence 0").exit_code == 2
    expect run_command("names x") == refusal("\"x\": no such file or folder")
    expect run_command("names names")
      == refusal("names: no line is a heading such as \"Chapter 1\"; see --heading")
    write_file("twice", "Ann\nAnn")
    expect run_command("twice story") == refusal("twice: line 2 lists Ann again")
  })
}

test "a list with \"Tom Ash, Jr.\" is refused" with scenarios {
  with_tool(() => {
    text = "Chapter 1\n\nAnn met Bob Lee, Jr. at noon.\n"
    expect run_on("Ann\nTom Ash, Jr.\n", :file(text), "--counts")
      == refusal("names: line 2 has Jr. after a comma, but a name can't hold a comma")
  })
}

test "a name that's listed with \"The\" is found with \"the\"" with scenarios {
  with_tool(() => {
    text = """
      Chapter 1

      Rose ran after the Doctor. The Doctor did not stop.

      Chapter 2

      Nobody had told the Doctor's friend.

      Chapter 3

      Rose sent for the doctor.
      """
    expect run_on("Rose\nThe Doctor\n", :file(text), "--counts").stdout
      == "Chapter,The Doctor,Rose\n1,2,1\n2,1,0\n3,0,1\n"
  })
}

test "a shared nickname's uses with \"the\" are reported, and count for nobody" with scenarios {
  with_tool(() => {
    text = "Chapter 1\n\nJack saluted the Captain. The Captain saluted Jack. Aye, Captain.\n"
    counted =
      run_on("Jack: The Captain\nAdelaide: The Captain\nHook: Captain\n", :file(text), "--counts")
    expect counted.stdout == "Chapter,Jack,Hook,Adelaide\n1,2,1,0\n"
    expect counted.stderr.ends_with(
      "“The Captain” is shared by Jack and Adelaide, so it isn't counted (2 uses).\n"
    )
  })
}

test "a chapter has the same counts in a folder as in a file of its own" with scenarios {
  end = each("\n", "\r\n", "\r")
  text = "Chapter 1: Ann{end}Lee met Ann{end}Lee, and not Ann{end}{end}Lee"
  with_tool(() => {
    expect run_on("Ann Lee", :file(text), "--counts").stdout == "Chapter,Ann Lee\n1,1\n"
    expect run_on("Ann Lee", :folder([("1.txt", text)]), "--counts").stdout
      == "Chapter,Ann Lee\n1,1\n"
  })
}

test "a word processor's line and paragraph separators end lines" with scenarios {
  text = "Chapter 1\u{2028}Ann\u{2028}Lee\u{2029}Chapter 2\u{2029}Ann\u{2029}Lee"
  with_tool(() => {
    expect run_on("Ann Lee", :file(text), "--counts").stdout == "Chapter,Ann Lee\n1,1\n2,0\n"
  })
}

// Every way that Unicode has to end a line, and to end a paragraph.
table LineEnd | line: Str  | paragraph: Str {
  lf          | "\n"       | "\n\n"
  cr_lf       | "\r\n"     | "\r\n\r\n"
  cr          | "\r"       | "\r\r"
  tab         | "\u{b}"    | "\u{b}\u{b}"
  page        | "\u{c}"    | "\u{c}\u{c}"
  next_line   | "\u{85}"   | "\u{85}\u{85}"
  separator   | "\u{2028}" | "\u{2029}"
}

table Line | text: Str {
  heading  | "Chapter 2"
  first    | "Ann"
  last     | "Lee"
  wrapped  | "Bo-"
  comment  | "# Cy"
}

type Lines = List<(Line, Bool)> where it.size <= 8

// Each line has a flag that says whether it ends a paragraph.
fn with_ends(lines: [(Line, Bool)], end: LineEnd) -> Text {
  lines
    .map(((line, is_last)) => line.text + if is_last { end.paragraph } else { end.line })
    .join("")
}

test "how lines end makes no difference, in a list, a file or a folder" (
  listed: Lines,
  told: Lines,
  other: LineEnd,
) with scenarios {
  with_tool(() => {
    runs = [LineEnd.lf, other].map(end => {
      text = "Chapter 1: Ann{end.line}{with_ends(told, end)}"
      list = "Ann Lee{end.line}{with_ends(listed, end)}"
      stories: List<Story> = [:file(text), :folder([("a.txt", "{end.line}{text}")])]
      stories.map(story => run_on(list, story, "--counts"))
    })

    expect runs[0] == runs[1]
  })
}

test "it draws ninety chapters in which three characters take turns" with scenarios {
  turns: List<Text> = ["Tobin met Pip.", "Mira met Pip.", "Mira met Tobin."]
  with_tool(() => {
    story = numbered(List.filled_by(90, at => turns[at % 3]))
    drawn = run_on("Mira\nTobin\nPip\n", story, "-o story.svg")
    expect drawn.exit_code == 0 and drawn.stdout == "" and drawn.stderr.starts_with("180 mentions")
  })
}

test "it draws a story whose lead is in every other chapter" with scenarios {
  with_tool(() => {
    texts = List.filled_by(5, at => "Ann ran. ".repeat(at % 2 * 25) + "Bo sat. ".repeat(10))
    drawn = run_on("Ann\nBo\n", numbered(texts), "-o story.svg")
    expect drawn.exit_code == 0 and drawn.stdout == ""
    expect drawn.stderr.starts_with("100 mentions in 5 chapters")
  })
}

test "it counts a story that was exported as Markdown, with curly quotes" with scenarios {
  with_tool(() => {
    text = "Chapter 1\n\nTobin “Toby” Ash bowed. Don\\'t, said T\\'Pol.\n\n"
      + "Chapter 2\n\nT\\'Pol\\'s ship took Tobin \"Toby\" Ash, T'Pol and Don\\'s dog.\n"
    counted = run_on("Tobin: Tobin \"Toby\" Ash, Toby\nT'Pol\nDon\n", :file(text), "--counts")
    expect counted.stdout == "Chapter,T'Pol,Tobin,Don\n1,1,1,0\n2,2,1,1\n"
  })
}

test "a chapter in UTF-16 with no byte-order mark is refused" with scenarios {
  with_tool(() => {
    in_utf16 = "Tobin hid.\n".char_list().map(c => "{c}\u{0}").join("")
    story = Story.folder([("ch1.txt", "Mira ran.\n"), ("ch2.txt", in_utf16)])
    expect run_on("Mira\nTobin\n", story, "--counts --absence 1")
      == refusal("serial/ch2.txt: it holds a NUL character, so it may be UTF-16; save it as UTF-8")
  })
}

test "any input with a NUL anywhere in it is refused by name, and nothing is written" (place: u8)
    with scenarios {
  (story_path, damaged) = each(
    ("story", "names"),
    ("story", "story"),
    ("serial", "names"),
    ("serial", "serial/1.txt"),
    ("serial", "serial/ash.md"),
    ("serial", "serial/notes.md"),
  )
  with_tool(() => {
    write_file("names", sample_list)
    write_file("story", sample_story)
    write_file("serial/1.txt", "Ann")
    write_file("serial/ash.md", "Chapter 2\nBo")
    write_file("serial/notes.md", "Cy")
    text = read_file(damaged) else panic("it was just written")
    at = Int(place) % (text.size + 1)
    write_file(damaged, "{text[..at]}\u{0}{text[at..]}")

    refused = run_command("names {story_path} -o out")
    expect refused.exit_code == 2
      and refused.stderr.starts_with("carries: {damaged}: it holds a NUL")
    expect read_file("out") is none
  })
}
