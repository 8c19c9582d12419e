// Runs the real main on a simulated machine. This file has the helpers for that, and the tests of
// the command as a whole. Those of each subject are in end_to_end/.
import server/scenarios { CommandResult, read_file, run_command, write_file }

// A story is the text of one file, or the name and the text of each file in a folder.
pub type Story = file(Text) | folder(List<(Text, Text)>)

// Runs the scene on a machine that has the tool, and no files.
pub fn with_tool(scene: fn()) { scenarios.run(main, autostart: false, scene) }

// Writes the inputs as `names`, `story` or `serial/`, and `timeline`, and runs the tool on them.
pub fn run_on(list: Str, story: Story, options: Str = "", timeline: Text? = none) -> CommandResult {
  write_file("names", list)
  match story {
    :file(text) => write_file("story", text)
    :folder(files) => for (name, text) in files { write_file("serial/{name}", text) }
  }

  command = "names {if story is :file(_) { "story" } else { "serial" }} {options}"
  lines = timeline else return run_command(command)
  write_file("timeline", lines)
  run_command("{command} --timeline timeline")
}

// A story in one file, with a chapter for each text, numbered from 1.
pub fn numbered(texts: [Text]) -> Story {
  :file(List.filled_by(texts.size, at => "Chapter {at + 1}\n\n{texts[at]}\n\n").join(""))
}

pub fn refusal(message: Str) -> CommandResult {
  CommandResult { exit_code: 2, stderr: "carries: {message}\n" }
}

pub const sample_list = "Ann Lee: Ann, Doc\nBo: Doc\nCy\nDi"
pub const sample_story = """
  Chapter 1
  Ann Lee, Bo and Cy sent for Doc.
  Chapter 2
  Ann waited.
  Chapter 3
  Ann's annual wait.
  Chapter 4
  BO! Doc!
  """
const sample_counts = "Chapter,Ann Lee,Bo,Cy,Di\n1,1,1,1,0\n2,1,0,0,0\n3,1,0,0,0\n4,0,1,0,0\n"

test "it counts, and reports absences and shared nicknames" with scenarios {
  with_tool(() => {
    expect run_on(sample_list, :file(sample_story), "--counts --absence 2") == CommandResult {
      stdout: sample_counts,
      stderr: """
        6 mentions in 4 chapters
        Character  Mentions  Chapters  Long absences
        Ann Lee           3         3
        Bo                2         2  absent 2–3 (2 chapters)
        Cy                1         1  not seen since 1 (3 chapters)
        Di                0         0  never mentioned
        “Doc” is shared by Ann Lee and Bo, so it isn't counted (2 uses).

        """,
    }
  })
}

test "it prints a picture" with scenarios {
  with_tool(() => {
    drawn = run_on(sample_list, :file(sample_story), "--title Saga --smooth 0").stdout
    expect drawn.starts_with("<svg ") and drawn.contains("<title>Saga</title>")
    expect drawn.contains(">never mentioned</text>") and drawn.contains("“Doc” is shared by")
    expect drawn != run_command("names story --title Saga").stdout
  })
}

test "it saves to a file, but never over an input" with scenarios {
  with_tool(() => {
    expect run_on(sample_list, :file(sample_story), "--counts -o out").stdout == ""
    expect read_file("out") == sample_counts
    input = each("names", "./story")
    expect run_command("names story -o {input}") == refusal("--out would overwrite an input")
    expect read_file("names") == sample_list and read_file("story") == sample_story
    expect run_command("names story -o missing/out").exit_code == 3
  })
}

test "it refuses input that it can't use" with scenarios {
  with_tool(() => {
    expect run_on(sample_list, :file(sample_story), "--absence 0").exit_code == 2
    expect run_command("names x") == refusal("\"x\": no such file or folder")
    expect run_command("names names")
      == refusal("names: no line is a heading such as \"Chapter 1\"; see --heading")
    write_file("twice", "Ann\nAnn")
    expect run_command("twice story") == refusal("twice: line 2 lists Ann again")
  })
}

test "it draws ninety chapters in which three characters take turns" with scenarios {
  turns: List<Text> = ["Tobin met Pip.", "Mira met Pip.", "Mira met Tobin."]
  with_tool(() => {
    story = numbered(List.filled_by(90, at => turns[at % 3]))
    drawn = run_on("Mira\nTobin\nPip\n", story, "-o story.svg")
    expect drawn.exit_code == 0 and drawn.stdout == "" and drawn.stderr.starts_with("180 mentions")
  })
}

test "it draws a story whose lead is in every other chapter" with scenarios {
  with_tool(() => {
    texts = List.filled_by(5, at => "Ann ran. ".repeat(at % 2 * 25) + "Bo sat. ".repeat(10))
    drawn = run_on("Ann\nBo\n", numbered(texts), "-o story.svg")
    expect drawn.exit_code == 0 and drawn.stdout == ""
    expect drawn.stderr.starts_with("100 mentions in 5 chapters")
  })
}
