// How a file is saved: its line ends, and the NUL characters of UTF-16.
import server/scenarios { read_file, run_command, write_file }
import ../main { Story, refusal, run_on, sample_list, sample_story, with_tool }

test "a chapter has the same counts in a folder as in a file of its own" with scenarios {
  end = each("\n", "\r\n", "\r")
  text = "Chapter 1: Ann{end}Lee met Ann{end}Lee, and not Ann{end}{end}Lee"
  with_tool(() => {
    expect run_on("Ann Lee", :file(text), "--counts").stdout == "Chapter,Ann Lee\n1,1\n"
    expect run_on("Ann Lee", :folder([("1.txt", text)]), "--counts").stdout
      == "Chapter,Ann Lee\n1,1\n"
  })
}

test "a word processor's line and paragraph separators end lines" with scenarios {
  text = "Chapter 1\u{2028}Ann\u{2028}Lee\u{2029}Chapter 2\u{2029}Ann\u{2029}Lee"
  with_tool(() => {
    expect run_on("Ann Lee", :file(text), "--counts").stdout == "Chapter,Ann Lee\n1,1\n2,0\n"
  })
}

// Every way that Unicode has to end a line, and to end a paragraph.
table LineEnd | line: Str  | paragraph: Str {
  lf          | "\n"       | "\n\n"
  cr_lf       | "\r\n"     | "\r\n\r\n"
  cr          | "\r"       | "\r\r"
  tab         | "\u{b}"    | "\u{b}\u{b}"
  page        | "\u{c}"    | "\u{c}\u{c}"
  next_line   | "\u{85}"   | "\u{85}\u{85}"
  separator   | "\u{2028}" | "\u{2029}"
}

table Line | text: Str {
  heading  | "Chapter 2"
  first    | "Ann"
  last     | "Lee"
  wrapped  | "Bo-"
  comment  | "# Cy"
}

type Lines = List<(Line, Bool)> where it.size <= 8

// Each line has a flag that says whether it ends a paragraph.
fn with_ends(lines: [(Line, Bool)], end: LineEnd) -> Text {
  lines
    .map(((line, is_last)) => line.text + if is_last { end.paragraph } else { end.line })
    .join("")
}

test "how lines end makes no difference, in a list, a file or a folder" (
  listed: Lines,
  told: Lines,
  other: LineEnd,
) with scenarios {
  with_tool(() => {
    runs = [LineEnd.lf, other].map(end => {
      text = "Chapter 1: Ann{end.line}{with_ends(told, end)}"
      list = "Ann Lee{end.line}{with_ends(listed, end)}"
      stories: List<Story> = [:file(text), :folder([("a.txt", "{end.line}{text}")])]
      stories.map(story => run_on(list, story, "--counts"))
    })

    expect runs[0] == runs[1]
  })
}

test "a chapter in UTF-16 with no byte-order mark is refused" with scenarios {
  with_tool(() => {
    in_utf16 = "Tobin hid.\n".char_list().map(c => "{c}\u{0}").join("")
    story = Story.folder([("ch1.txt", "Mira ran.\n"), ("ch2.txt", in_utf16)])
    expect run_on("Mira\nTobin\n", story, "--counts --absence 1")
      == refusal("serial/ch2.txt: it holds a NUL character, so it may be UTF-16; save it as UTF-8")
  })
}

test "any input with a NUL anywhere in it is refused by name, and nothing is written" (place: u8)
    with scenarios {
  (story_path, damaged) = each(
    ("story", "names"),
    ("story", "story"),
    ("serial", "names"),
    ("serial", "serial/1.txt"),
    ("serial", "serial/ash.md"),
    ("serial", "serial/notes.md"),
  )
  with_tool(() => {
    write_file("names", sample_list)
    write_file("story", sample_story)
    write_file("serial/1.txt", "Ann")
    write_file("serial/ash.md", "Chapter 2\nBo")
    write_file("serial/notes.md", "Cy")
    text = read_file(damaged) else panic("it was just written")
    at = Int(place) % (text.size + 1)
    write_file(damaged, "{text[..at]}\u{0}{text[at..]}")

    refused = run_command("names {story_path} -o out")
    expect refused.exit_code == 2
      and refused.stderr.starts_with("carries: {damaged}: it holds a NUL")
    expect read_file("out") is none
  })
}
