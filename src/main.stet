import cli
import io
import system
import ./cast { Cast }
import ./chapter_files { File }
import ./chapters { Chapter }
import ./picture
import ./ranges { Contents, Range }
import ./report
import ./survey
import ./timeline { Timeline }
import ./typography
import ./words

type ChapterCount = Int where it >= 1, "must be at least 1"
type Marker = Text where not typography.plain(it).is_blank(), "can't be blank"

// Draws who is mentioned in each chapter of a story, as a streamgraph in SVG.
data Options {
  names: cli.File,  // a line for each character, as in "Mira Vale: Mira, the Captain"
  // a text file with headings such as "Chapter 12", or a folder with a file for each chapter
  story: cli.File,
  out: cli.File?,                         // save to this file instead of printing
  absence: ChapterCount = 10,             // mark absences of this many chapters or more
  smooth: Size = 2,                       // blend each chapter with this many on each side
  title: Text = "Who Carries the Story",  // the picture's title
  counts: Bool,                           // write the counts as CSV instead of the picture
  heading: Marker?,                       // headings are the lines that begin with this text
  // lines such as "Jack: called the Captain: 1 to 37" and "Rory: away: 49 to end"
  timeline: cli.File?,
  chapters: Text?,  // show just one chapter or one range, such as "71 to end"
}

Options is cli.Cli {
  names as "NAMES",
  story as "STORY",
  out as "-o --out FILE",
  absence as "--absence N",
  smooth as "--smooth N",
  heading as "--heading TEXT",
  timeline as "--timeline FILE",
  chapters as "--chapters RANGE"
}

// The ways that a run can fail. Each one holds the message for the user.
type Failure = bad_input(Text) | write_failed(Text)

fn main() -> u8 {
  options = cli.read<Options>("carries") catch e { return cli.report(e) }
  run(options) catch failure {
    return match failure {
      Failure(:bad_input(message)) => report_error(2, message)
      Failure(:write_failed(message)) => report_error(3, message)
      io.Error(e) => report_error(2, "{e}")
    }
  }

  0
}

fn run(options: Options) {
  // Every file's text comes through the checks in `read_input`.
  claim never uses files except [
    read_input,
    io.stat,
    io.list_names,
    io.is_same_file,
    io.save_or_print,
  ]

  // What was read is what's counted, and all of the outputs show that one survey.
  claim before survey.of(listed, timed, counted, long, range) {
    cast.parse returned listed
      and read_timeline returned timed
      and (read_folder returned counted or read_story_file returned counted)
      and long == options.absence
      and read_range returned range
  }

  claim before report.counts_csv(shown) { survey.of returned shown }
  claim before picture.svg(shown, _, blend) { survey.of returned shown and blend == options.smooth }
  claim before report.text(shown) { survey.of returned shown }
  claim if succeeds {
    any report.text returned told { io.print_error(told) called }
  }

  names = options.names.path()
  story = options.story.path()
  timeline_file = options.timeline?.path()
  out = options.out?.path()
  list = read_input(names, out)
  characters = cast.parse(list) catch e { fail Failure.bad_input("{names}: {e}") }
  serial = if io.stat(story)?.kind == :folder {
    read_folder(story, options.heading, names, timeline_file, out)
  } else {
    read_story_file(story, options.heading, out)
  }

  timing = read_timeline(timeline_file, characters, serial, out)
  found =
    survey.of(characters, timing, serial, options.absence, read_range(options.chapters, serial))
  output = if options.counts {
    report.counts_csv(found)
  } else {
    picture.svg(found, options.title, options.smooth)
  }

  io.save_or_print(out, add => add(output)) catch e { fail Failure.write_failed("{e}") }
  io.print_error(report.text(found))
}

fn read_input(path: Path, out: Path?) -> Text {
  claim if succeeds { not result.has(0) }

  if out is some(output) and io.is_same_file(output, path) {
    fail Failure.bad_input("--out would overwrite an input")
  }

  text = io.read_text(path)
  if text.has(0) {
    fail Failure.bad_input(
      "{path}: it holds a NUL character, so it may be UTF-16; save it as UTF-8"
    )
  }

  text
}

fn read_folder(
  folder: Path,
  marker: Text?,
  names: Path,
  timeline_file: Path?,
  out: Path?,
) -> List<Chapter> {
  var files = List<File>()
  for name in chapter_files.in_order(io.list_names(folder)) {
    path: Path = "{folder}/{name}"
    if chapter_files.is_visible_text_name(name)
        and not io.is_same_file(path, names)
        and not (timeline_file is some(file) and io.is_same_file(path, file)) {
      files.push(File { name, text: read_input(path, out) })
    } else if not name.starts_with(".") {
      io.print_error("{name} isn't read as a chapter.")
    }
  }

  if files.is_empty() {
    fail Failure.bad_input("{folder}: it has no chapters in .txt or .md files")
  }

  separated = chapter_files.separate_strays(files, marker)
  for stray in separated.strays {
    io.print_error(
      "{stray.name} isn't read as a chapter. If it's one, begin it with a heading, or number its name."
    )
  }

  chapter_files.read(separated.story, marker)
}

fn read_story_file(story: Path, marker: Text?, out: Path?) -> List<Chapter> {
  sections = chapters.split(read_input(story, out), marker)
  if report.near_headings_warning(sections.near_headings) is some(warning) {
    io.print_error(warning)
  }

  if sections.chapters.is_empty() {
    fail Failure.bad_input("{story}: no line is a heading such as \"Chapter 1\"; see --heading")
  }

  if not sections.front_matter.is_blank() {
    io.print_error("The text before the first heading isn't counted.")
  }

  sections.chapters
}

fn read_timeline(file: Path?, characters: Cast, serial: [Chapter], out: Path?) -> Timeline {
  path = file else return Timeline {}
  text = read_input(path, out)
  timeline.parse(text, characters, serial.map(chapter => chapter.label)) catch e {
    fail Failure.bad_input("{path}: {e}")
  }
}

fn read_range(option: Text?, serial: [Chapter]) -> Range {
  // Without the option, all of the story is shown.
  claim if option is none {
    succeeds and result.first == 0 and result.last == serial.size - 1
  }

  text = words.tidy(option else return ranges.all(serial.size))
  if text.is_empty() { fail Failure.bad_input("--chapters can't be blank") }
  given = Contents(serial.map(chapter => chapter.label)).read(text) catch e {
    fail Failure.bad_input("--chapters has “{e.quoted()}”, {e.reason()}")
  }

  [range] = given else fail Failure.bad_input(
    "--chapters takes just one chapter or one range, such as \"3 to 7\""
  )

  range
}

fn report_error(exit_code: u8, message: Str) -> u8 {
  io.report(exit_code, "carries: {system.unquoted_line(message)}")
}
