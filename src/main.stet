import cli
import io
import system
import ./cast
import ./chapters { Chapter }
import ./picture
import ./report
import ./survey

type ChapterCount = Int where it >= 1, "must be at least 1"
type Marker = Text where not it.is_blank(), "can't be blank"

// Draws who is mentioned in each chapter of a story, as a streamgraph in SVG.
data Options {
  names: cli.File,  // a line for each character, as in "Mira Vale: Mira, the Captain"
  story: cli.File,  // a text file with headings such as "Chapter 12"
  out: cli.File?,  // save to this file instead of printing
  absence: ChapterCount = 10,  // mark absences of this many chapters or more
  smooth: Size = 2,  // blend each chapter with this many on each side
  title: Text = "Who Carries the Story",  // the picture's title
  counts: Bool,  // write the counts as CSV instead of the picture
  heading: Marker?,  // headings are the lines that begin with this text
}

Options is cli.Cli {
  names as "NAMES",
  story as "STORY",
  out as "-o --out FILE",
  absence as "--absence N",
  smooth as "--smooth N",
  heading as "--heading TEXT"
}

// The ways that a run can fail. Each one holds the message for the user.
type Failure = bad_input(Text) | write_failed(Text)

fn main() -> u8 {
  options = cli.read<Options>("carries") catch e { return cli.report(e) }
  run(options) catch failure {
    return match failure {
      Failure(:bad_input(message)) => report_error(2, message)
      Failure(:write_failed(message)) => report_error(3, message)
      io.Error(e) => report_error(2, "{e}")
    }
  }

  0
}

fn run(options: Options) {
  names = options.names.path()
  story = options.story.path()
  out = options.out?.path()
  if out is some(path) and (io.is_same_file(path, names) or io.is_same_file(path, story)) {
    fail Failure.bad_input("--out would overwrite an input")
  }

  list = io.read_text(names)
  characters = cast.parse(list) catch e { fail Failure.bad_input("{names}: {e}") }
  found = survey.of(characters, read_chapters(story, options.heading), options.absence)
  output = if options.counts {
    report.counts_csv(found)
  } else {
    picture.svg(found, options.title, options.smooth)
  }

  io.save_or_print(out, add => add(output)) catch e { fail Failure.write_failed("{e}") }
  io.print_error(report.text(found))
}

fn read_chapters(story: Path, marker: Text?) -> List<Chapter> {
  sections = chapters.split(io.read_text(story), marker)
  if sections.chapters.is_empty() {
    fail Failure.bad_input("{story}: no line is a heading such as \"Chapter 1\"; see --heading")
  }

  if not sections.front_matter.is_blank() {
    io.print_error("The text before the first heading isn't counted.")
  }

  sections.chapters
}

fn report_error(exit_code: u8, message: Str) -> u8 {
  io.report(exit_code, "carries: {system.unquoted_line(message)}")
}
