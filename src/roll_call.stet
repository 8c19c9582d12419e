// Draws a row for each character under the stream, on the same chapter axis. It shows when they're
// present, spells out their long absences, and is the key to the colors.
import colors { Color }
import markup
import ./absences { Absence }
import ./lettering
import ./palette { alarm, faint_ink }
import ./report
import ./stream { Stream, px }
import ./survey { Survey }

const row_height = 24.0
const name_size = 13.0
const note_size = 11.0
const name_gap = 26.0

// The room that the totals need to the right of the stream.
pub const totals_width = 48.0

pub fn height(found: Survey) -> F64 { F64(found.characters.size) * row_height }

// The room that the names need to the left of the stream.
pub fn names_width(found: Survey) -> F64 {
  var widest = 0.0
  for character in found.characters {
    widest = max(widest, lettering.width(character.name, name_size))
  }

  widest + name_gap
}

pub fn rows(found: Survey, flow: Stream) -> List<Html> {
  var drawn = List<Html>()
  for who, character in found.characters {
    color = flow.bands.find_where(band => band.who == who).map(palette.fill) else palette.rule
    marks = character.absences.map(absence => absence_mark(found, flow, absence))
    drawn.push("""
      <g class="row" transform="translate(0 {px((F64(who) + 0.5) * row_height)})">
      <text x="{px(-name_gap)}" y="4.5" text-anchor="end" font-size="{px(name_size)}">{character.name}</text>
      <circle cx="-14" r="5" fill="{color}"/>
      <text x="{px(flow.width + totals_width)}" y="4" text-anchor="end" fill="{faint_ink}">{character.total_in(found.shown).with_commas()}</text>
      {presence(flow, character.counts_in(found.shown), color)}{marks}</g>

      """)
  }

  drawn
}

// A bar for each chapter that's shown, unsmoothed, on a scale of the character's own.
fn presence(flow: Stream, counts: [Size], color: Color) -> Html {
  most = counts.max() else panic("a story has chapters")
  var bars = ""
  for chapter, count in counts {
    if count == 0 { continue }
    bar = 3.0 + 13.0 * F64(count) / F64(most)
    middle = (flow.chapter_x(chapter) + flow.chapter_x(chapter + 1)) / 2.0
    bars.add("M{px(middle)},{px(-bar / 2.0)}v{px(bar)}")
  }

  "<path d='{bars}' stroke='{color}' stroke-width='{px(flow.chapter_x(1) * 0.88)}'/>\n"
}

// An absence that lasts to the end may be a forgotten character, so it stands out, unless it's
// planned. A planned one has its own shape, which shows with no color and no room for words.
fn absence_mark(found: Survey, flow: Stream, absence: Absence) -> Html {
  // The line stops at the edges of what's shown, but the words are about all of the absence.
  left = flow.chapter_x(max(absence.start - found.shown.first, 0))
  right = flow.chapter_x(min(absence.end - found.shown.first, flow.chapters))
  is_to_the_end = absence.end == found.labels.size
  color = if is_to_the_end and not absence.is_planned { alarm } else { faint_ink }
  note = report.describe_absence(found, absence)
  wordings: List<Text> = [note, note.cut_text(" (").0, "{absence.length()}"]
  shown =
    wordings.first_where(text => lettering.width(text, note_size) + 16.0 <= right - left) else ""
  half_gap = if shown.is_empty() { 0.0 } else { lettering.width(shown, note_size) / 2.0 + 5.0 }
  middle = (left + right) / 2.0
  line = "M{px(left)},0H{px(middle - half_gap)}M{px(right)},0H{px(middle + half_gap)}"

  // The bars at the ends are taller than any chapter's, so that they aren't lost among those.
  mark: Html = if absence.is_planned {
    "<path d=\"{line}M{px(left)},-10v20M{px(right)},-10v20\" stroke=\"{color}\"/>"
  } else {
    "<path d=\"{line}\" stroke=\"{color}\" stroke-dasharray=\"3 3\"/>"
  }

  """
    <g class="absence"><title>{note}</title>
    {mark}
    <text x="{px(middle)}" y="4" text-anchor="middle" font-size="{px(note_size)}" fill="{color}">{shown}</text></g>

    """
}
