// Draws the survey as an SVG file.
import colors { Color }
import markup
import unicode
import ./callouts
import ./lettering
import ./name_tags { Area, NameTag }
import ./palette { faint_ink, ink, paper, rule }
import ./report
import ./roll_call
import ./stream { Band, Stream, px }
import ./survey { Survey }

const margin = 40.0
const header_height = 120.0
const axis_height = 58.0
const title_size = 30.0
const serif_allowance = 1.15  // The title's font is wider than the one that's measured.
const text_size = 12.0
const footnote_height = 22.0
const least_tick_gap = 55.0
const longest_tick = 10  // In characters.
const ascent = 0.93      // From the top of a line to its baseline, in font sizes.
const planned_key = "A solid line with a bar at each end is a planned absence: the timeline says that the character is away."

pub fn svg(found: Survey, title: Str, blend: Size) -> Text {
  flow = stream.lay_out(found, blend)
  left = margin + roll_call.names_width(found)
  roll_call_top = flow.height + axis_height
  notes_top = header_height + roll_call_top + roll_call.height(found)
  notes = footnotes(found, notes_top)
  width =
    px(max(left + flow.width + roll_call.totals_width, margin + widest_line(found, title)) + margin)
  height = px(notes_top + F64(notes.size) * footnote_height + margin)
  page: Html = """
    <svg xmlns="http://www.w3.org/2000/svg" width="{width}" height="{height}" viewBox="0 0 {width} {height}"
      font-family="Helvetica, Arial, 'Liberation Sans', sans-serif" font-size="{px(text_size)}" fill="{ink}">
    <title>{title}</title>
    <rect width="100%" height="100%" fill="{paper}"/>
    <text x="{px(margin)}" y="56" font-family="Georgia, serif" font-size="{px(title_size)}">{title}</text>
    <text x="{px(margin)}" y="80" font-size="14" fill="{faint_ink}">{report.summary(found)}. The thicker a band, the more its character is mentioned. Dashed lines below are long absences.</text>
    <g transform="translate({px(left)} {px(header_height)})">
    {axis(found, flow)}{bands(found, flow)}{names(found, flow)}<g transform="translate(0 {px(roll_call_top)})">
    {roll_call.rows(found, flow)}</g></g>
    {notes}</svg>

    """
  page.xml()
}

// The title or a footnote may be wider than the stream.
fn widest_line(found: Survey, title: Str) -> F64 {
  var widest = lettering.width(title, title_size) * serif_allowance
  for note in footnote_texts(found) { widest = max(widest, lettering.width(note, text_size)) }

  widest
}

fn axis(found: Survey, flow: Stream) -> List<Html> {
  y = px(flow.height + 44.0)
  var marks: List<Html> = [
    "<text x='-26' y='{y}' text-anchor='end' fill='{faint_ink}'>Chapter</text>\n",
  ]
  labels = found.shown_labels()
  for chapter in ticks(labels, flow.chapter_x(1)) {
    x = px((flow.chapter_x(chapter) + flow.chapter_x(chapter + 1)) / 2.0)
    marks.push("""
      <line x1="{x}" x2="{x}" y2="{px(flow.height + 30.0)}" stroke="{rule}"/>
      <text x="{x}" y="{y}" text-anchor="middle" fill="{faint_ink}">{unicode.truncate(labels[chapter], longest_tick)}</text>

      """)
  }

  marks
}

// Chooses the chapters to name on the axis: the first, and then round numbers.
fn ticks(chapter_labels: [Text], chapter_width: F64) -> List<Int> {
  var interval = 1
  while F64(interval) * chapter_width < least_tick_gap {
    interval = if "{interval}".starts_with("2") { interval / 2 * 5 } else { interval * 2 }
  }

  var chosen: List<Int> = [0]
  for chapter, label in chapter_labels {
    is_round = (label.to_int() else (chapter + 1)) % interval == 0
    gap = F64(chapter - chosen[chosen.size - 1]) * chapter_width
    if is_round and gap >= least_tick_gap * 0.75 { chosen.push(chapter) }
  }

  chosen
}

fn bands(found: Survey, flow: Stream) -> List<Html> {
  var paths = List<Html>()
  for level, band in flow.bands {
    paths.push("""
      <path class="band" fill="{palette.fill(level)}" d="{outline(flow, band)}"><title>{found.characters[band.who].name}</title></path>

      """)
  }

  paths
}

// Goes along the top of each piece, and back along its bottom.
fn outline(flow: Stream, band: Band) -> Text {
  var path = ""
  for (first, last) in band.pieces() {
    path.add("M")
    for point in first..=last { path.add("{px(flow.point_x(point))},{px(band.top[point])} ") }
    for point in reverse first..=last {
      path.add("{px(flow.point_x(point))},{px(band.bottom[point])} ")
    }

    path.add("Z")
  }

  path
}

fn footnote_texts(found: Survey) -> List<Text> {
  var texts = found.shared.map(name => report.describe_shared(name))
  if found.characters.any(character => character.absences.any(absence => absence.is_planned)) {
    texts.insert(0, planned_key)
  }

  texts
}

fn footnotes(found: Survey, top: F64) -> List<Html> {
  texts = footnote_texts(found)
  List<Html>.filled_by(texts.size, at => """
    <text x="{px(margin)}" y="{px(top + F64(at + 1) * footnote_height)}" fill="{faint_ink}">{texts[at]}</text>

    """)
}

fn names(found: Survey, flow: Stream) -> List<Html> {
  var drawn = List<Html>(), taken = List<Area>(), too_thin = List<Int>()
  for level, band in flow.bands {
    if name_tags.inside(flow, band, found.characters[band.who].name) is some(tag) {
      taken.push(tag.area())
      drawn.append(tag_lines(tag, palette.ink_on(palette.fill(level))))
    } else {
      too_thin.push(level)
    }
  }

  // The most mentioned get the first choice of the room outside.
  for level in too_thin.sorted_by(level => flow.bands[level].who) {
    band = flow.bands[level]
    callout = callouts.place(flow, band, found.characters[band.who].name, edit taken) else continue
    drawn.push("""
      <path d="M{px(callout.x)},{px(callout.band_y)} V{px(callout.tag_y)}" stroke="{ink}" stroke-width="0.6"/>
      <circle cx="{px(callout.x)}" cy="{px(callout.band_y)}" r="1.4"/>

      """)
    drawn.append(tag_lines(callout.tag, ink))
  }

  drawn
}

fn tag_lines(tag: NameTag, color: Color) -> List<Html> {
  var lines = List<Html>()
  for at, line in tag.lines {
    baseline = tag.area().top + (F64(at) * name_tags.line_height + ascent) * tag.size
    lines.push("""
      <text class="name" x="{px(tag.x)}" y="{px(baseline)}" font-size="{px(tag.size)}" fill="{color}" text-anchor="middle" textLength="{px(lettering.width(line, tag.size))}" lengthAdjust="spacingAndGlyphs">{line}</text>

      """)
  }

  lines
}
