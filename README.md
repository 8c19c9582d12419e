# Who Carries the Story

`carries` shows the authors of a long serial which characters carry it, and which they have forgotten. You
give it the story and a list of names and nicknames. It counts each character's mentions in each chapter,
and draws them as a streamgraph in SVG.

In the picture, each character has a band that's thicker where they're mentioned more, and their name is
written in the roomiest part of it. Under the stream, a row for each character spells out their long
absences, in red if they haven't come back and that wasn't planned.

## Running it

These commands build the program, make up a serial of ninety chapters, and draw it. Run them from the top
of this project, and then open tmp/story.svg in a browser.

    stet build -o tmp/carries
    python3 example/make_story.py > tmp/story.txt
    tmp/carries example/names.txt tmp/story.txt -o tmp/story.svg

The program also prints a report to standard error. It gives each character's totals and long absences,
and any nickname that wasn't counted because it's shared. This one begins:

    10,750 mentions in 90 chapters
    Character         Mentions  Chapters  Long absences
    Mira Vale            3,053        90
    Tobin Ash            1,548        63  absent 34–60 (27 chapters)
    Queen Isaude         1,370        55  not seen since 77 (13 chapters)

To draw your own story, give it your own two files. The first lists a character on each line, with any
nicknames. Only what's listed is counted, so list first names too. Case matters, so Will isn't found in
"will". But `The Doctor` is also found in "the Doctor", and curly and straight quotes are the same.

    # A line that begins with # is a comment.
    Mira Vale: Mira, Skipper, the Captain
    Pip

The second is the story. It's a UTF-8 text file with headings such as `Chapter 12`, `Chapter Twelve`,
`## CHAPTER XII: The Storm` or `Prologue`. It can also be a folder with a .txt or .md file for each chapter.

| Option | What it does |
|-|-|
| `-o FILE` | Saves the output instead of printing it. It refuses to overwrite an input. |
| `--absence N` | Marks absences of N chapters or more. The default is 10. |
| `--smooth N` | Blends each chapter with N on each side, but never across an absence. The default is 2. |
| `--title TEXT` | Sets the picture's title. |
| `--heading TEXT` | Takes the lines that begin with TEXT as the headings, as in `--heading Episode` or `--heading "## "`. |
| `--counts` | Writes the counts as CSV instead of the picture. |
| `--timeline FILE` | Says who goes by a name in which chapters, and who is away on purpose. See [A timeline](#a-timeline). |
| `--chapters RANGE` | Shows just one chapter or one range, such as `"71 to end"`. See [A range of chapters](#a-range-of-chapters). |

The exit code is 2 for input that can't be used, and 3 if the output can't be written. A list, a timeline
or a story's file is refused if it isn't UTF-8, or if it holds a NUL character, as one that was saved as
UTF-16 does.

## What's proved, and what's only tested

The compiler proves the rules at the heart of the program. These hold for any input that gives an answer:

- No word is counted as part of two mentions, and no name is found inside another word. Where names
  overlap, the longer one wins.
- A name that two characters share in a chapter counts for nobody there.
- Every long absence in the chapters that are shown is found, and no other is.
- A band never has negative thickness, and has none in a chapter that doesn't mention its character.

The steps on either side of those are only tested. They are reading the list and the timeline, tidying the
text, finding the headings, fitting the names into the bands, and writing the report, the CSV and the SVG.
It's also only tested that good input is accepted, that the program doesn't crash, and that `-o` never
overwrites an input. [The proofs, step by step](#the-proofs-step-by-step) says just where each proof ends.

To check all of it, run `stet prove --thorough`, and then `stet test --thorough --scripts`. The code is in
src/, and starts at `run` in main.stet. Most modules have their tests beside them. Those in src/main.tests
and src/end_to_end/ run the whole command, and the scripts in test/ try the built program on large inputs.

## The finer rules

[NOTES.md](NOTES.md) has the rules that must always hold, and the details that aren't given here.

### Headings

Bold and italics make no difference to the usual headings, so `Chapter **41**` is chapter 41, and
`**Chapter 3** is coming soon!` is text.

Lines such as `Chapter 2b`, `Chapter 2, Part 1`, `Chapter 3 the end` and `Chapter 3-the end` aren't
headings, so their text joins the chapter before. In a story in one file, with no `--heading`, one warning
says how many paragraphs begin like that, with "Chapter" and a number, and quotes the first. Reword them,
as in `Chapter 3: the end`, or use `--heading Chapter`.

With `--heading`, a line has to begin with just that text, which is called the marker. Bold and italics
make no difference after the marker, but they do before it. So with `--heading Episode`, `Episode **41**`
is chapter 41, and `**Episode 41**` is text. That line needs `--heading "**Episode"`.

After a marker that ends in a word, `Episode 41`, `Episode #41` and `Episode: 41` are all chapter 41.
Digits with one letter straight after them, as in `Chapter 2b`, are shown as written. Like an interlude,
that chapter has no number.

### A folder

A file looks like a chapter if it begins with a heading, or its name has a digit, or its name begins
with "prologue", "interlude" or "epilogue" in any case. If more than half of a folder's .txt and .md
files look like chapters, not counting the list or hidden files, then the others, such as notes.md,
are left out and named in the report. Otherwise they're all read. To have a file counted that was left
out, begin it with a heading such as `Chapter 5` or `Interlude`, or put its number in its name.

A file in a folder takes its number from its heading, or else from its name, and the chapters go in
order of their numbers. Files whose names begin with "prologue" come first, and "epilogue" last. If
any other file has no number, as an interlude doesn't, or two have the same one, the numbers can't
settle it. The whole folder then goes in order of its file names, with ch2 before ch10, and still
with the prologue first and the epilogue last. The .txt or .md is left off, and a name goes before any
longer one that begins with it, so ch12 is before ch12.5 and `ch12 part 2`. A story in one file is never
reordered.

### A timeline

Titles change hands, narrators say "I", and some characters are gone on purpose. A timeline says so, in
two kinds of line. [example/timeline.txt](example/timeline.txt) has one for the made-up serial.

    # Comments and blank lines are as in the list.
    Jack Harkness: called the Captain: 1 to 37
    Mira Vale: called I: Prologue, 7, 12 to 14
    Rory Williams: away: 49 to end

A line begins with a full name from the list, and ends with chapters, written as the CSV shows them. A
range takes in both ends and all that's between them in the story's order. Lines add up, in any order,
and may overlap. Case only matters in the name after `called`, which matches as a listed name does.

**Called.** The character has that name in those chapters, and in no others, even if the list gives it
or it's their full name. Where nobody has a name, it's plain text. Where two or more have it, it counts
for nobody, and the report gives those who share it and the uses that weren't counted.

**Away.** This changes no count, and every long absence is still marked. One is planned if fewer than
`--absence` of its chapters are left once those in which the character is away are taken out. The report
then says so, as in `not seen since 48 (42 chapters, planned)`, and the picture has a solid gray line
with a bar at each end, in place of dashes. "Never mentioned" is never planned. A mention of someone
who's away still counts, and is pointed out: `Rory Williams is away but mentioned in 52, 60.`

A line of neither form, an unknown character, an empty name, a range that runs backwards and a chapter
that the story lacks or shows twice are all refused, with the line's number.

### A range of chapters

For a close look, give one chapter or one range, written as in a timeline, such as `7` or
`"Prologue to 12"`:

    tmp/carries example/names.txt tmp/story.txt --chapters "71 to end" -o tmp/last.svg

The picture spreads those chapters over its full width, and its bands are smoothed, ordered and scaled
from them alone. The CSV has a row for each. Everyone in the list keeps their column, their row and their
line in the report, with the most mentioned in those chapters first. Totals, shared names and "away but
mentioned" go by those chapters too, and the summary says so, as in `2,708 mentions in 20 of 90 chapters`.

Long absences still go by the whole story. Each one that reaches into the range is marked up to the
range's edge, and is described in full. So someone who was last in chapter 48 is `not seen since 48
(42 chapters)`, and "never mentioned" means never in the story. A timeline may name any chapter, and the
warnings about headings and a folder's files are the same as without the option.

An empty value, several chapters or ranges such as `3, 7`, a range that runs backwards and a chapter that
the story lacks or shows twice are all refused.

### The shape of the stream

A visit is a whole unbroken run of shown chapters that mention a character. A chapter is only blended with
others of its visit. At its thickest, the band there is between the visit's lowest and highest counts, on
the scale that all bands share, whatever `--smooth` is. Bands fade towards an absence, so their area
undercounts short visits. Compare their thickness instead.

Wobble is how steeply the bands climb and fall, with thick ones counting for more. The bands lie on the
baseline that wobbles least, unless the stream would then climb or sink so far that at its thickest it
filled less than two thirds of the height that it spans. Such a stream is leveled until it does, and
wobbles no more than it would if it were centered.

## Limits

### Limits on names

- A name can't hold a comma, since commas separate names. A line such as `Tom Ash, Jr.`, in which Jr or Sr
  stands alone after one, is refused. Write `Tom Ash Jr.: Tom Ash`. Nothing warns of others, such as `, III`.
- A # after a listed name isn't a comment. It's part of the name.
- A word that's wrapped at its hyphen is one word. So if a line ends with "Mira-" and the next begins
  with "Tobin", neither is counted. Write a dash or two hyphens where someone is cut off.
- A Chinese name that wraps onto the next line is missed. So are a Thai name in running text, and a Korean
  one with a particle.
- Apart from the marks around a heading or its number, and a backslash before an apostrophe, Markdown is
  plain text. Ann is found in `*Ann*ual`, and `*Mira* Vale` is two mentions if both halves are listed.

### Limits on headings

- A heading in lower case, such as `chapter 2`, needs a blank line before it unless it begins with #,
  since it may be wrapped prose. Without one, its text joins the chapter before.
- No other heading needs a blank line before it, so prose that's wrapped just before "Prologue. She
  knew" starts a chapter, with no warning.
- `Chapter #4`, `Chapter: 5` and `Epilogue, Part 1` join the chapter before, and aren't quoted in the warning.
- `~~Chapter 3~~ is coming` starts a chapter.
- With `--heading Chapter`, `Epilogue` doesn't start a chapter.
- With `--heading`, a heading whose number isn't read is shown with its place in the story, or in a folder
  by its file. That goes for `Episode - 41`, and for `## Chapter 2b` unless the marker is `"## Chapter"`.

### Limits on folders

- Chapter numbers are decimals, so 12.25 is before 12.5, and 12.10 is the same as 12.1. A folder with
  12.9, 12.10 and 12.11 is read with 12.9 last, and no warning. Use two digits throughout, as in 12.09.
- Numbers in file names only sort by value in the digits 0 to 9.
- Only the start of a name moves a file to an end, so story-prologue.txt isn't moved first.
- Notes with a digit in their name, such as notes-2027.md, look like a chapter. Keep them outside the
  folder, or begin the name with a dot.
- Copies, empty files and a file's front matter are all counted, and a file with two headings is one chapter.

### Limits on timelines and ranges

- `called I` counts every "I" in those chapters, whoever says it, and the one in "Henry I" too. It finds
  "I'd", "I'll" and "I've", but "I'm" is a word of its own, and needs its own line, as "me" does.
- A `called` line gives one name, which can't have a comma or a colon, just as in the list. One with a comma
  is refused. A name can't change hands partway through a chapter.
- A timeline and `--chapters` have to write a chapter as the CSV does, so 7 and not 07 or VII. If the
  story has two chapters called Interlude, neither can be named, but a range may pass over them.
- With `--chapters`, all of the story is still read and counted. A long absence that's wholly outside the
  range isn't reported, and someone who first comes after the range just has an empty row.
- If `--chapters` is given twice, the last one is used, as with the other options.

### Limits on the picture

- The axis cuts long file names short, and they may overlap.
- Each range has its own scale, order and colors, so two pictures can't be compared by those.

## The proofs, step by step

The proofs hold for any input on which a step gives an answer. Writing the answers out as the report, the
CSV and the SVG is only tested, except where this table says otherwise.

| Step | What's proved | What's only tested |
|-|-|-|
| Reading files | No text with a NUL character in it is used. | Tests check the exit code, and that the file is named. |
| The list | Once its lines are read, a name is shared just if two characters list it, and otherwise belongs to the one who does. | Tests check how the lines are read, which names differ only in case, and which spellings a name has, such as "the Doctor" for "The Doctor". |
| The timeline | Once its lines are read, a character has a name in a chapter just if a `called` line gives it to them there, or the list gives it and none of their lines takes it away. Each chapter is counted as below, with just those names. | Tests check how the lines are read, which chapters a range takes in, the refusals, and that the file is left out of a folder's chapters. |
| Stray files | Each file that was read is either kept or left out, and never both. Just those that don't look like chapters are left out, and only if more than half do. | Tests check which files look like chapters, that just those that are kept are counted, and that the others are named in the report. |
| A folder | Putting its chapters in order neither drops nor repeats one, and each keeps its text and its number. Prologues and epilogues keep their places at the ends. The rest go by their numbers if each has its own, and otherwise stay in the order of their file names. | Tests check how the files are listed and read, how their names are sorted, which are prologues and epilogues, each one's number, and that its heading is taken off. |
| One file | Nothing is proved. | Tests check that it's split at its headings. |
| Warnings about headings | If the check of their numbers finds nothing, no numbered chapter is out of order or there twice. Chapters with no number, such as an interlude or one that's shown as ch12.5, aren't checked. | Tests check how the numbers are read, that a skipped one is noticed, that lines which only begin like a heading are found, that a sound story gets no warning, and that the warnings are printed. |
| Words | The text is cut at the edges of its words, and never inside one, by the rules for hyphens and apostrophes in NOTES.md. A name only matches from one cut to another, so it's never found inside another word. | Tests check which characters beyond ASCII are letters, and that a wrapped line is told from a blank one. They also check the tidying that comes first, of apostrophes, quotes, backslashes, accents, invisible characters, line ends and words that wrap at a hyphen. |
| Counts | Every spelling is found wherever it stands as whole words. No word is part of two mentions: where names overlap, the longer wins, or the first if they're as long. A name only loses to one that's itself a mention. A character's count for a chapter is exactly the mentions of names that are theirs alone. Each character comes out once, with their own counts. | Tests check the totals, and that the most mentioned come first. |
| A range | Whichever range is shown, each character's count for a chapter is the one that it has in the whole story, and the chapters keep their labels. Without `--chapters`, the range is the whole story. | Tests check how the range is read, the refusals, the summary, the axis, the rows of the CSV, and that the warnings are kept. They also check that a range of the whole story changes no output. |
| Shared nicknames | One counts for nobody in a chapter where it's shared. It's noted just if such a chapter is shown, with those who share it and its uses in those chapters, and each note has a line in the report. A run that succeeds prints the report, which is made from the same counts as its picture or CSV. | Tests check the wording, how the report's lines are joined, and the footnote in the picture. |
| Absences | Every long absence that reaches into the range is found, once and whole, and no other is. That goes by the counts for the whole story. The wait for a character's first mention isn't an absence, however long, unless they never come. | Tests check their wording, and that their marks are drawn and stop at the range's edges. |
| Being away | Being away changes no count, and hides no long absence. An absence is planned just by the rule above, from that character's own lines, and only if they're away in some of it. The chapters to point out are just those in the range that mention them while they're away, in order. | Tests check how the lines are read, the wording, that those chapters are printed, and that the mark is drawn and explained. |
| Bands | Each character who's mentioned in the range has one band, and nobody else has any. In pixels, it never has negative thickness, has none from edge to edge of a chapter with no mentions, and has some inside every other. The bands are those characters' smoothed counts, stacked with no gaps or overlaps, on one scale. At its thickest, each visit's smoothed count is between its lowest and highest real ones. Rounding moves an edge by at most 0.005 pixels, and 0.01 more for each band below it. | Tests check how close a smoothed count is to the real ones elsewhere in a visit. |
| Leveling | Before it's scaled to pixels, the stream at its thickest fills at least two thirds of the height that it spans. It wobbles no more than if it were centered on a level line. If the calmest baseline fills that much, it's used unchanged. | Tests check that a stream is leveled no more than it needs, and that the two thirds hold in pixels. |
| Wobble | Unless the stream is leveled, no other baseline wobbles less for that order of the bands. The order wobbles no more than the one that the search starts from. With up to 40 bands, no two neighbors would be calmer swapped. | Tests check that the search calms a larger cast, and that in a small one no band could be moved to a calmer place. |
| Names in the picture | Nothing is proved. | Tests check that a name stays inside its own band, that those outside cover neither the stream nor each other, and that no text runs off the side of the page. |

Baselines move in steps of 1/4,096 of a mention, and orders are compared on their calmest baselines, before
any leveling. The search for an order isn't itself proved, and may miss the best one. Its answer is measured
exactly on every run, and is replaced or improved if it falls short of the two promises about the order.

The tests also compare the counts with plain models, on drawn lists and stories that have mixed case,
apostrophes, punctuation, accents and line wraps. Drawn timelines are compared with a list for each chapter.
