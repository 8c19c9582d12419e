# Who Carries the Story

`carries` counts how often each character is mentioned in each chapter of a serial, and draws the
counts as a streamgraph in SVG. Each name is written in the roomiest part of its band. Under the
stream, a row for each character spells out their long absences, in red if they haven't come back
and that wasn't planned.

The bands lie on the baseline that wobbles least, unless the stream would then climb or sink so far
that at its thickest it filled less than two thirds of the height that it spans. Such a stream is
leveled until it does, and wobbles no more than it would if it were centered.

A visit is a whole unbroken run of shown chapters that mention a character. At its thickest, their band
there is between the visit's lowest and highest counts, on the scale that all bands share, whatever
`--smooth` is. Bands fade towards an absence, so area undercounts short visits: compare their thickness.

## Running it

Build it, and try it on a made-up serial of ninety chapters:

    stet build -o tmp/carries
    python3 example/make_story.py > tmp/story.txt
    tmp/carries example/names.txt tmp/story.txt -o tmp/story.svg

The first file lists a character on each line, with any nicknames. Only what's listed is counted, so
list first names too:

    Mira Vale: Mira, Skipper, the Captain
    Pip

Case matters, so Will isn't found in "will". But `The Doctor` is also found in "the Doctor". Curly and
straight quotes are the same, and a backslash just before an apostrophe is ignored, as in `T\'Pol`.

The story is a UTF-8 text file with headings such as `Chapter 12`, `## CHAPTER XII: The Storm`,
`Chapter Twelve` or `Prologue`. It can also be a folder with a .txt or .md file for each chapter. Bold and
italics make no difference, so `Chapter **41**` is chapter 41, and `**Chapter 3** is coming soon!` is text.

Lines such as `Chapter 2b`, `Chapter 2, Part 1`, `Chapter 3 the end` and `Chapter 3-the end` aren't
headings, so their text joins the chapter before. In a story in one file, with no `--heading`, one warning
says how many paragraphs begin like that, with "Chapter" and a number, and quotes the first. Reword them,
as in `Chapter 3: the end`, or use `--heading Chapter`.

After a `--heading` that ends in a word, `Episode 41`, `Episode #41` and `Episode: 41` are all chapter 41.
Digits with one letter straight after them, as in `Chapter 2b`, are shown as written. Like an interlude,
that chapter has no number.

A file looks like a chapter if it begins with a heading, or its name has a digit, or its name begins
with "prologue", "interlude" or "epilogue" in any case. If more than half of a folder's .txt and .md
files look like chapters, not counting the list or hidden files, then the others, such as notes.md,
are left out and named in the report. Otherwise they're all read. To have a file counted that was left
out, begin it with a heading such as `Chapter 5` or `Interlude`, or put its number in its name.

A file in a folder takes its number from its heading, or else from its name, and the chapters go in
order of their numbers. Files whose names begin with "prologue" come first, and "epilogue" last. If
any other file has no number, as an interlude doesn't, or two have the same one, the numbers can't
settle it. The whole folder then goes in order of its file names, with ch2 before ch10, and still
with the prologue first and the epilogue last. The .txt or .md is left off, and a name goes before any
longer one that begins with it, so ch12 is before ch12.5 and `ch12 part 2`. A story in one file is never
reordered.

| Option | What it does |
|-|-|
| `-o FILE` | Saves the output instead of printing it. |
| `--absence N` | Marks absences of N chapters or more. The default is 10. |
| `--smooth N` | Blends each chapter with N on each side, within a visit. The default is 2. |
| `--title TEXT` | Sets the picture's title. |
| `--heading TEXT` | Takes the lines that begin with TEXT as the headings, as in `--heading Episode` or `--heading "## "`. |
| `--counts` | Writes the counts as CSV instead of the picture. |
| `--timeline FILE` | Says who goes by a name in which chapters, and who is away on purpose. See below. |
| `--chapters RANGE` | Shows just one chapter or one range, such as `"71 to end"`. See below. |

A report goes to standard error, with each character's totals and absences, and any nickname that
wasn't counted because it's shared. The exit code is 2 for input that can't be used, and 3 if the
output can't be written. A list, a timeline or a story's file is refused if it isn't UTF-8, or if it
holds a NUL character, as one that was saved as UTF-16 does.
[NOTES.md](NOTES.md) has the finer rules of matching.

## A timeline

Titles change hands, narrators say "I", and some characters are gone on purpose. A timeline says so, in
two kinds of line. [example/timeline.txt](example/timeline.txt) has one for the made-up serial.

    # Comments and blank lines are as in the list.
    Jack Harkness: called the Captain: 1 to 37
    Mira Vale: called I: Prologue, 7, 12 to 14
    Rory Williams: away: 49 to end

A line begins with a full name from the list, and ends with chapters, written as the CSV shows them. A
range takes in both ends and all that's between them in the story's order. Lines add up, in any order,
and may overlap. Case only matters in the name after `called`, which matches as a listed name does.

**Called.** The character has that name in those chapters, and in no others, even if the list gives it
or it's their full name. Where nobody has a name, it's plain text. Where two or more have it, it counts
for nobody, and the report gives those who share it and the uses that weren't counted.

**Away.** This changes no count, and every long absence is still marked. One is planned if fewer than
`--absence` of its chapters are left once those in which the character is away are taken out. The report
then says so, as in `not seen since 48 (42 chapters, planned)`, and the picture has a solid gray line
with a bar at each end, in place of dashes. "Never mentioned" is never planned. A mention of someone
who's away still counts, and is pointed out: `Rory Williams is away but mentioned in 52, 60.`

A line of neither form, an unknown character, an empty name, a range that runs backwards and a chapter
that the story lacks or shows twice are all refused, with the line's number.

## One stretch of chapters

For a close look, give one chapter or one range, written as in a timeline, such as `7` or
`"Prologue to 12"`:

    tmp/carries example/names.txt tmp/story.txt --chapters "71 to end" -o tmp/last.svg

The picture spreads those chapters over its full width, and its bands are smoothed, ordered and scaled
from them alone. The CSV has a row for each. Everyone in the list keeps their column, their row and their
line in the report, with the most mentioned in those chapters first. Totals, shared names and "away but
mentioned" go by those chapters too, and the summary says so, as in `2,031 mentions in 20 of 90 chapters`.

Long absences still go by the whole story. Each one that reaches into the range is marked up to the
range's edge, and is described in full. So someone who was last in chapter 48 is `not seen since 48
(42 chapters)`, and "never mentioned" means never in the story. A timeline may name any chapter, and the
warnings about headings and a folder's files are the same as without the option.

An empty value, several chapters or ranges such as `3, 7`, a range that runs backwards and a chapter that
the story lacks or shows twice are all refused.

## Limits

- Chapter numbers are decimals, so 12.25 is before 12.5, and 12.10 is the same as 12.1. A folder with
  12.9, 12.10 and 12.11 is read with 12.9 last, and no warning. Use two digits throughout, as in 12.09.
- A word that's wrapped at its hyphen is one word. So if a line ends with "Mira-" and the next begins
  with "Tobin", neither is counted. Write a dash or two hyphens where someone is cut off.
- A heading in lower case, such as `chapter 2`, needs a blank line before it unless it begins with #,
  since it may be wrapped prose. Without one, its text joins the chapter before.
- No other heading needs a blank line before it, so prose that's wrapped just before "Prologue. She
  knew" starts a chapter, with no warning.
- With `--heading`, a heading whose number isn't read is shown with its place in the story, or in a folder
  by its file. That goes for `Episode - 41`, and for `## Chapter 2b` unless the marker is `"## Chapter"`.
- With `--heading`, a line has to begin with just that text, so `**Episode 4**` needs `--heading "**Episode"`.
- Apart from the marks around a heading or its number, and a backslash before an apostrophe, Markdown is
  plain text. Ann is found in `*Ann*ual`, and `*Mira* Vale` is two mentions if both halves are listed.
- Notes with a digit in their name, such as notes-2027.md, look like a chapter. Keep them outside the
  folder, or begin the name with a dot.
- `called I` counts every "I" in those chapters, whoever says it, and the one in "Henry I" too. It finds
  "I'd", "I'll" and "I've", but "I'm" is a word of its own, and needs its own line, as "me" does.
- A name can't hold a comma, since commas separate names. A line such as `Tom Ash, Jr.`, in which Jr or Sr
  stands alone after one, is refused. Write `Tom Ash Jr.: Tom Ash`. Nothing warns of others, such as `, III`.
- A `called` line gives one name, which can't have a comma or a colon, just as in the list. A name can't
  change hands partway through a chapter.
- A timeline and `--chapters` have to write a chapter as the CSV does, so 7 and not 07 or VII. If the
  story has two chapters called Interlude, neither can be named, but a range may pass over them.
- With `--chapters`, all of the story is still read and counted. A long absence that's wholly outside the
  range isn't reported, and someone who first comes after the range just has an empty row.
- Each range has its own scale, order and colors, so two pictures can't be compared by those.
- If `--chapters` is given twice, the last one is used, as with the other options.

## What's proved, and what's only tested

The proofs hold for any input on which a step gives an answer. That good input is accepted, and that the
program doesn't crash, are only tested. So is writing the answers out as the report, the CSV and the SVG,
except where the table says otherwise.

| Step | Proved | Only tested |
|-|-|-|
| Reading files | No text with a NUL character in it is used. | The exit code, and naming the file. |
| The list | Once its lines are read, a name is shared just if two characters list it, and otherwise belongs to the one who does. | Reading the lines, which names differ only in case, and which spellings a name has, such as "the Doctor" for "The Doctor". |
| The timeline | Once its lines are read, a character has a name in a chapter just if a `called` line gives it to them there, or the list gives it and none of their lines takes it away. Each chapter is counted as below, with just those names. | Reading the lines, which chapters a range takes in, the refusals, and leaving the file out of a folder's chapters. |
| Stray files | Each file that was read is either kept or left out, and never both. Just those that don't look like chapters are left out, and only if more than half do. | Which files look like chapters, counting just those that are kept, and naming the others in the report. |
| A folder | Putting its chapters in order neither drops nor repeats one, and each keeps its text and its number. Prologues and epilogues keep their places at the ends. The rest go by their numbers if each has its own, and otherwise stay in the order of their file names. | Listing and reading the files, sorting their names, which are prologues and epilogues, each one's number, and taking off its heading. |
| One file | Nothing. | Splitting it at its headings. |
| Warnings about headings | If the check of their numbers finds nothing, no numbered chapter is out of order or there twice. Chapters with no number, such as an interlude or one that's shown as ch12.5, aren't checked. | Reading the numbers, noticing one that's skipped, finding lines that begin like a heading and aren't one, not warning about a sound story, and printing the warnings. |
| Words | The text is cut at the edges of its words, and never inside one, by the rules for hyphens and apostrophes in NOTES.md. A name only matches from one cut to another, so it's never found inside another word. | Which characters beyond ASCII are letters, and the tidying that comes first: kinds of apostrophe and quote, backslashes, accents, invisible characters, line ends and words that wrap at a hyphen. Telling a wrapped line from a blank one. |
| Counts | Every spelling is found wherever it stands as whole words. No word is part of two mentions: where names overlap, the longer wins, or the first if they're as long. A name only loses to one that's itself a mention. A character's count for a chapter is exactly the mentions of names that are theirs alone. Each character comes out once, with their own counts. | Putting the most mentioned first, and the totals. |
| One stretch | Whichever range is shown, each character's count for a chapter is the one that it has in the whole story, and the chapters keep their labels. Without `--chapters`, the range is the whole story. | Reading the range, the refusals, the summary, the axis, and keeping the warnings. That a range of the whole story changes no output. |
| Shared nicknames | One counts for nobody in a chapter where it's shared. It's noted just if such a chapter is shown, with those who share it and its uses in those chapters, and each note has a line in the report. A run that succeeds prints the report, which is made from the same counts as its picture or CSV. | The wording, joining the report's lines, and the footnote in the picture. |
| Absences | Every long absence that reaches into the range is found, once and whole, and no other is. That goes by the counts for the whole story. The wait for a character's first mention isn't an absence, however long, unless they never come. | Their wording, drawing their marks, and stopping those at the range's edges. |
| Being away | Being away changes no count, and hides no long absence. An absence is planned just by the rule above, from that character's own lines, and only if they're away in some of it. The chapters to point out are just those in the range that mention them while they're away, in order. | Reading the lines, the wording, printing those chapters, and drawing and explaining the mark. |
| Bands | Each character who's mentioned in the range has one band, and nobody else has any. In pixels, it never has negative thickness, has none from edge to edge of a chapter with no mentions, and has some inside every other. The bands are those characters' smoothed counts, stacked with no gaps or overlaps, on one scale. At its thickest, each visit's smoothed count is between its lowest and highest real ones. Rounding moves an edge by at most 0.005 pixels, and 0.01 more for each band below it. | How close a smoothed count is to the real ones elsewhere in a visit. |
| Leveling | Before it's scaled to pixels, the stream at its thickest fills at least two thirds of the height that it spans. It wobbles no more than if it were centered on a level line. If the calmest baseline fills that much, it's used unchanged. | That a stream is leveled no more than it needs, and the two thirds in pixels. |
| Wobble | Unless the stream is leveled, no other baseline wobbles less for that order of the bands. The order wobbles no more than the one that the search starts from. With up to 40 bands, no two neighbors would be calmer swapped. | That the search calms a larger cast, and that in a small one no band could be moved to a calmer place. |
| Names in the picture | Nothing. | That a name stays inside its own band, that those outside cover neither the stream nor each other, and that no text runs off the side of the page. |

Wobble is how steeply the bands climb and fall, with thick ones counting for more. Baselines move in
steps of 1/4,096 of a mention, and orders are compared on their calmest baselines, before any leveling.

The search for an order isn't itself proved, and may miss the best one. Its answer is measured exactly
on every run, and is replaced or improved if it falls short of the two promises about the order.

The tests also compare the counts with plain models, on drawn lists and stories that have mixed case,
apostrophes, punctuation, accents and line wraps. Drawn timelines are compared with a list for each
chapter. That `-o` never overwrites an input is only tested.
