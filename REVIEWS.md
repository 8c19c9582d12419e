# Reviews

## 2027-01-07, of 4ed5e1d

Three bugs were found. None loses a file or miscounts a name. In the inputs below, the list is `Ann` and
`Bo`, and `/` stands for a line end.

### Bugs, worst first

**1. In a folder, ch12.5 is read before ch12, with no warning.**
- Input: ch11.txt, ch12.5.txt and ch13.txt each hold `Ann`, and ch12.txt holds `Ann Bo`. Run with
  `--counts --absence 2`.
- Right answer: the rows 11, 12, ch12.5, 13, and Bo `not seen since 12 (2 chapters)`. README.md says that
  such a folder goes by its file names, "with ch2 before ch10". Any reader puts ch12 before ch12.5, and so
  does `sort -V`.
- What it did: the rows are 11, ch12.5, 12, 13, and Bo has no long absence. With `--chapters "12 to end"`,
  ch12.5 is left out, and `--chapters "12 to ch12.5"` is refused as running backwards.
- Likewise, `ch2 part 2.txt` comes before ch2.txt. And ch12-interlude.txt, headed `Interlude`, comes before
  ch12.txt, headed `Chapter 12`. Neither gets a warning.

**2. A sentence that begins with a chapter in bold or italics becomes a chapter, with no warning.**
- Input: `Chapter 1 / Ann Bo / / Chapter 2 / Ann / / **Chapter 3** is coming soon!`, with
  `--counts --absence 2`.
- Right answer: two chapters, and no long absence. NOTES.md says that a line isn't a heading if it reads on
  as a sentence, and its example is "Chapter 12 is coming soon". With no asterisks, or with the whole line
  in bold, the program gets this right.
- What it did: `3 mentions in 3 chapters`, with the row `3,0,0`, and Bo `not seen since 1 (2 chapters)`.
- `_Chapter 3_ is coming soon!` does the same, and `**Epilogue**, she wrote.` starts an epilogue.

**3. The axis can't be read when chapters are shown by their files' names.**
- Input: book1-chapter01.txt, book1-chapter02.txt and book1-chapter03.txt, with no headings. Or
  chapter_001.txt, chapter_002.txt and chapter_002b.txt. Draw the picture.
- Right answer: ticks that tell the chapters apart. The ticket asks for "their own numbers on the axis".
- What it did: every tick reads `book1-cha…`, or `chapter_0…`, though each has 400 pixels. It's the same
  with ninety such files, and with a range of twenty.
- Names that aren't cut run into each other: with 21 chapters shown from files such as 2026-03-14.txt,
  each date overlaps the next.

### For the owner to decide

Each of these was seen, and could give a wrong count or absence with no warning. Most follow from a rule or
a limit in README.md or NOTES.md.

Folders
- Once two names have the same number, the folder goes by its names and the numbers aren't checked.
  zoe-1.txt, max-2.txt, amy-3.txt and `amy-3 copy.txt`, with no headings, are read as 3, 3, 2, 1. A copy
  such as `ch2 (1).txt` is counted beside ch2.txt.
- interlude.txt goes after every ch*.txt, and `notes v2 2027.md` is a chapter that goes there too. Either
  can make a forgotten character seem to have come back.
- 12.9.txt is read after 12.10.txt and 12.11.txt.
- A file that holds two headed chapters is one chapter. If it's the last file, nothing says so.
- Markdown front matter, such as `tags: Bo` between lines of `---`, is counted.

Headings in one file
- `Epilogue, Part 1`, `Chapter **3**`, `Chapter #4` and `Chapter: 5` join the chapter before. At the end of
  a story, nothing says so.
- README.md suggests `--heading Chapter` for lines such as `Chapter 2b`. With it, `Epilogue` joins the
  chapter before.
- Prose that's wrapped just before "Prologue. She knew" starts a chapter.

Names
- In the list, `Mira Vale: Mira, Skipper # from ch 3` takes the comment as part of the nickname, so
  "Skipper" is never found.
- "M-Mira!", "Mira-chan", and "Mira-" at the end of a line before "Tobin", count for nobody. Nor is a Korean
  name found with its particle, as 철수 in 철수는.
- "Will you come?" counts for Will. `called I` counts anyone's "I" and "Henry I", but not "I'm".
- `*Mira* Vale` is two mentions if both halves are listed, as is that name wrapped in a `>` quotation.

One more is refused, and so does no harm: a chapter that's a link to a file outside its folder. The message
is about package.stet, which won't help a writer.

### What was tried

- `--chapters`: 200 random ranges of the example with its timeline. Each CSV had the whole story's rows, and
  each band in the SVG covered just the chapters that mention its character. `1 to end` changed nothing.
  Ten wrong values were all refused, with no output. Four pictures were looked at in a browser.
- 5,000 random lists, stories, timelines and options, full of odd Unicode, quotes, hyphens and line ends.
  None crashed, and all 1,800 that were accepted gave well-formed SVG.
- Files: pipes, links, a file cut off inside a character, names that aren't UTF-8, a folder in a folder, a
  table of contents, and the program's own output as input. `-o` refused a hard link to the story.
- Size: a 46 MB story was counted in 1.5 s, and 40 characters in 5,000 chapters were drawn in 1 s. A cast
  of 1,000 in 90 chapters took 6 s, and one of 3,000 took 21 s.
