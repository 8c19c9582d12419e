# Reviews

## 2027-01-07, of 4ed5e1d

Three bugs were found. None loses a file or miscounts a name. In the inputs below, the list is `Ann` and
`Bo`, and `/` stands for a line end.

### Bugs, worst first

**1. In a folder, ch12.5 is read before ch12, with no warning.**
- Input: ch11.txt, ch12.5.txt and ch13.txt each hold `Ann`, and ch12.txt holds `Ann Bo`. Run with
  `--counts --absence 2`.
- Right answer: the rows 11, 12, ch12.5, 13, and Bo `not seen since 12 (2 chapters)`. README.md says that
  such a folder goes by its file names, "with ch2 before ch10". Any reader puts ch12 before ch12.5, and so
  does `sort -V`.
- What it did: the rows are 11, ch12.5, 12, 13, and Bo has no long absence. With `--chapters "12 to end"`,
  ch12.5 is left out, and `--chapters "12 to ch12.5"` is refused as running backwards.
- Likewise, `ch2 part 2.txt` comes before ch2.txt. And ch12-interlude.txt, headed `Interlude`, comes before
  ch12.txt, headed `Chapter 12`. Neither gets a warning.

**2. A sentence that begins with a chapter in bold or italics becomes a chapter, with no warning.**
- Input: `Chapter 1 / Ann Bo / / Chapter 2 / Ann / / **Chapter 3** is coming soon!`, with
  `--counts --absence 2`.
- Right answer: two chapters, and no long absence. NOTES.md says that a line isn't a heading if it reads on
  as a sentence, and its example is "Chapter 12 is coming soon". With no asterisks, or with the whole line
  in bold, the program gets this right.
- What it did: `3 mentions in 3 chapters`, with the row `3,0,0`, and Bo `not seen since 1 (2 chapters)`.
- `_Chapter 3_ is coming soon!` does the same, and `**Epilogue**, she wrote.` starts an epilogue.

**3. The axis can't be read when chapters are shown by their files' names.**
- Input: book1-chapter01.txt, book1-chapter02.txt and book1-chapter03.txt, with no headings. Or
  chapter_001.txt, chapter_002.txt and chapter_002b.txt. Draw the picture.
- Right answer: ticks that tell the chapters apart. The ticket asks for "their own numbers on the axis".
- What it did: every tick reads `book1-cha…`, or `chapter_0…`, though each has 400 pixels. It's the same
  with ninety such files, and with a range of twenty.
- Names that aren't cut run into each other: with 21 chapters shown from files such as 2026-03-14.txt,
  each date overlaps the next.

### For the owner to decide

Each of these was seen, and could give a wrong count or absence with no warning. Most follow from a rule or
a limit in README.md or NOTES.md.

Folders
- Once two names have the same number, the folder goes by its names and the numbers aren't checked.
  zoe-1.txt, max-2.txt, amy-3.txt and `amy-3 copy.txt`, with no headings, are read as 3, 3, 2, 1. A copy
  such as `ch2 (1).txt` is counted beside ch2.txt.
- interlude.txt goes after every ch*.txt, and `notes v2 2027.md` is a chapter that goes there too. Either
  can make a forgotten character seem to have come back.
- 12.9.txt is read after 12.10.txt and 12.11.txt.
- A file that holds two headed chapters is one chapter. If it's the last file, nothing says so.
- Markdown front matter, such as `tags: Bo` between lines of `---`, is counted.

Headings in one file
- `Epilogue, Part 1`, `Chapter **3**`, `Chapter #4` and `Chapter: 5` join the chapter before. At the end of
  a story, nothing says so.
- README.md suggests `--heading Chapter` for lines such as `Chapter 2b`. With it, `Epilogue` joins the
  chapter before.
- Prose that's wrapped just before "Prologue. She knew" starts a chapter.

Names
- In the list, `Mira Vale: Mira, Skipper # from ch 3` takes the comment as part of the nickname, so
  "Skipper" is never found.
- "M-Mira!", "Mira-chan", and "Mira-" at the end of a line before "Tobin", count for nobody. Nor is a Korean
  name found with its particle, as 철수 in 철수는.
- "Will you come?" counts for Will. `called I` counts anyone's "I" and "Henry I", but not "I'm".
- `*Mira* Vale` is two mentions if both halves are listed, as is that name wrapped in a `>` quotation.

One more is refused, and so does no harm: a chapter that's a link to a file outside its folder. The message
is about package.stet, which won't help a writer.

### What was tried

- `--chapters`: 200 random ranges of the example with its timeline. Each CSV had the whole story's rows, and
  each band in the SVG covered just the chapters that mention its character. `1 to end` changed nothing.
  Ten wrong values were all refused, with no output. Four pictures were looked at in a browser.
- 5,000 random lists, stories, timelines and options, full of odd Unicode, quotes, hyphens and line ends.
  None crashed, and all 1,800 that were accepted gave well-formed SVG.
- Files: pipes, links, a file cut off inside a character, names that aren't UTF-8, a folder in a folder, a
  table of contents, and the program's own output as input. `-o` refused a hard link to the story.
- Size: a 46 MB story was counted in 1.5 s, and 40 characters in 5,000 chapters were drawn in 1 s. A cast
  of 1,000 in 90 chapters took 6 s, and one of 3,000 took 21 s.

## 2027-01-07, of 977d767

A second review of the same code, so the three bugs above still stand. It looked at `--heading`, the
timeline, smoothing and other scripts, and found four more. The list is again `Ann` and `Bo` unless it's
given, `/` stands for a line end, and each run has `--counts`.

### Bugs, worst first

**1. A heading in lower case is missed unless a blank line comes before it, with no warning.**
- Input: `## chapter 1 / Ann Bo / ## chapter 2 / Ann / ## chapter 3 / Ann`, with `--absence 2`.
- Right answer: three chapters, and Bo `not seen since 1 (2 chapters)`. README.md says "A heading needs no
  blank line before it", as the owner settled, and neither it nor NOTES.md makes an exception. The program
  gets this right with capitals, or with blank lines. A line that begins with `##` isn't wrapped prose.
- What it did: `4 mentions in 1 chapter`, and no long absence.
- Likewise, `## epilogue` just under a line of `---` joins the chapter before.

**2. With `--heading`, a number in bold or italics is lost, with no warning.**
- Input: a folder where zoe.md is `## **1. Storm** / Ann Bo`, max.md is `## **2. Calm** / Ann`, and amy.md
  is `## **3. Home** / Ann`. Run with `--heading "## " --absence 2`.
- Right answer: the rows 1, 2, 3, and Bo `not seen since 1 (2 chapters)`. A file "takes its number from its
  heading", and README.md's limit on Markdown excepts the marks around a heading. `## 1. Storm` and
  `## **Chapter 41**` both keep their numbers.
- What it did: the rows are amy, max, zoe, so the story is read backwards, and Bo has no long absence.
- In one file, `## **41. Storm**` and `## **42. Calm**` are shown as 1 and 2, and `--chapters 42` is
  refused. NOTES.md says that chapters keep their own numbers.
- With `--heading Episode`, the numbers in `Episode **42**`, `Episode #41` and `Episode: 41` are lost too.
  Episodes #41, #42 and #44 become 1, 2, 3, so the missing one gets no warning.

**3. A Chinese name that wraps onto the next line is missed, or counted for someone else.**
- Input: the list `张三丰 / 张三`, and the story `Chapter 1 / 张三 / 丰来了。`
- Right answer: 1 for 张三丰, and 0 for 张三. NOTES.md says that a name can wrap onto the next line, and that
  each Chinese character is a word. SPEC.md says that the longest name wins.
- What it did: 1 for 张三, and 张三丰 is `never mentioned`. A text with 1,000 uses of 张三丰 is counted
  rightly on one line. Wrapped at 35 characters, it gave him 945, and gave 张三 23.

**4. A folder that's numbered in other digits has 10 before 2, with no warning.**
- Input: 第１話.txt and 第２話.txt hold `Ann Bo`, and 第１０話.txt holds `Ann`. Run with `--absence 1`.
- Right answer: the order 1, 2, 10, with Bo not seen since the second. NOTES.md takes "a digit of any
  script" as a chapter's, and README.md says that even by names, ch2 is before ch10.
- What it did: the order is 1, 10, 2, and Bo is `absent 第１０話`, as if he had come back. ch١.txt, ch٢.txt
  and ch١٠.txt go in the same order.

### For the owner to decide

Each of these was seen, and follows from a rule or a limit in README.md or NOTES.md. None gets a warning,
except where it says so.

- **Smoothing can show the wrong person carrying the story.** In ninety chapters, give Ann 25 mentions in
  every other one, as when narrators take turns, and Bo 10 in each. Ann leads by 1,125 to 900, but her band
  has 21% of the area of his. Except in the last chapter, it's thinner than his even where she has 25 to
  his 10. With `--smooth 0` her peaks are right, and her area is 58% of his. The picture says "The thicker
  a band, the more its character is mentioned", and only NOTES.md says that a short visit is lowered.
- **A prologue can come last.** story-ch1.txt, story-ch2.txt, story-epilogue.txt and story-prologue.txt,
  each with its heading, are shown as 1, 2, Epilogue, Prologue. Only the start of a file's name moves it
  to an end, so someone who's just in the prologue seems to be in the latest chapter.
- **Numbers in letters in files' names aren't read.** With no headings, `Chapter One.txt` to
  `Chapter Five.txt` go Five, Four, One, Three, Two. `Chapter IX.txt` comes before `Chapter VIII.txt`.
- **Empty chapters count towards absences.** Empty files ch3.txt and ch4.txt, made ahead of time, leave
  someone who's in the latest chapter `not seen since 2`. And `Chapter 3` with its title `Epilogue` on the
  next line is two chapters, of which the first is empty.
- **README.md's advice to use `--heading Chapter` for `Chapter 2b` gives it another chapter's number.**
  1, 2a, 2b are shown as 1, 2, 3. With 1, 2, 2b, 3 there's a warning, but the story then has two 3s, and
  `--chapters 3` is refused.
- **`--heading` must match exactly.** With `--heading Episode`, `EPISODE 4` and an indented `Episode 3` join
  the chapter before. At the end of a story, nothing says so.
- A last `Chapter 3 the end` just under `* * *` doesn't begin a paragraph, so it isn't warned about.
- With `--heading "# "`, a title can be taken for a number. If ch1.md is headed `# 4 A.M.`, it goes after
  ch2.md and ch3.md.
- In the list, `Tom Ash, Jr.` makes "Jr." a nickname, so Tom is counted in "Bob Lee, Jr.".
- A Thai name isn't found in running text, which has no spaces, as สมชาย in สมชายไปตลาด.

### What was tried

- 2,500 random lists, wrapped stories, timelines and ranges, with overlapping and shared names, against a
  model written from the tickets. The CSV, the totals, the absences, "planned", the shared names and "away
  but mentioned" all agreed.
- About 25 ways to write headings, with and without `--heading`, and 20 ways to name a folder's files.
- Pictures, in a browser: 45 characters with right-to-left and Cyrillic names, narrators who take turns,
  and `--smooth 0` with a timeline. No name left its band or covered another. `--smooth` ran up to a million.
- Output: a write that's cut short exits with 3 and keeps the old file. A folder or a missing folder as
  `-o`, and a full standard output, also give 3. `-o` won't overwrite a story that's read as /dev/stdin.
- Size: 300 characters in 2,000 chapters, with a timeline of 4,000 lines, were counted in 3 s and drawn in
  9 s, or in 23 s with `--smooth 2000`.
