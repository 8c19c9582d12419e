# Notes

## Rules that must always hold
1. No mention is counted twice. Where names overlap, the longest one wins.
2. A name is never found inside another word.
3. A name that two characters have in the same chapter counts for nobody there, and is reported if
   that chapter is shown.
4. "The Doctor" and "the Doctor" in the list give the same counts, and so does any other such name.
5. Each chapter is counted exactly as if the list held just the names that each character has in
   that chapter.
6. Bold and italics never change the number that's read from a heading.
7. Every .txt or .md file in a folder that isn't hidden is either counted exactly once or named in
   the report. However the folder is ordered, a chapter's counts stay with its number.
8. A chapter's counts are the same in every range that shows it, and a range that takes in the whole
   story gives the same outputs as no `--chapters` at all.
9. Every long absence is marked in all of its chapters that are shown, and nobody is marked absent
   from a chapter that mentions them.
10. Saying that someone is away never changes a count or hides a long absence.
11. Every character who's mentioned in the chapters shown has one band, and a name that's written in a
    band stays inside it.
12. However it's smoothed or leveled, a band never has negative thickness. It has none anywhere in a
    chapter that doesn't mention its character, and has some in every chapter that does.
13. Smoothing never makes a whole visit thinner than its lowest count, or any of it thicker than its
    highest. A visit is a whole unbroken run of shown chapters that mention a character.
14. At its thickest, the stream fills at least two thirds of the height that it spans, give or take
    rounding.

## Other rules
Names
- A name matches as it's listed, with its first letter as a capital, or all in capitals. So Will is
  found in "I WILL NOT".
- If a name's first word is "The" or "the", and another word follows, it matches with either, even
  after an opening quote. The rest keeps its case, so The Doctor isn't found in "the doctor". The
  name is shown as it was listed.
- 's, 'd, 'll, 're and 've can follow a name. Any other apostrophe between letters makes one word,
  so Don isn't found in "Don't", nor Anne in "d'Anne".
- A hyphenated compound is one word, so Anne isn't found in "Anne-Marie", and "Mira-chan" only counts
  if it's listed as a nickname. Neither Cat nor Eye is found in "Cat's-Eye".
- Each Chinese character and each hiragana is taken as a word, since nothing shows where words end.
- A name can wrap onto the next line, but not across a blank one. Any word can wrap at a soft hyphen.
  Two hyphens, a dash, a closing quote, a space after a hyphen or a blank line all end the word.
- A name's length is counted in characters, and not in words or bytes.
- Two characters share a name in a chapter if both have it there, in any case, even as one's full
  name. A shared nickname still wins over the shorter names inside it.
- A shared name's report and footnote give those who share it in the list's order, and spell it as the
  first character to have it does.
- In the list, colons separate names as commas do. Listing a character twice is an error.
- Jr or Sr alone after a comma is refused in any case, except as the initials JR or SR, with no dot. After
  a colon it's a nickname like any other.

Text, in the list, the timeline and the story
- A ´, ` or ′ is taken as an apostrophe, and „ or ‟ as a double quote. The two ways to encode an accent are
  the same. A name is shown with straight quotes and apostrophes, however it was listed.
- Any backslashes just before an apostrophe of any kind are ignored. So T'Pol is found in `T\'Pol`, and
  `Chapter 4\'s end` reads on as a sentence.
- A line may end with LF, CR LF, CR or any of Unicode's other line ends. A paragraph separator is a blank
  line.

Headings
- With no `--heading`, a line isn't a heading if it reads on as a sentence, as "Prologue-like dreams" does
  by running a hyphen straight into a word in lower case. "Prologue-The Storm" and "Chapter 3 - the end"
  are headings. With a marker, a line that reads on is still a heading, unless the marker is only the
  start of a word, as Part is in "Party".
- Wherever bold and italics make no difference, a * or _ that sets a title apart still does that, as in
  `Chapter 3 * the end`, `Chapter 3_end` and `**Chapter 3**The End`.
- The warning about lines that begin like a heading reads them without bold and italics too. For it, a
  paragraph begins at the top of the file or after a blank line. It also comes before a file is refused
  for having no headings.
- After a marker, "Chapter 7" and "Prologue" keep their meanings. After a marker that doesn't end in a
  word, or after a word and a colon, a number in letters has to stand apart. So "## Ten: Home" is chapter
  10, but "## Ten Years Later", "## Liv" and "Episode: Ten Years Later" are titles.
- A heading's place in the story doesn't count prologues, interludes, epilogues and chapters such as 2b.
- The letter of a chapter such as 2b may be any that has a case. So with `--heading 第`, 第7章 is chapter 7.
- Characters that can't be seen make no difference to a heading, so files can be joined into one even
  if each begins with a byte-order mark.
- A heading's title is counted, but its number isn't. Text before the first heading isn't counted,
  and the report says so. A story in one file is refused if it has no headings.
- Chapters keep their own numbers. The report points out any that don't count up by one, as happens
  with a table of contents, and any such as 12.5 that's out of place. A prologue, an interlude or an
  epilogue is a chapter too.

Folders
- A file's number is the one that it's shown with. Without a heading, that's the one run of digits in its
  name, unless two names have the same one. Otherwise it's shown by its name, which is a number in
  12.5.txt but not in ch12.5.txt. A file headed "Prologue" has no number.
- Several prologue* or epilogue* files go by their names, whatever their numbers.
- The counts, the picture, the absences and the warnings about headings all follow one order.
- Hidden files are ignored. Any other file that's skipped is named in the report, as a timeline in the
  story's folder is.
- A digit of any script makes a file's name look like a chapter's. With `--heading`, only a heading
  of that kind makes its text look like one.
- A .txt or .md file that isn't UTF-8, or holds a NUL, is refused even if its name doesn't look like a
  chapter's, since it may begin with a heading that can't be seen.
- `-o` counts every .txt or .md file in the folder that isn't hidden as an input, even one that's left out.

Timelines and ranges
- A timeline may be empty, though a list may not.
- A `called` line takes its name from its character in the other chapters however the list capitalizes
  it. In the line's own chapters, the list's spelling still matches. If the list has Skipper and the
  timeline says `called SKIPPER: 3`, then "Skipper" counts in chapter 3.
- A chapter's label may be written with or without the quotes or apostrophe that the CSV adds. One that
  has a comma or the word "to" in it is read whole, before it's tried as a list or a range. After "to",
  "end" is always the last chapter.
- Labels that differ only in case are one chapter shown twice.
- A comma with no chapter beside it is refused, and the message quotes all of the chapters as they were
  given.
- Those who are away but mentioned are reported in the table's order. A use of a shared name isn't a
  mention there either.
- Whether an absence is planned or red goes by the whole story. A planned one still has its bar at the
  edge of a range.

The picture
- Bands show mentions, not mentions per word, so a long chapter swells the stream.
- Leveling takes the same share off the stream's drift all the way across, so a leveled stream may still
  slope.
- A band fades towards an absence over at most half of its visit, and doesn't fade at the picture's edge.
- A band that would be thinner than a hundredth of a pixel is drawn that thick, and the bands above it
  make way.
- A name that would be under 9 pixels goes outside the stream, with a line to its band. If there's no
  room there either, the color of its row identifies it.
- The bars under the stream are unsmoothed, and each row has its own scale.
- If there's a planned absence, a footnote explains its mark.
- The page grows wider for a title or a footnote that wouldn't fit.
