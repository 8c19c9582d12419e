# Notes

## Rules that must always hold
1. No mention is counted twice. Where names overlap, the longest one wins.
2. A name is never found inside another word.
3. A name that two characters have in the same chapter counts for nobody there, and is reported if
   that chapter is shown.
4. No band ever has negative thickness.
5. A band has no thickness anywhere in a chapter that doesn't mention its character, and has some in
   every chapter that does.
6. Every long absence is marked in all of its chapters that are shown, and nobody is marked absent
   from a chapter that mentions them.
7. Every character who's mentioned in the chapters shown has one band, and a name that's written in a
   band stays inside it.
8. "The Doctor" and "the Doctor" in the list give the same counts, and so does any other such name.
9. However a folder is ordered, each chapter is counted exactly once, and its counts stay with its
   number.
10. Every .txt or .md file in a folder that isn't hidden is either counted exactly once or named in
    the report.
11. At its thickest, the stream fills at least two thirds of the height that it spans, give or take
    rounding. Leveling it breaks neither rule 4 nor rule 5.
12. Each chapter is counted exactly as if the list held just the names that each character has in
    that chapter.
13. Saying that someone is away never changes a count or hides a long absence.
14. A chapter's counts are the same in every range that shows it.
15. A range that takes in the whole story gives the same outputs as no `--chapters` at all.
16. Smoothing never makes a whole visit thinner than its lowest count, or any of it thicker than its
    highest. A visit is a whole unbroken run of shown chapters that mention a character.
17. Bold and italics never change the number that's read from a heading.

## Other rules
Names
- A name matches as it's listed, with its first letter as a capital, or all in capitals. So "Will"
  isn't found in "will", but it is in "I WILL NOT".
- If a name's first word is "The" or "the", and another word follows, it matches with either, even
  after an opening quote. The rest keeps its case, so The Doctor isn't found in "the doctor". The
  name is shown as it was listed.
- 's, 'd, 'll, 're and 've can follow a name. Any other apostrophe between letters makes one word,
  so Don isn't found in "Don't", nor Anne in "d'Anne".
- A hyphenated compound is one word, so Anne isn't found in "Anne-Marie", and "Mira-chan" only counts
  if it's listed as a nickname. Neither Cat nor Eye is found in "Cat's-Eye".
- Curly and straight apostrophes are the same, as is a ´, ` or ′ that's typed for one. So are the two
  ways to encode an accent.
- Curly and straight double quotes are the same, including „ and ‟. A name is shown with straight
  quotes and apostrophes, however it was listed.
- Any backslashes just before an apostrophe of any kind are ignored, in the list and in the story. So
  `Chapter 4\'s end` reads on as a sentence, and isn't a heading.
- A line may end with LF, CR LF, CR or any of Unicode's other line ends, in the list or the story. A
  paragraph separator is a blank line.
- A name can wrap onto the next line, but not across a blank one. A compound can wrap at its hyphen,
  and any word at a soft hyphen. Two hyphens, a dash, a closing quote, a space after the hyphen or a
  blank line all end the word.
- "Longest" is in characters. Of two overlapping names that are as long, the first in the text wins.
- Two characters share a name in a chapter if both have it there, in any case, even as one's full
  name. A shared nickname still wins over the shorter names inside it.
- Each Chinese character and each hiragana is taken as a word, since nothing shows where words end.
- In the list, commas and colons separate names, and a line that begins with # is a comment. Listing
  a character twice is an error.
- Jr or Sr alone after a comma is refused in any case, except as the initials JR or SR, with no dot. After
  a colon it's a nickname like any other.

Chapters
- A line isn't a heading if it reads on as a sentence, as "Chapter 12 is coming soon" does. With
  `--heading` it is, unless the marker is only the start of a word, as Part is in "Party".
- A hyphen that runs straight into a word in lower case reads on too, as in "Prologue-like" and
  "Chapter 3-the end". "Prologue-The Storm" and "Chapter 3 - the end" are headings.
- With no `--heading`, a line is a heading, or is warned about, as it would be without the * and _ of bold
  and italics. A marker has to begin its line as it was given, and only the rest is read that way. So with
  `--heading Episode`, `Episode **41**` is chapter 41, and `**Episode 41**` is text.
- Marks that set a title apart still do, as in `Chapter 3 * the end`, `Chapter 3_end` and
  `**Chapter 3**The End`.
- For the warning about lines that begin like a heading, a paragraph begins at the top of the file or
  after a blank line. The warning also comes before a file is refused for having no headings.
- After a `--heading` marker, "Chapter 7" and "Prologue" keep their meanings. If the marker doesn't end
  in a word, a number in letters has to stand apart, so "## Ten: Home" is chapter 10, but "## Ten Years
  Later" and "## Liv" are titles. In one file, a heading with no number gets its place in the story,
  not counting prologues, interludes, epilogues and chapters such as 2b.
- After a marker that ends in a word, a # or a colon may come before the number. After the colon, a number
  in letters has to stand apart too, so "Episode: Ten Years Later" is a title.
- The letter of a chapter such as 2b may be any that has a case. So with `--heading 第`, 第7章 is chapter 7.
- Characters that can't be seen make no difference to a heading, so files can be joined into one even
  if each begins with a byte-order mark.
- A heading's title is counted, but its number isn't. Text before the first heading isn't counted,
  and the report says so. A file with no headings is refused.
- Chapters keep their own numbers. The report points out any that don't count up by one, as happens
  with a table of contents, and any such as 12.5 that's out of place. A prologue, an interlude or an
  epilogue is a chapter too.
- In a folder, a file's number is the one that it's shown with. Without a heading, that's the one run
  of digits in its name, unless two names have the same one. Otherwise it's shown by its name, which
  is a number in 12.5.txt but not in ch12.5.txt. A file headed "Prologue" has no number.
- Several prologue* or epilogue* files go by their names, whatever their numbers.
- The counts, the picture, the absences and the warnings about headings all follow one order.
- A folder's hidden files are ignored, and other skipped files are reported.
- A digit of any script makes a file's name look like a chapter's. With `--heading`, only a heading
  of that kind makes its text look like one.
- A .txt or .md file in the folder that isn't UTF-8, or holds a NUL, is refused even if its name doesn't
  look like a chapter's, since it may begin with a heading that can't be seen.
- `-o` refuses to overwrite the list, the timeline, the story, or any .txt or .md file in its folder
  that isn't hidden, even one that's left out.

The timeline
- It's read as the list is, with the same comments, blank lines, quotes and refusals, but may be empty.
  In the story's folder it's named in the report, and isn't a chapter.
- A `called` line takes its name from its character in every chapter that no such line gives, however
  the list capitalizes it, and even if it's their full name. Where nobody has a name, it's plain text.
- In a `called` line's chapters, the list's own spelling of that name still matches. If the list has
  Skipper and the timeline says `called SKIPPER: 3`, then "Skipper" counts in chapter 3.
- A comma in the name after `called` is refused, and isn't read as two names.
- A shared name's report and footnote give those who share it in some chapter, in the list's order, and
  just its uses in those chapters. It's spelled as the first character to have it does.
- A chapter's label may be written with or without the quotes or apostrophe that the CSV adds. One that
  has a comma or the word "to" in it is read whole, before it's tried as a list or a range. After "to",
  "end" is always the last chapter.
- Labels that differ only in case are one chapter shown twice. A range may pass over such a chapter, but
  can't begin or end with its label. A comma with no chapter beside it is refused, and the message
  quotes all of the chapters as they were given.
- Those who are away but mentioned are reported in the table's order. A use of a shared name isn't a
  mention there either.

One stretch of chapters
- `--chapters` takes one chapter or one range, by the timeline's rules for labels. The bands, the CSV,
  the totals, the table's order, shared names and "away but mentioned" go by those chapters alone.
- The timeline, the warnings about headings and those about a folder's files go by the whole story.
- So does whether an absence is long, planned or red, and its wording. Its mark stops at the edge of the
  range, where a planned one still has its bar. One that's wholly outside the range isn't reported.
- Someone whose first mention comes after the range has an empty row, with no mark.

Absences
- A long absence is 10 chapters in a row, unless `--absence` says otherwise.
- A late entrance isn't an absence. A character who's never mentioned at all is marked.
- A long absence is planned if fewer than `--absence` of its chapters are left once those in which the
  character is away are taken out. "Never mentioned" is never planned.

The picture
- Bands show mentions, not mentions per word, so a long chapter swells the stream.
- Leveling takes the same share off the stream's drift all the way across, and no more than it needs
  to, so a leveled stream may still slope. The bands' order is chosen before that.
- A chapter is only blended with others of the same visit. A band fades towards an absence over at
  most half of its visit, and doesn't fade at the picture's edge.
- The bars under the stream are unsmoothed, and each row has its own scale.
- A band that would be thinner than a hundredth of a pixel is drawn that thick, and the bands above it
  make way.
- A planned absence is a solid gray line with a bar at each end, and a footnote then says so.
- The page grows wider for a title or a footnote that wouldn't fit.
- A name that would be under 9 pixels goes outside the stream, with a line to its band. If there's no
  room there either, the color of its row identifies it.
