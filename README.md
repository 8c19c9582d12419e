# Who Carries the Story

`carries` counts how often each character is mentioned in each chapter of a serial, and draws the
counts as a streamgraph in SVG. Each name is written in the roomiest part of its band. Under the
stream, a row for each character spells out their long absences, in red if they haven't come back.

## Running it

Build it, and try it on a made-up serial of ninety chapters:

    stet build -o tmp/carries
    python3 example/make_story.py > tmp/story.txt
    tmp/carries example/names.txt tmp/story.txt -o tmp/story.svg

The first file lists a character on each line, with any nicknames. Only what's listed is counted, so
list first names too:

    Mira Vale: Mira, Skipper, the Captain
    Pip

Case matters, so Will isn't found in "will". But `The Doctor` is also found in "the Doctor".

The story is a UTF-8 text file with headings such as `Chapter 12`, `## CHAPTER XII: The Storm`,
`Chapter Twelve` or `Prologue`. It can also be a folder with a .txt or .md file for each chapter.

A file in a folder takes its number from its heading, or else from its name, and the chapters go in
order of their numbers. Files whose names begin with "prologue" come first, and "epilogue" last. If
any other file has no number, as an interlude doesn't, or two have the same one, the numbers can't
settle it. The whole folder then goes in order of its file names, with ch2 before ch10, and still
with the prologue first and the epilogue last. A story in one file is never reordered.

| Option | What it does |
|-|-|
| `-o FILE` | Saves the output instead of printing it. |
| `--absence N` | Marks absences of N chapters or more. The default is 10. |
| `--smooth N` | Blends each chapter with N on each side. The default is 2. |
| `--title TEXT` | Sets the picture's title. |
| `--heading TEXT` | Takes the lines that begin with TEXT as the headings, as in `--heading Episode`. |
| `--counts` | Writes the counts as CSV instead of the picture. |

A report goes to standard error, with each character's totals and absences, and any nickname that
wasn't counted because it's shared. The exit code is 2 for input that can't be used, and 3 if the
output can't be written. [NOTES.md](NOTES.md) has the finer rules of matching.

## What's proved, and what's only tested

Proved, for every input on which these steps finish:
- Sorting a folder's chapters by number neither drops nor repeats one, and each keeps its text and its
  number. The sort leaves their numbers rising if each has its own, and otherwise moves nothing.
- Of the matches found in a chapter, no two that are kept share a word, and one is only dropped for
  an overlapping one that's at least as long.
- A character's count for a chapter is exactly the kept matches of names that are theirs alone, so a
  shared nickname counts for nobody.
- A smoothed band is never negative. It's zero across the whole of a chapter with no mentions, and
  above zero inside every other chapter.
- Reordering neither drops nor repeats a band, and stacking keeps each one's thickness, with no gaps
  or overlaps.
- The absences found in a character's counts are all of the long ones, and no others.

Only tested:
- Reading the list of names and the chapters, telling which nicknames are shared and reporting them,
  and finding the matches, which includes never finding a name inside another word.
- Listing a folder's files, working out each one's number, and keeping the prologue first and the
  epilogue last.
- That the baseline wobbles least for its order, and that in a small cast no one band could be moved
  to a calmer place. The order comes from a search, and may not be the best of all.
- Passing the results from step to step, and all of the drawing: scaling to pixels, keeping names
  inside their bands, and marking the absences.

Overflow and indexes are checked as it runs.
