# Notes

## Open questions
- **Is a hyphenated compound "another word"?** Taken as yes, so Anne isn't found in "Anne-Marie".
  The price is that "Mira-chan" only counts if it's listed as a nickname.
- **How long is a long absence?** Taken as 10 chapters in a row, which `--absence` changes.
- **Is the time before a character's first mention an absence?** Taken as no, since nobody has
  forgotten them yet. A character who's never mentioned at all is marked.

## Rules that must always hold
1. No mention is counted twice. Where names overlap, the longest one wins.
2. A name is never found inside another word.
3. A nickname that two characters share is reported, and counts for nobody.
4. No band ever has negative thickness.
5. A band has no thickness anywhere in a chapter that doesn't mention its character, and has some in
   every chapter that does.
6. Every long absence is marked, and nobody is marked absent from a chapter that mentions them.
7. Every character who's mentioned has one band, and a name that's written in a band stays inside it.
