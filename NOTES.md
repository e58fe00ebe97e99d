# Notes

## Open questions
- **Which labels do her files use?** The spec names none. The defaults are those of SIL's Toolbox
  (`\id`, `\ref`, `\tx`, `\mb`, `\ge`, `\ft`), and the caller can give others.
- **Are all of her files UTF-8?** A file in an older encoding is refused with the number of its
  first bad line, since a guess at the encoding could change the speaker's words.
- **Does a hyphen inside a meaning join two meanings?** It does here, as in the Leipzig glossing
  rules. So `mi-pela` over `1PL` is flagged, but so is `tambu` over `in-law`, unless she writes
  `in.law`.

## Rules that must always hold
1. The speaker's words come back, and are printed, character for character and in order.
2. A word, its parts and their meanings always wrap to the next block together, and stay lined up.
3. A word whose parts and meanings differ in number is flagged.
4. A meaning stays with the part that it was written under. A missing or extra one never shifts
   the later ones over.
5. No part or meaning is lost, even if it can't be linked.
6. Notes give the same links whether their alignment counted bytes or characters. Where the two
   can't be told apart and it matters, the word is flagged.
7. The booklet stays within the page, except for a word that's too wide by itself, which is
   reported and never cut.
