# Notes

## Rules that must always hold
A rule about meanings, here or below, holds for second meanings too, with the second flag.

1. The speaker's words come back, and are printed, character for character and in order.
2. Whichever lines are chosen, all that's shown of a word wraps to the next block together, and
   stays lined up. So a block, with its carets, is never split between pages, even to save paper.
3. A word whose parts and meanings differ in number is flagged.
4. A meaning stays with the part that it was written under. A missing or extra one never shifts
   the later ones over.
5. No part or meaning is lost, even if it can't be linked.
6. Notes give the same links whether their alignment counted bytes or characters. Where the two
   can't be told apart and it matters, the word is flagged.
7. The booklet stays within the page, except for a word or a page number that's too wide by itself,
   which is reported and never cut.
8. No line is left out of the booklet for its label without a report, unless that label is known.
9. Every word with a placeholder among its meanings is flagged, unless it's all punctuation.
10. The languages never mix. Nothing on a `\gn` line changes a word's parts, first meanings or first
    flag, and nothing is returned or printed as the other language's.
11. Pages lose, repeat and reorder nothing. But for blank lines and page numbers, the booklet has the
    same lines as it has with no height.
12. Every page is exactly as tall as was asked, and the numbers run from 1 with no gap.
13. No unlabeled line that follows a blank line is joined to an earlier one without a report.
14. Which counting a file favors depends only on how many of its stacks fit each best, whatever their
    order.
15. None of the eight labels is read as plain text without a report. A label counts when a space, a
    tab or the line's end follows it.
16. Every item that can't be seen has a report on its line.

## Other rules
These add to README.md, and use its terms.

### Lines and labels
- Text that isn't UTF-8 is refused with the number of its first bad line, since a guess at the
  encoding could change the speaker's words. A byte order mark at the start is ignored.
- Lines may end with LF, CR LF or CR. A blank line doesn't end a stack or a sentence.
- Only spaces and tabs separate items, or make a line blank. So a line of invisible characters isn't
  blank, and a translation of them isn't lacking.
- Labels are compared exactly, so `\TX` is unknown, and so are a backslash alone and `\dt\id`. The last
  is then reported for its `\id` too. The caller's other labels are never refused, and listing one of
  the eight changes nothing.
- A line whose label is hidden isn't reported for following a blank line, for a label in its middle or
  for an invisible item, and doesn't count as a line with an unknown label. But if it's read as having
  no label and can't run on, it's reported for that too.

### Sentences and stacks
- A sentence ends at the next `\ref` or `\id`, or at a `\tx` that follows its words and either
  translation. So sentences with no `\ref`, `\ft` or `\ftn` between them are read as one.
- Several `\ft` lines in a sentence are joined by a space, as are several `\ftn` lines, and lines that
  run on. A line with no label that can't run on is read as more words after a `\tx`, and is otherwise
  kept as a field.
- An empty `\ref`, `\ft` or `\ftn` counts in the rules for where a translation may stand. If both
  translations come first with no `\ref`, each is reported. A sentence gets at most one report for
  having a translation on both sides of its words, and one with no words gets neither kind.
- Notes with no sentences are reported, unless they're blank.
- A line of parts or meanings with no words to go under is kept as a field. An extra `\mb` or `\ge` ends
  its stack. An extra `\gn` doesn't, because of rule 10.

### Choosing a counting
- The *contenders* for a stack are the countings in which it's in columns with the least out of place.
  If it's in columns in none, they're the ones that give the most words as many meanings as parts. It's
  linked by the contender that the file favors. The contenders with the least out of place are the
  ones that *fit it best*, so in a file by itself it's linked by one of those.
- A word is flagged if another counting reads it differently, unless that one is ruled out. To be ruled
  out, it has to leave more out of place, and one of these has to hold:
  - The stack lines up exactly as it was read, and the file favors that counting over the other.
  - The stack isn't in columns in the other. As it was read, it either lines up exactly, or is in
    columns with more meanings than parts.
- When the three aligned labels differ in length, columns are tried both from the edge of the screen
  and from the end of the label. For second meanings those three are `\tx`, `\mb` and `\gn`. A stack still
  counts once for a counting. If it lines up one way and has extra meanings the other, it's only
  flagged for that if more stacks fit the other.
- A `\gn` line is compared with the parts, and each word keeps its place among those, even if it has
  none. Only in a stack with no `\mb` is it compared with the words themselves.
- For a `\gn` line, equal counts favor its own stack's counting. No screen counts bytes, so a stack that
  rules them out has its counting favored over them, whatever the counts.

### Words and flags
- Whatever starts to the left of a line's first word goes to that word.
- A word that's all punctuation needs no parts. Nor does any word of a stack that has neither parts
  nor meanings yet. A symbol, such as `+`, counts as punctuation.
- An item isn't split at its joiners. Only the ASCII ones join, so a no-break hyphen doesn't.
- A word that's out of line keeps that flag when its counting is in doubt too.
- A tab is read as moving to the next multiple of 8 columns. It flags every word of a glossed stack,
  unless it's at the end of its line, or next to the label in the same way on each line.
- If a line of a stack goes on without a label, the stack's last word that has parts is flagged.
- A tab or a break on `\ge` only gives first flags, and one on `\gn` only second flags. On `\tx` or `\mb`
  it gives both, as does doubt about which word a part belongs to.

### The booklet
- It has two spaces between words and one between parts. It leaves a gap for a missing meaning, leaves
  out a line that would be empty, and puts a translation in single quotes.
- A page may end between any two lines of a translation or a title, even just above the underline, and
  within or after the reference of a sentence that has no words.
- A story with no title, or an empty one, doesn't begin a new page.
- A line feed in a caller's own records begins a line that counts toward the page's height. If that
  makes a block too tall for any page, it runs on like a translation.
- The names for `--show` stay the same if the caller changes the labels.
- What a sentence lacks is listed in the default order of the lines. A placeholder, or a meaning with
  no part over it, counts as something on its line.
