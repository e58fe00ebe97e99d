# Notes

## Open questions
- Should a second `\ft` or `\ftn` be reported when a blank line is above it? It's joined to the
  sentence's first one, but it has its label, so rule 13 is taken not to cover it.
- Should a label in the middle of a line be reported when an invisible character follows it? The ticket
  only names a space, a tab and the line's end, so rule 15 is taken not to cover it.
- Should a joiner and a no-break space together be a placeholder, as `-??` is? The ticket only names
  whole items, so that's still a meaning, with no flag or report.

## Rules that must always hold
A rule about meanings, here or below, holds for second meanings too, with the second flag.

1. The speaker's words come back, and are printed, character for character and in order.
2. Whichever lines are chosen, all that's shown of a word wraps to the next block together, and
   stays lined up. So a block, with its carets, is never split between pages, even to save paper.
3. A word whose parts and meanings differ in number is flagged.
4. A meaning stays with the part that it was written under. A missing or extra one never shifts
   the later ones over.
5. No part or meaning is lost, even if it can't be linked.
6. Notes give the same links whether their alignment counted bytes or characters. Where the two
   can't be told apart and it matters, the word is flagged.
7. The booklet stays within the page, except for a word or a page number that's too wide by itself,
   which is reported and never cut.
8. No line is left out of the booklet for its label without a report, unless that label is known.
9. Every word with a placeholder among its meanings is flagged, unless it's all punctuation.
10. The languages never mix. Nothing on a `\gn` line changes a word's parts, first meanings or first
    flag, and nothing is returned or printed as the other language's.
11. Pages lose, repeat and reorder nothing. But for blank lines and page numbers, the booklet has the
    same lines as it has with no height.
12. Every page is exactly as tall as was asked, and the numbers run from 1 with no gap.
13. No unlabeled line that follows a blank line is joined to an earlier one without a report.
14. Which counting a file favors depends only on how many of its stacks fit each best, whatever their
    order.
15. None of the eight labels is read as plain text without a report.
16. Every item that can't be seen has a report on its line.

## Other rules
- Text that isn't UTF-8 is refused with the number of its first bad line, since a guess at the
  encoding could change the speaker's words.
- If two countings fit a stack equally well, it's linked by the one that the rest of the file
  favors. A file may be aligned in more than one way, so the words that they'd link differently are
  flagged all the same, unless the caller gives the counting.
- A stack counts for the countings that it could be linked by in a file by itself. Those are the ones
  in which it's in columns, or else that give the most words as many meanings as parts, and among them
  the ones with the least out of place.
- A stack that fits no counting is linked by the one that gives the most words as many meanings as
  parts, and then by the file's. Words that another counting reads differently are flagged. So are
  they in a stack that has an extra meaning, but no more meanings than parts.
- A word that's out of line keeps that flag when its counting is in doubt too.
- When the three aligned labels differ in length, columns are tried both from the edge of the screen
  and from the end of the label. For second meanings those three are `\tx`, `\mb` and `\gn`. A stack still
  counts once for a counting. If it lines up one way and has extra meanings the other, it's only
  flagged for that if more stacks fit the other.
- A `\gn` line is compared with the parts, and each word keeps its place among those, even if it has
  none. Only in a stack with no `\mb` is it compared with the words themselves.
- For a `\gn` line, the file favors the counting that its `\gn` lines fit best, and then the stack's
  own. So equal counts don't flag one that lines up in its stack's counting. No screen counts bytes,
  so they're never favored over that of a stack that rules them out.
- If it can't be told which word a part belongs to, the words get both flags.
- Only spaces and tabs separate items. A tab is read as moving to the next multiple of 8 columns.
  It flags every word of a glossed stack, unless it's at the end of its line, or next to the label in
  the same way on each line.
- If a line of a stack goes on without a label, the stack's last word that has parts is flagged.
- A tab or a break on `\ge` only gives first flags, and one on `\gn` only second flags. On `\tx` or
  `\mb` it gives both.
- A line with an invisible character in or before its label is read as it stands, and reported. It
  doesn't count as a line with an unknown label. Nor is it reported for following a blank line, for a
  label in its middle or for an invisible item.
- A line of nothing but invisible characters isn't blank, and nor is a translation of them lacking.
  A meaning with anything visible in it, even just a joiner, isn't an invisible item.
- A label that runs into one of the eight, as in `\dt\id Two`, is reported both for that and as unknown.
- Labels are compared exactly, so `\TX` is unknown, and so is a backslash alone. The caller's other
  labels are never refused, and listing one of the eight changes nothing.
- A part or a meaning with a joiner inside it counts as two, but the item isn't split. Only the ASCII
  `-`, `=` and `~` join, so a no-break hyphen doesn't.
- A word that's all punctuation needs no parts. Nor does any word of a stack that has neither parts
  nor meanings yet. A symbol, such as `+`, counts as punctuation.
- Whatever starts to the left of a line's first word goes to that word.
- A sentence ends at the next `\ref` or `\id`, or at a `\tx` that follows its words and either
  translation. So sentences with no `\ref`, `\ft` or `\ftn` between them are read as one.
- An empty `\ref` lets a translation come first, and an empty `\ft` that comes first without one is
  reported. A translation whose sentence has no words is only reported for that.
- If both translations come first with no `\ref`, each is reported. A sentence gets at most one
  report for having a translation label on both sides of its words, and an empty line counts.
- Several `\ft` lines in a sentence are joined by a space, as are several `\ftn` lines. So is a line
  with no label that follows a title, a translation or a field, even after a blank line. Any other
  line with no label is kept and reported.
- A line of parts or meanings with no words to go under is kept as a field, and reported. An extra
  `\mb` or `\ge` ends its stack. An extra `\gn` doesn't, because of rule 10.
- A sentence with no words is reported, and so are notes with no sentences, unless they're blank.
- Lines may end with LF, CR LF or CR. A line is blank if it has nothing but spaces and tabs, and a
  blank line doesn't end a stack or a sentence. A byte order mark at the start is ignored.
- The booklet has two spaces between words and one between parts. It leaves a gap for a missing
  meaning, leaves out a line that would be empty, and puts a translation in single quotes.
- A page may end between any two lines of a translation or a title, even just above the underline.
  It may end within or after a reference only if the sentence has no words, or if no page could hold
  the whole reference and the first block.
- A story with no title, or an empty one, doesn't begin a new page.
- A line feed in a caller's own records begins a line that counts toward the page's height. If that
  makes a block too tall for any page, it runs on like a translation.
- The names for `--show` stay the same if the caller changes the labels.
- What a sentence lacks is listed in the default order of the lines. A placeholder, or a meaning with
  no part over it, counts as something on its line.
