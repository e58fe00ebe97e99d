# Reviews

## 2027-01-08, after numbered pages
**No bug found.** I tried the released library through `notebook` and through C++ callers of my own:
- 15,000 paged booklets against a page model of my own, with long titles and references, tall blocks,
  and empty stories and sentences. Also heights at and beyond the limits.
- 40,000 jumbled files, with random widths, heights, countings and choices of lines. Nothing threw,
  pages lost nothing, wide lines were reported rightly, and `\gn` never changed the first language.
- Over 300,000 stacks built from known answers in the three countings, alone and within a file, with
  missing and extra meanings, missing parts and stray spaces.
- Files joined end to end, CR and CR LF, labels of unequal length, and output to a full disk.
- Eight threads with refused calls among good ones, and line feeds in a caller's own records.
- Files of up to 27 MB, and a line, word, title or translation of 300,000 items. None took over 2 s.

### For the owner to decide
README.md or NOTES.md allows each of these, but each could hurt. The worst is first.

1. **Speech can drop out of the booklet with no report, if its `\tx` is forgotten.** These notes print
   only `Kapa  amnak.`, and exit with 0, since the last line is joined to the note. With `\ft Walked.`
   in place of the note, they print `‘Walked. Muruk ranim.’`. Should a line with no label be reported
   when it follows a blank line?
   ```text
   \tx Kapa amnak.
   \nt Ask about this.

   Muruk ranim.
   ```
2. **A translation can go to the wrong sentence with no report.** If `Ran.` was written above its words
   and its `\ref` was forgotten, the first sentence gets `‘Walked. Ran.’` and the second gets nothing.
   The exit code is 0. Should a second `\ft` be reported when words with no `\ref` or translation follow?
   ```text
   \ref 1
   \tx Kapa amnak.
   \ft Walked.
   \ft Ran.
   \tx Muruk ranim.
   ```
3. **A meaning can go to the wrong part when the counting is guessed.** Both stacks below were aligned
   in bytes, and each is a file by itself. In the first, `see I` is under `pɨɨ` and `-pa` has nothing.
   It's read in characters, so `-pa` gets `I`, with no flag. A `\gn` line can do the same, even among
   sound stacks. In the second, `-SS` is under `-a` but is printed under `-ka`. That word is flagged,
   but only as having "3 parts but 2 meanings", so she isn't told that the link is a guess. Should she
   be? And should `notebook` let her give the counting, as the library does?
   ```text
   \tx pɨɨpa        \tx ŋɨŋaka
   \mb pɨɨ -pa      \mb ŋɨŋ -a -ka
   \ge see I        \ge see    -SS
   ```
4. **An old file's form feed is printed, with no report.** A line with only a form feed, after
   `\ft Walked.`, is joined to the translation, inside its quotes. So is a DOS file's closing Ctrl-Z.
   The page still has the right number of lines, but a printer that obeys the form feed would start a
   new sheet in the middle of it. Should such a line count as blank?

## 2027-01-08, a second look
**Two bugs found**, both in which counting a file favors. I tried the released library through
`notebook` and callers of my own:
- The same stacks in files with different shares of bytes and characters.
- 8,000 collections built from known answers, with the caller's own labels, the aligned lines in any
  order, and wide and four-byte letters. Titles, references, translations, fields, line numbers and
  reports of counts were right, and no link was wrong without a flag.
- 80,000 files with odd Unicode, such as lone accents, joiners, emoji and control characters. Nothing
  threw. In the 40,000 that I checked further, no word changed and no line of several words was too wide.
- The example cut short at every byte, and 300,000 unknown labels, titles, stray lines or stacks.
- README.md's C++ example, the library inside a shared object, and text overwritten after the call.
- Results that are moved, kept by the thousand or freed on another thread. Memory didn't grow over
  200,000 rounds of good and refused calls.

### Bugs
Both use these sentences, each with a `\ref` line above it. C is sound and aligned in characters, and B
is sound and aligned in bytes. F is aligned in characters, with nothing under `-a` and `go PST` under `go`.
```text
C                  B                     F
\tx ŋɨŋa   go      \tx ŋɨŋa   go         \tx ŋɨŋa   go
\mb ŋɨŋ -a go      \mb ŋɨŋ -a go         \mb ŋɨŋ -a go
\ge dog -S go      \ge dog    -S go      \ge dog    go PST
```
1. **Meanings shift over with no flag, in a short file that's aligned only in characters.**
   - Input: C, C and F, in any order.
   - Right answer: both words of F are flagged, and the exit code is 1. README.md admits that a faulty
     stack can pass in a wrong counting. But NOTES.md says that its words "are still flagged if the file
     favors another counting, by which the stack just has some extra meanings", and every other stack
     here lines up in characters and not in bytes.
   - What it did: it read F in bytes, so `-a` got the next word's `go`, and `go` got only `PST`. There
     was no flag or report, and the exit code was 0. With a third C, F is flagged.
2. **A file that's mostly in characters is read as favoring bytes.**
   - Input: C three times, and B twice.
   - Right answer: no report, and exit code 0. Every stack is sound, and NOTES.md only flags C if the
     file favors another counting.
   - What it did: it flagged all six words of the Cs `unclear_columns`, and exited with 1. Sixty Cs with
     30 Bs get no report, and with 31 Bs they get 120.
   - Links change too. NOTES.md links a tie by the counting "that the rest of the file favors". So if
     this stack follows those five, `cc` should go to `b`, as it does after the three Cs alone. It went
     to `ŋŋŋ`, though with a flag. A plain ASCII stack in such a file is also said to be in bytes.
     ```text
     \tx ŋŋŋ b
     \mb aaa cc b
     \ge AAA CC B
     ```

### For the owner to decide
README.md and NOTES.md allow each of these, but each could hurt. None gets a report. The worst is first.

1. **If a whole `\tx` line is missing, its parts can go under the sentence before**, if that one isn't
   glossed yet. These notes print `ol i go` under `em i kam`, with `‘He came. They went.’`. Should parts
   that stand between two `\ft` lines be reported?
   ```text
   \ref 1
   \tx em i kam
   \ft He came.

   \mb ol i go
   \ge 3P P go
   \ft They went.
   ```
2. **A no-break space counts as a meaning**, and text that's pasted from mail may have them. In
   README.md's first example, one under the hyphen of `-da` takes away the flag from `pɨŋdaŋak`, though
   the booklet still shows a gap. Likewise a `\ftn` with only that prints `‘ ’`, and `--show ftn` doesn't
   list it as lacking. Should an item that can't be seen be reported?
3. **A label in the middle of a line is read as text.** If a file with no final line ending is joined
   to the next, `\dt 07/Jan/2027\id Two` drops the title from the booklet, and the stories run together.
   A `\tx` that follows a note after a word processor's soft return (U+000B or U+2028) drops out too.
   Should one of the eight labels be reported there?
4. **A field above its words goes to the sentence before, if there's no `\ref`.** With `sp` listed, and
   `\sp Anna` and `\sp Ben` each above a translated sentence, Anna's sentence comes back with the field
   `Ben`, and Ben's with none. Should README.md say that a field may come first only after a `\ref`?
