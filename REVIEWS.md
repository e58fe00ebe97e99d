# Reviews

## 2027-01-08, after numbered pages
**No bug found.** I tried the released library through `notebook` and through C++ callers of my own:
- 15,000 paged booklets against a page model of my own, with long titles and references, tall blocks,
  and empty stories and sentences. Also heights at and beyond the limits.
- 40,000 jumbled files, with random widths, heights, countings and choices of lines. Nothing threw,
  pages lost nothing, wide lines were reported rightly, and `\gn` never changed the first language.
- Over 300,000 stacks built from known answers in the three countings, alone and within a file, with
  missing and extra meanings, missing parts and stray spaces.
- Files joined end to end, CR and CR LF, labels of unequal length, and output to a full disk.
- Eight threads with refused calls among good ones, and line feeds in a caller's own records.
- Files of up to 27 MB, and a line, word, title or translation of 300,000 items. None took over 2 s.

### For the owner to decide
README.md or NOTES.md allows each of these, but each could hurt. The worst is first.

1. **Speech can drop out of the booklet with no report, if its `\tx` is forgotten.** These notes print
   only `Kapa  amnak.`, and exit with 0, since the last line is joined to the note. With `\ft Walked.`
   in place of the note, they print `‘Walked. Muruk ranim.’`. Should a line with no label be reported
   when it follows a blank line?
   ```text
   \tx Kapa amnak.
   \nt Ask about this.

   Muruk ranim.
   ```
2. **A translation can go to the wrong sentence with no report.** If `Ran.` was written above its words
   and its `\ref` was forgotten, the first sentence gets `‘Walked. Ran.’` and the second gets nothing.
   The exit code is 0. Should a second `\ft` be reported when words with no `\ref` or translation follow?
   ```text
   \ref 1
   \tx Kapa amnak.
   \ft Walked.
   \ft Ran.
   \tx Muruk ranim.
   ```
3. **A meaning can go to the wrong part when the counting is guessed.** Both stacks below were aligned
   in bytes, and each is a file by itself. In the first, `see I` is under `pɨɨ` and `-pa` has nothing.
   It's read in characters, so `-pa` gets `I`, with no flag. A `\gn` line can do the same, even among
   sound stacks. In the second, `-SS` is under `-a` but is printed under `-ka`. That word is flagged,
   but only as having "3 parts but 2 meanings", so she isn't told that the link is a guess. Should she
   be? And should `notebook` let her give the counting, as the library does?
   ```text
   \tx pɨɨpa        \tx ŋɨŋaka
   \mb pɨɨ -pa      \mb ŋɨŋ -a -ka
   \ge see I        \ge see    -SS
   ```
4. **An old file's form feed is printed, with no report.** A line with only a form feed, after
   `\ft Walked.`, is joined to the translation, inside its quotes. So is a DOS file's closing Ctrl-Z.
   The page still has the right number of lines, but a printer that obeys the form feed would start a
   new sheet in the middle of it. Should such a line count as blank?
