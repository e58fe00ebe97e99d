// Lays words out in blocks of aligned lines, for a fixed-width font.

import ./columns { Counting, without_blanks }
import ./words { Part, Word }
import ./wrapping { PageWidth, Run, break_into_runs, covers }

// Some whole words, each over its parts and their meanings. No line ends with a space, and one
// that has nothing on it is empty.
pub data Block {
  // The block has the words from this index up to but not including `end_word`.
  first_word: Size,
  end_word: Size,
  words: Text,
  parts: Text,
  meanings: Text,
  // Carets under each flagged word, for proofreading.
  marks: Text,
}

// Words are further apart than the parts of one word, so that a reader sees which go together.
const word_gap = 2
const part_gap = 1

// Wraps words into blocks that are at most `page` columns wide. A word that's wider than that, with
// its parts and meanings, gets a block to itself and isn't cut.
export fn wrap_words(words: [Word], page: PageWidth) -> List<Block> {
  claim covers(result.map(block => Run { from: block.first_word, to: block.end_word }), words.size)
  claim every block in result { block.shows_own_share(words) }

  widths = words.map(word => word_width(word))
  break_into_runs(widths, word_gap, page).map(run => Block.of(words, widths, run))
}

// Apart from blanks, the block's lines hold its own words, parts and meanings, and nothing else.
spec fn Block.shows_own_share(self, words: [Word]) -> Bool {
  if not @first_word <= @end_word <= words.size { return false }
  own = words[@first_word..@end_word]
  without_blanks(@words.bytes) == own.flat_map(word => without_blanks(word.text.bytes))
    and without_blanks(@parts.bytes) == own.flat_map(word => ink_of_parts(word.parts))
    and without_blanks(@meanings.bytes) == own.flat_map(word => ink_of_meanings(word))
}

// A text's ink is all of it but the blanks.
spec fn ink_of(texts: [Text]) -> [u8] { texts.flat_map(text => without_blanks(text.bytes)) }

spec fn ink_of_parts(parts: [Part]) -> [u8] {
  parts.flat_map(part => without_blanks(part.text.bytes))
}

spec fn ink_of_meanings(word: Word) -> [u8] {
  ink_of(word.unlinked_meanings) + word.parts.flat_map(part => ink_of(part.meanings))
}

fn Block.of(words: [Word], widths: [Size], run: Run) -> Block {
  require run.from <= run.to <= words.size, widths.size == words.size
  claim result.first_word == run.from and result.end_word == run.to
  claim result.shows_own_share(words)

  var lines = Lines {}, column = 0
  for at in run.from..run.to {
    lines.add(words[at], column, widths[at])
    column += widths[at] + word_gap
  }

  Block {
    first_word: run.from,
    end_word: run.to,
    words: lines.words.text,
    parts: lines.parts.text,
    meanings: lines.meanings.text,
    marks: lines.marks.text,
  }
}

fn width_of(text: Str) -> Size { Counting.visible_characters.width(text) }

// The columns that some meanings take, with the gap after each.
fn meanings_span(meanings: [Text]) -> Int { meanings.sum(meaning => width_of(meaning) + part_gap) }

fn part_span(part: Part) -> Int {
  max(width_of(part.text) + part_gap, meanings_span(part.meanings))
}

fn word_width(word: Word) -> Size {
  max(
    width_of(word.text),
    meanings_span(word.unlinked_meanings) + word.parts.sum(part_span) - part_gap,
  )
}

type Lines { words: Row = Row {}, parts: Row = Row {}, meanings: Row = Row {}, marks: Row = Row {} }

fn Lines.add(edit self, word: Word, first_column: Int, width: Int) {
  claim @words.ink() == (old @words).ink() + without_blanks(word.text.bytes)
  claim @parts.ink() == (old @parts).ink() + ink_of_parts(word.parts)
  claim @meanings.ink() == (old @meanings).ink() + ink_of_meanings(word)

  @words.put(first_column, word.text)
  if word.flag is not none { @marks.put(first_column, "^".repeat(width)) }

  // Meanings that have no part come first, under a gap.
  @meanings.put_all(first_column, word.unlinked_meanings)
  var column = first_column + meanings_span(word.unlinked_meanings)
  for part in word.parts {
    @parts.put(column, part.text)
    @meanings.put_all(column, part.meanings)
    column += part_span(part)
  }
}

type Row { text: Text = "", width: Int = 0 }

spec fn Row.ink(self) -> [u8] { without_blanks(@text.bytes) }

fn Row.put(edit self, column: Int, item: Str) {
  claim @ink() == (old self).ink() + without_blanks(item.bytes)

  if item.is_empty() { return }
  @text.add(" ".repeat(column - @width))
  @text.add(item)
  @width = column + width_of(item)
}

fn Row.put_all(edit self, first_column: Int, items: [Text]) {
  claim @ink() == (old self).ink() + ink_of(items)

  var column = first_column
  for item in items {
    @put(column, item)
    column += width_of(item) + part_gap
  }
}
