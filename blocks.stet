// Lays words out in blocks of aligned lines, for a fixed-width font.

part proofs/blocks

import ./choices { LineChoice, ShownRows }
import ./columns { Counting, Item, end_column, is_item, items_on, one_more_item, without_blanks }
import ./placement { Placement }
import ./typesetting {
  are_items, fits, full_width, is_well_formed, item_at, meanings_at, meanings_of_word, parts_at,
  parts_of_word, room_for_meanings, room_for_part, room_for_parts, room_for_texts,
  room_for_unlinked, room_for_words, texts_at, typeset, typeset_reads_back, visible_width,
}
import ./words { Language, Part, Word }
import ./wrapping { PageWidth, Run, break_into_runs, covers }

// Some whole words, each over its parts and their meanings. No line ends with a space, and one
// that has nothing on it is empty.
pub data Block {
  // The block has the words from this index up to but not including `end_word`.
  first_word: Size,
  end_word: Size,
  words: Text,
  parts: Text,
  meanings: Text,
  // Carets under each word that has either flag, for proofreading.
  marks: Text,
  second_meanings: Text,
}

// Words are further apart than the parts of one word, so that a reader sees which go together.
const word_gap = 2
const part_gap = 1

// Wraps words into blocks that are at most `page` columns wide. A word that's wider than that, with
// its parts and meanings, gets a block to itself and isn't cut. With no choice, every line is
// shown. One that isn't shown is empty, and takes no room.
export fn wrap_words(words: [Word], page: PageWidth, choice: LineChoice? = none) -> List<Block> {
  spec rows = ShownRows.of(choice)
  claim covers(result.map(block => Run { from: block.first_word, to: block.end_word }), words.size)
  claim every block in result { block.shows_own_share(words, rows) }
  claim if words.all(word => is_well_formed(word)) {
    every block in result {
      block.is_lined_up(words, rows) and block.fits_or_has_one_word(page)
    }
  }

  shown = ShownRows.of(choice)
  widths = words.map(word => word_width(word, shown))
  runs = break_into_runs(widths, word_gap, page)
  prove every run in runs {
    run.to == run.from + 1 or room_for_words(words[run.from..run.to], shown) - 2 <= page
  } by {
    room_is_sum_of_widths(words[run.from..run.to], widths[run.from..run.to], shown)
  }

  runs.map(run => Block.of(words, widths, run, shown))
}

spec fn visible_items(line: [u8]) -> [Item] { items_on(line, 0, :visible_characters) }

// What someone sees on the block's lines, and where.
spec fn Block.placement(self, language: Language) -> Placement {
  Placement {
    words: visible_items(@words.bytes),
    parts: visible_items(@parts.bytes),
    meanings: visible_items(
      if language is :first { @meanings.bytes } else { @second_meanings.bytes }
    ),
  }
}

// Each item is whole and in its proper column, so that read by columns, the block gives its own
// words back, with each meaning under its own part, if both are shown.
spec fn Block.is_lined_up(self, words: [Word], shown: ShownRows) -> Bool {
  if not @first_word <= @end_word <= words.size { return false }
  own = words[@first_word..@end_word]
  every language: Language {
    @placement(language) == typeset(own, language, shown)
      and (not shown.parts
        or not shown.has_meanings_in(language)
        or @placement(language).is_linked_as(own, language))
  }
}

spec fn Block.fits_or_has_one_word(self, page: Int) -> Bool {
  @end_word == @first_word + 1 or every language: Language { fits(@placement(language), page) }
}

// Apart from blanks, the block's lines hold its own words, parts and meanings, and nothing else.
// A line that isn't shown holds nothing.
spec fn Block.shows_own_share(self, words: [Word], shown: ShownRows) -> Bool {
  if not @first_word <= @end_word <= words.size { return false }
  own = words[@first_word..@end_word]
  without_blanks(@words.bytes) == own.flat_map(word => without_blanks(word.text.bytes))
    and holds(@parts.bytes, own.flat_map(word => ink_of_parts(word.parts)), shown.parts)
    and holds(@meanings.bytes, own.flat_map(word => ink_of_meanings(word, :first)), shown.meanings)
    and holds(
      @second_meanings.bytes,
      own.flat_map(word => ink_of_meanings(word, :second)),
      shown.second_meanings,
    )
}

spec fn holds(line: [u8], ink: [u8], is_shown: Bool) -> Bool {
  if is_shown { without_blanks(line) == ink } else { line.size == 0 }
}

// A text's ink is all of it but the blanks.
spec fn ink_of(texts: [Text]) -> [u8] { texts.flat_map(text => without_blanks(text.bytes)) }

spec fn ink_of_parts(parts: [Part]) -> [u8] {
  parts.flat_map(part => without_blanks(part.text.bytes))
}

spec fn ink_of_meanings(word: Word, language: Language) -> [u8] {
  ink_of(word.unlinked_in(language)) + ink_under_parts(word.parts, language)
}

spec fn ink_under_parts(parts: [Part], language: Language) -> [u8] {
  parts.flat_map(part => ink_of(part.meanings_in(language)))
}

fn Block.of(words: [Word], widths: [Size], run: Run, shown: ShownRows) -> Block {
  require run.from <= run.to <= words.size, widths.size == words.size
  proved require every at, word in words { widths[at] == full_width(word, shown) }
  spec are_well_formed = words.all(word => is_well_formed(word))
  claim result.first_word == run.from and result.end_word == run.to
  claim result.shows_own_share(words, shown)
  claim if are_well_formed { result.is_lined_up(words, shown) }

  var lines = Lines {}, column = 0
  for at in run.from..run.to {
    invariant column == room_for_words(words[run.from..at], shown)
    invariant if are_well_formed {
      lines.is_clear_at(column)
        and lines.placement(:first) == typeset(words[run.from..at], :first, shown)
        and lines.placement(:second) == typeset(words[run.from..at], :second, shown)
    }

    lines.add(words[at], column, widths[at], shown)
    column += widths[at] + word_gap
  }

  // Each language that's shown under the parts can be read back by its columns.
  proof if shown.parts {
    if shown.meanings { typeset_reads_back(words[run.from..run.to], :first, shown) }
    if shown.second_meanings { typeset_reads_back(words[run.from..run.to], :second, shown) }
  }

  Block {
    first_word: run.from,
    end_word: run.to,
    words: lines.words.text,
    parts: lines.parts.text,
    meanings: lines.meanings.first.text,
    marks: lines.marks.text,
    second_meanings: lines.meanings.second.text,
  }
}

fn width_of(text: Str) -> Size {
  claim result == visible_width(text.bytes)

  Counting.visible_characters.width(text)
}

// The columns that some meanings take, with the gap after each.
fn meanings_span(meanings: [Text]) -> Int {
  claim result == room_for_texts(meanings)

  meanings.sum(meaning => width_of(meaning) + part_gap)
}

// The same, for meanings in both languages that start in one column.
fn stacked_span(firsts: [Text], seconds: [Text], shown: ShownRows) -> Int {
  claim result == room_for_meanings(firsts, seconds, shown)

  max(
    if shown.meanings { meanings_span(firsts) } else { 0 },
    if shown.second_meanings { meanings_span(seconds) } else { 0 },
  )
}

fn part_span(part: Part, shown: ShownRows) -> Int {
  claim result == room_for_part(part, shown)

  max(
    if shown.parts { width_of(part.text) + part_gap } else { 0 },
    stacked_span(part.meanings, part.second_meanings, shown),
  )
}

// Meanings that have no part come first, under a gap.
fn unlinked_span(word: Word, shown: ShownRows) -> Int {
  claim result == room_for_unlinked(word, shown)

  stacked_span(word.unlinked_meanings, word.unlinked_second_meanings, shown)
}

fn word_width(word: Word, shown: ShownRows) -> Size {
  claim result == full_width(word, shown)

  // There's room for a caret under every word.
  claim result >= 1

  max(
    max(1, width_of(word.text)),
    unlinked_span(word, shown) + word.parts.sum(part => part_span(part, shown)) - part_gap,
  )
}

type Lines {
  words: Row = Row {},
  parts: Row = Row {},
  meanings: MeaningRows = MeaningRows {},
  marks: Row = Row {},
}

fn Lines.add(edit self, word: Word, first_column: Int, width: Int, shown: ShownRows) {
  claim @words.ink() == (old @words).ink() + without_blanks(word.text.bytes)
  claim @parts.gains(old @parts, ink_of_parts(word.parts), shown.parts)
  claim every language: Language {
    @meanings.row(language).gains(
      (old @meanings).row(language),
      ink_of_meanings(word, language),
      shown.has_meanings_in(language),
    )
  }

  spec is_ready = (old self).is_clear_at(first_column) and is_well_formed(word)
  claim if is_ready {
    @is_clear_at(first_column + full_width(word, shown) + word_gap)
  }

  claim if is_ready {
    @words.items() == (old @words).items() + [item_at(word.text.bytes, first_column)]
  }

  claim if is_ready and shown.parts {
    @parts.items() == (old @parts).items() + parts_of_word(word, first_column, shown)
  }

  claim every language: Language {
    if is_ready and shown.has_meanings_in(language) {
      @meanings.items(language)
        == (old @meanings).items(language) + meanings_of_word(word, first_column, language, shown)
    }
  }

  @words.put(first_column, word.text)
  if word.flag is not none or word.second_flag is not none {
    @marks.put(first_column, "^".repeat(width))
  }

  @meanings.put(first_column, word.unlinked_meanings, word.unlinked_second_meanings, shown)

  var column = first_column + unlinked_span(word, shown)
  spec start = column
  spec earlier = @meanings
  for at, part in word.parts {
    invariant column == start + room_for_parts(word.parts[..at], shown)
    invariant @parts.gains(old @parts, ink_of_parts(word.parts[..at]), shown.parts)
    invariant every language: Language {
      @meanings.row(language).gains(
        earlier.row(language),
        ink_under_parts(word.parts[..at], language),
        shown.has_meanings_in(language),
      )
    }

    invariant if is_ready { @parts.is_clear_at(column) and @meanings.is_clear_at(column) }
    invariant if is_ready and shown.parts {
      @parts.items() == (old @parts).items() + parts_at(word.parts[..at], start, shown)
    }

    invariant every language: Language {
      if is_ready and shown.has_meanings_in(language) {
        @meanings.items(language)
          == earlier.items(language) + meanings_at(word.parts[..at], start, language, shown)
      }
    }

    if shown.parts { @parts.put(column, part.text) }
    @meanings.put(column, part.meanings, part.second_meanings, shown)
    column += part_span(part, shown)
  }
}

type MeaningRows { first: Row = Row {}, second: Row = Row {} }

// Starts the meanings of each language that's shown in one column.
fn MeaningRows.put(edit self, column: Int, firsts: [Text], seconds: [Text], shown: ShownRows) {
  if shown.meanings { @first.put_all(column, firsts) }
  if shown.second_meanings { @second.put_all(column, seconds) }
}

type Row { text: Text = "", width: Int = 0 }

spec fn Row.ink(self) -> [u8] { without_blanks(@text.bytes) }

fn Row.put(edit self, column: Int, item: Str) {
  claim @ink() == (old self).ink() + without_blanks(item.bytes)
  claim if (old self).is_clear_at(column) and is_item(item.bytes) {
    @items() == (old self).items() + [item_at(item.bytes, column)]
      and @is_clear_at(column + visible_width(item.bytes) + 1)
  }

  if item.is_empty() { return }
  padding = " ".repeat(column - @width)
  proof if @is_clear_at(column) and is_item(item.bytes) {
    one_more_item(@text.bytes, padding.bytes, item.bytes, :visible_characters)
  }

  @text.add(padding)
  @text.add(item)
  @width = column + width_of(item)
}

fn Row.put_all(edit self, first_column: Int, items: [Text]) {
  claim @ink() == (old self).ink() + ink_of(items)

  spec is_ready = (old self).is_clear_at(first_column) and are_items(items)
  claim if is_ready {
    @items() == (old self).items() + texts_at(items, first_column)
      and @is_clear_at(first_column + room_for_texts(items))
  }

  var column = first_column
  for at, item in items {
    invariant column == first_column + room_for_texts(items[..at])
    invariant if is_ready {
      @items() == (old self).items() + texts_at(items[..at], first_column) and @is_clear_at(column)
    }

    @put(column, item)
    column += width_of(item) + part_gap
  }
}
