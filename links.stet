// Links the words, parts and meanings of one stack of lines by their columns.
//
// An item belongs to the nearest item on the line above that starts at or before it. Nothing is
// linked by its position in a line, so a missing item can't shift the later ones.

import ./columns { Token, as_items, is_left_to_right }
import ./fits { Fit }
import ./placement {
  Placement, are_texts_of, before_all, is_before, is_made_of, keeps_columns, lines_up, share_of,
  under, under_is_share_of_rest,
}
import ./words { Flag, Part, Word, is_punctuation, piece_count }

// The items of a stack's three lines, each from left to right.
pub data Grid { words: List<Token>, parts: List<Token>, meanings: List<Token> }

pub fn Grid.is_glossed(self) -> Bool { not @parts.is_empty() or not @meanings.is_empty() }

pub fn Grid.link(self) -> List<Word> {
  claim result.size == @words.size
  claim every at, word in result {
    word.text == @words[at].text and word.is_flagged_by_meanings() and word.has_one_language()
  }

  claim if @is_left_to_right() { @placement().is_linked_as(result, :first) }

  @cells().map(cell => cell.link(@is_glossed()))
}

pub spec fn Grid.is_left_to_right(self) -> Bool {
  is_left_to_right(@words) and is_left_to_right(@parts) and is_left_to_right(@meanings)
}

pub spec fn Grid.placement(self) -> Placement {
  Placement { words: as_items(@words), parts: as_items(@parts), meanings: as_items(@meanings) }
}

pub fn Grid.fit(self) -> Fit {
  claim result.misfit_count >= 0
  claim if @is_left_to_right() { (result.misfit_count == 0) == @placement().is_lined_up() }
  claim if @is_left_to_right() { result.is_in_columns == @placement().is_in_columns() }

  cells = @cells()
  prove if @is_left_to_right() {
    cells.all(cell => cell.lines_up()) == @placement().is_lined_up()
  }

  prove if @is_left_to_right() {
    cells.all(cell => cell.keeps_columns()) == @placement().is_in_columns()
  }

  Fit {
    misfit_count: cells.sum(cell => cell.misfit_count()),
    is_in_columns: cells.all(cell => cell.is_in_columns()),
    has_extra_meanings: @meanings.size > @parts.size,
    unpaired_words: cells.count(cell => not 0 < cell.parts.size == cell.meanings.size),
  }
}

fn Grid.cells(self) -> List<Cell> {
  claim result.size == @words.size
  claim every at, cell in result {
    cell.word == @words[at] and cell.next == @words.get(at + 1)?.start
  }

  claim if @is_left_to_right() {
    every at, cell in result {
      as_items(cell.parts) == share_of(as_items(@parts), as_items(@words), at)
        and as_items(cell.meanings) == share_of(as_items(@meanings), as_items(@words), at)
        and is_left_to_right(cell.parts)
        and is_left_to_right(cell.meanings)
    }
  }

  parts = share_out(@parts, @words)
  meanings = share_out(@meanings, @words)
  List.filled_by(@words.size, at => Cell {
    word: @words[at],
    parts: parts[at],
    meanings: meanings[at],
    next: @words.get(at + 1)?.start,
  })
}

// Returns the items that belong to each of `heads`. The first head also gets any that start before
// it, so that none is lost.
fn share_out(items: [Token], heads: [Token]) -> List<[Token]> {
  spec is_ordered = is_left_to_right(items) and is_left_to_right(heads)
  claim result.size == heads.size
  claim if is_ordered {
    every at, share in result {
      as_items(share) == share_of(as_items(items), as_items(heads), at) and is_left_to_right(share)
    }
  }

  var shares = List<[Token]>(), from = 0
  for at in 0..heads.size {
    invariant shares.size == at and 0 <= from <= items.size
    invariant if at == 0 { from == 0 }
    invariant if is_ordered and at > 0 {
      every i, item in as_items(items) { (i < from) == is_before(item, as_items(heads), at) }
    }

    to = if at + 1 < heads.size {
      skip_before(items, from, heads[at + 1].start)
    } else {
      items.size
    }

    prove if is_ordered {
      every i, item in as_items(items) { (i < to) == is_before(item, as_items(heads), at + 1) }
    }

    prove if is_ordered {
      as_items(items)[from..to] == share_of(as_items(items), as_items(heads), at)
    }

    shares.push(items[from..to])
    from = to
  }

  shares
}

// Returns the index of the first item from `from` on that doesn't start before `column`.
fn skip_before(items: [Token], from: Int, column: Int) -> Int {
  require 0 <= from <= items.size
  claim from <= result <= items.size
  claim every at in from..result { items[at].start < column }
  claim result == items.size or items[result].start >= column

  var at = from
  while at < items.size and items[at].start < column { at += 1 }
  at
}

// A word and all that stands under it. `next` is the column of the word after it.
data Cell { word: Token, parts: [Token], meanings: [Token], next: Int? }

fn Cell.link(self, expects_gloss: Bool) -> Word {
  claim result.text == @word.text and result.is_flagged_by_meanings() and result.has_one_language()
  claim if is_left_to_right(@parts) and is_left_to_right(@meanings) {
    is_made_of(result, as_items(@parts), as_items(@meanings), :first)
  }

  first_linked = if @parts.is_empty() {
    @meanings.size
  } else {
    skip_before(@meanings, 0, @parts[0].start)
  }

  shares = share_out(@meanings[first_linked..], @parts)
  spec parts = as_items(@parts)
  spec meanings = as_items(@meanings)
  proof if is_left_to_right(@parts) and is_left_to_right(@meanings) {
    prove every at, meaning in meanings { (at < first_linked) == is_before(meaning, parts, 0) }
    prove before_all(meanings, parts) == meanings[..first_linked]
    prove as_items(@meanings[first_linked..]) == meanings[first_linked..]
    prove is_left_to_right(@meanings[first_linked..])
    prove every at in 0..parts.size {
      under(meanings, parts, at) == share_of(meanings[first_linked..], parts, at)
    } by {
      under_is_share_of_rest(meanings, first_linked, parts, at)
    }
  }

  var word = Word {
    text: @word.text,
    parts: List.filled_by(@parts.size, at => Part {
      text: @parts[at].text,
      meanings: texts(shares[at]),
    }),
    unlinked_meanings: texts(@meanings[..first_linked]),
  }

  word.flag = if word.part_count() != word.meaning_count() {
    :counts_differ
  } else {
    @other_flag(expects_gloss)
  }

  if word.flag is none and word.has_unknown_meaning() { word.flag = :unknown_meaning }
  word
}

fn texts(tokens: [Token]) -> List<Text> {
  claim are_texts_of(result, as_items(tokens))

  tokens.map(token => copy token.text)
}

// The flag of a word that has as many meanings as parts.
fn Cell.other_flag(self, expects_gloss: Bool) -> Flag? {
  if @parts.is_empty() {
    return if expects_gloss and not is_punctuation(@word.text) { :not_glossed } else { none }
  }

  if @is_in_line() { none } else { :out_of_line }
}

fn Cell.is_in_line(self) -> Bool {
  if @parts.size != @meanings.size or @parts[0].start != @word.start { return false }

  for at, part in @parts {
    meaning = @meanings[at]
    if meaning.start != part.start { return false }
    if piece_count(meaning.text) != piece_count(part.text) { return false }
  }

  not @overruns(@parts) and not @overruns(@meanings)
}

// An item that reaches the next word may have been meant for that one.
fn Cell.overruns(self, items: [Token]) -> Bool {
  @next is some(next) and items.any(item => item.end >= next)
}

spec fn Cell.lines_up(self) -> Bool {
  lines_up(@word.item(), as_items(@parts), as_items(@meanings), @next)
}

spec fn Cell.keeps_columns(self) -> Bool {
  keeps_columns(@word.item(), as_items(@parts), as_items(@meanings), @next)
}

fn Cell.misfit_count(self) -> Int {
  claim result >= 0
  claim if is_left_to_right(@parts) { (result == 0) == @lines_up() }

  starts_late = @parts.first() is some(first) and first.start != @word.start
  var count = [starts_late, @overruns(@parts), @overruns(@meanings)].count(is_misfit => is_misfit)
  for meaning in @meanings {
    if @has_part_at(meaning.start) { continue }

    // It's less odd to leave out a part than to put a meaning under nothing at all.
    count += if meaning.start == @word.start { 1 } else { 2 }
  }

  count
}

fn Cell.is_in_columns(self) -> Bool {
  claim if is_left_to_right(@parts) and is_left_to_right(@meanings) { result == @keeps_columns() }

  starts = [@parts, @meanings].filter_map(items => items.first()?.start)
  (starts.min() else @word.start) == @word.start
    and not @parts.any(part => @is_askew_under(part))
    and not @overruns(@parts)
    and not @overruns(@meanings)
}

// Returns true if a meaning touches the part's columns, but none starts where it does.
fn Cell.is_askew_under(self, part: Token) -> Bool {
  at = @meanings.partition_point(meaning => meaning.start < part.start)
  if @meanings.get(at)?.start == part.start { return false }
  touches(@meanings.get(at - 1), part) or touches(@meanings.get(at), part)
}

fn touches(meaning: Token?, part: Token) -> Bool {
  meaning is some(present) and present.start <= part.end and part.start <= present.end
}

fn Cell.has_part_at(self, column: Int) -> Bool {
  claim if is_left_to_right(@parts) {
    result == any part in as_items(@parts) { part.start == column }
  }

  @parts.get(@parts.partition_point(part => part.start < column))?.start == column
}
