// Lays words out in blocks of aligned lines, for a fixed-width font.

import unicode
import ./words { Word }
import ./wrapping { PageWidth, break_into_runs }

// Some whole words, each over its parts and their meanings. No line ends with a space, and one
// that has nothing on it is empty.
pub data Block {
  // The block has the words from this index up to but not including `end_word`.
  first_word: Size,
  end_word: Size,
  words: Text,
  parts: Text,
  meanings: Text,
  // Carets under each flagged word, for proofreading.
  marks: Text,
}

// Words are further apart than the parts of one word, so that a reader sees which go together.
const word_gap = 2
const part_gap = 1

// Wraps words into blocks that are at most `page` columns wide. A word that's wider than that, with
// its parts and meanings, gets a block to itself and isn't cut.
export fn wrap_words(words: [Word], page: PageWidth) -> List<Block> {
  widths = words.map(word => word_width(word))
  break_into_runs(widths, word_gap, page).map(run => {
    var lines = Lines {}, column = 0
    for at in run.from..run.to {
      lines.add(words[at], column, widths[at])
      column += widths[at] + word_gap
    }

    Block {
      first_word: run.from,
      end_word: run.to,
      words: lines.words.text,
      parts: lines.parts.text,
      meanings: lines.meanings.text,
      marks: lines.marks.text,
    }
  })
}

// A part over its meanings.
data Pair { part: Str, meanings: Text }

fn Pair.width(self) -> Size {
  max(unicode.display_width(@part), unicode.display_width(@meanings))
}

// Meanings that have no part come first, under a gap.
fn pairs_of(word: Word) -> List<Pair> {
  var pairs = List<Pair>()
  if not word.unlinked_meanings.is_empty() {
    pairs.push(Pair { part: "", meanings: word.unlinked_meanings.join(" ") })
  }

  for part in word.parts {
    pairs.push(Pair { part: part.text, meanings: part.meanings.join(" ") })
  }

  pairs
}

fn word_width(word: Word) -> Size {
  max(
    unicode.display_width(word.text),
    pairs_of(word).sum(pair => pair.width() + part_gap) - part_gap,
  )
}

type Lines { words: Row = Row {}, parts: Row = Row {}, meanings: Row = Row {}, marks: Row = Row {} }

fn Lines.add(edit self, word: Word, first_column: Int, width: Int) {
  @words.put(first_column, word.text)
  if word.flag is not none { @marks.put(first_column, "^".repeat(width)) }

  var column = first_column
  for pair in pairs_of(word) {
    @parts.put(column, pair.part)
    @meanings.put(column, pair.meanings)
    column += pair.width() + part_gap
  }
}

type Row { text: Text = "", width: Int = 0 }

fn Row.put(edit self, column: Int, item: Str) {
  if item.is_empty() { return }
  @text.add(" ".repeat(column - @width))
  @text.add(item)
  @width = column + unicode.display_width(item)
}
