// Finds the items on a line of notes, and the columns that they stand in.

part proofs/columns

import unicode
import ./pieces { at_most_one_piece, has_none, pieces, pieces_around }

// What was counted when the lines were aligned.
pub type Counting =
  // Unicode code points.
  | characters
  // UTF-8 bytes, as older programs count. "ŋ" takes two columns.
  | bytes
  // Characters as an editor shows them, so a combining accent takes no column of its own.
  | visible_characters

// A word, a part or a meaning. `end` is the first column after it.
pub data Token { text: Str, start: Int, end: Int }

// Nothing else separates two items, so a no-break space, say, stays inside its word.
pub const blanks = ascii_set(" \t")

const tab_stop = 8

pub fn Counting.width(self, text: Str) -> Size {
  claim result == @columns_of(text.bytes)

  match self {
    :characters => text.char_count()
    :bytes => text.size
    :visible_characters => unicode.display_width(text)
  }
}

// Splits `text`, which begins in `first_column`, at its blanks.
pub fn measure(text: Str, first_column: Size, counting: Counting) -> List<Token> {
  claim is_left_to_right(result)
  claim as_items(result) == items_on(text.bytes, first_column, counting)

  var tokens = List<Token>(), at = 0, column = first_column
  while at < text.size {
    invariant is_left_to_right(tokens)
      and every token in tokens { token.start <= token.end <= column }
    invariant as_items(tokens) + items_on(text.bytes[at..], column, counting)
      == items_on(text.bytes, first_column, counting)

    if blanks.has(text[at]) {
      column += if text[at] == '\t' { tab_stop - column % tab_stop } else { 1 }
      at += 1
      continue
    }

    var after = at + 1
    while after < text.size and not blanks.has(text[after]) {
      invariant at < after <= text.size
      invariant every i in at..after { not blanks.has(text[i]) }

      after += 1
    }

    item = text.slice(at, after) else panic("a blank is never inside a character")
    end = column + counting.width(item)
    prove text.bytes[at..].find_in_or_end(blanks) == after - at
    prove items_on(text.bytes[at..], column, counting)
      == [Item { text: item.bytes, start: column, end }]
        + items_on(text.bytes[after..], end, counting)
    tokens.push(Token { text: item, start: column, end })
    (at, column) = (after, end)
  }

  tokens
}

pub spec fn without_blanks(text: [u8]) -> [u8] { text.filter(byte => byte != ' ' and byte != '\t') }

pub spec fn is_left_to_right(tokens: [Token]) -> Bool {
  every a in 0..tokens.size {
    every b in a..tokens.size {
      tokens[a].start <= tokens[b].start <= tokens[b].end and tokens[a].end <= tokens[b].end
    }
  }
}

// A token, as the claims see it. Its text needn't be UTF-8, and its columns have no limit.
pub spec data Item { text: List<u8>, start: Int, end: Int }

pub spec fn Token.item(self) -> Item { Item { text: @text.bytes, start: @start, end: @end } }

pub spec fn as_items(tokens: [Token]) -> [Item] { tokens.map(token => token.item()) }

pub spec fn is_item(text: [u8]) -> Bool { text.size > 0 and has_none(text, blanks) }

// What's written on a line that begins in `column`, and where.
pub spec fn items_on(line: [u8], column: Int, counting: Counting) -> [Item] {
  decreases line.size
  claim every item in result {
    is_item(item.text) and item.end == item.start + counting.columns_of(item.text)
  }

  if line.size == 0 { return [] }
  if line[0] == ' ' { return items_on(line[1..], column + 1, counting) }
  if line[0] == '\t' { return items_on(line[1..], (column / 8 + 1) * 8, counting) }

  size = line.find_in_or_end(blanks)
  end = column + counting.columns_of(line[..size])
  [Item { text: line[..size], start: column, end }] + items_on(line[size..], end, counting)
}

pub spec fn Counting.columns_of(self, text: [u8]) -> Int {
  match self {
    :characters => text.char_count()
    :bytes => text.size
    :visible_characters => if text.utf8() is some(valid) and valid.size <= Size.max_items() {
      max(0, unicode.display_width(valid))
    } else {
      0
    }
  }
}
