// Finds the items on a line of notes, and the columns that they stand in.

import unicode

// What was counted when the lines were aligned.
pub type Counting =
  // Unicode code points.
  | characters
  // UTF-8 bytes, as older programs count. "ŋ" takes two columns.
  | bytes
  // Characters as an editor shows them, so a combining accent takes no column of its own.
  | visible_characters

// A word, a part or a meaning. `end` is the first column after it.
pub data Token { text: Str, start: Int, end: Int }

// Nothing else separates two items, so a no-break space, say, stays inside its word.
pub const blanks = ascii_set(" \t")

const tab_stop = 8

pub fn Counting.width(self, text: Str) -> Size {
  match self {
    :characters => text.char_count()
    :bytes => text.size
    :visible_characters => unicode.display_width(text)
  }
}

// Splits `text`, which begins in `first_column`, at its blanks.
pub fn measure(text: Str, first_column: Size, counting: Counting) -> List<Token> {
  claim result.flat_map(token => token.text.bytes) == without_blanks(text.bytes)
  claim is_left_to_right(result)

  var tokens = List<Token>(), at = 0, column = first_column
  while at < text.size {
    invariant at <= text.size
    invariant tokens.flat_map(token => token.text.bytes) == without_blanks(text.bytes[..at])
    invariant is_left_to_right(tokens) and every token in tokens { token.start <= column }

    if blanks.has(text[at]) {
      column += if text[at] == '\t' { tab_stop - column % tab_stop } else { 1 }
      at += 1
      continue
    }

    var after = at + 1
    while after < text.size and not blanks.has(text[after]) {
      invariant at < after <= text.size
      invariant every i in at..after { not blanks.has(text[i]) }

      after += 1
    }

    item = text.slice(at, after) else panic("a blank is never inside a character")
    end = column + counting.width(item)
    tokens.push(Token { text: item, start: column, end })
    (at, column) = (after, end)
  }

  tokens
}

pub spec fn without_blanks(text: [u8]) -> [u8] { text.filter(byte => byte != ' ' and byte != '\t') }

pub spec fn is_left_to_right(tokens: [Token]) -> Bool {
  every a in 0..tokens.size {
    every b in a..tokens.size { tokens[a].start <= tokens[b].start }
  }
}
