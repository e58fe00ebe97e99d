// Wraps the booklet's running text: titles, references and translations.

import unicode
import ./columns { Token, as_items, blanks, is_item, items_are_pieces, measure }
import ./notes { Sentence }
import ./pieces { at_most_one_piece, pieces, pieces_around }
import ./typesetting { visible_width }
import ./wrapping { PageWidth, Run, break_into_runs, covers }

// A title is underlined.
pub fn title_lines(title: Str, page: PageWidth) -> List<Text> {
  claim is_wrapped_as(title.bytes, result[..max(0, result.size - 1)], page)
  claim if result.last() is some(underline) {
    underline.size <= page and every byte in underline.bytes { byte == '=' }
  }

  lines = wrap_prose(title, page)
  widest = lines.map(line => unicode.display_width(line)).max() else return []
  lines + ["=".repeat(min(widest, page))]
}

pub fn reference_lines(sentence: Sentence, page: PageWidth) -> List<Text> {
  claim if sentence.reference.size == 0 {
    result.size == 0
  } else {
    is_wrapped_as("(".bytes + sentence.reference.bytes + ")".bytes, result, page)
  }

  if sentence.reference.is_empty() { [] } else { wrap_prose("({sentence.reference})", page) }
}

pub fn translation_lines(translation: Str, page: PageWidth) -> List<Text> {
  claim if translation.size == 0 {
    result.size == 0
  } else {
    is_wrapped_as("‘".bytes + translation.bytes + "’".bytes, result, page)
  }

  if translation.is_empty() { [] } else { wrap_prose("‘{translation}’", page) }
}

// The lines have the text's words, whole and in order, and each fits unless it's a single word.
spec fn is_wrapped_as(text: [u8], lines: [Text], page: Int) -> Bool {
  lines.flat_map(line => pieces(line.bytes, blanks)) == pieces(text, blanks)
    and every line in lines { fits_or_has_one_word(line.bytes, page) }
}

spec fn fits_or_has_one_word(line: [u8], page: Int) -> Bool {
  words = pieces(line, blanks)
  line == words.join(" ")
    and (words.size == 1 or words.sum(word => visible_width(word)) + words.size - 1 <= page)
}

fn wrap_prose(text: Str, page: PageWidth) -> List<Text> {
  claim is_wrapped_as(text.bytes, result, page)

  tokens = measure(text, 0, :visible_characters)
  widths: List<Size> = tokens.map(token => token.end - token.start)
  runs = break_into_runs(widths, 1, page)
  lines = runs.map(run => spaced(tokens[run.from..run.to]))

  spec words = pieces(text.bytes, blanks)
  proof items_are_pieces(text.bytes, 0, :visible_characters)
  prove words == tokens.map(token => token.text.bytes)
  prove every at, word in words {
    word == as_items(tokens)[at].text and is_item(word) and widths[at] == visible_width(word)
  }

  prove every at, run in runs { lines[at].bytes == words[run.from..run.to].join(" ") }
  prove every at, run in runs { pieces(lines[at].bytes, blanks) == words[run.from..run.to] } by {
    joined_words_split_back(words[run.from..run.to])
  }

  prove every run in runs {
    words[run.from..run.to].sum(word => visible_width(word)) == widths[run.from..run.to].sum()
  }

  proof runs_hold_every_word(lines, runs, words)

  lines
}

fn spaced(tokens: [Token]) -> Text {
  claim result.bytes == tokens.map(token => token.text.bytes).join(" ")

  tokens.map(token => token.text).join(" ")
}

proof fn joined_words_split_back(words: [[u8]]) {
  require every word in words { is_item(word) }
  claim pieces(words.join(" "), blanks) == words

  at_most_one_piece(words.last() else [], blanks)
  if words.size > 1 {
    spec earlier = words[..words.size - 1]
    joined_words_split_back(earlier)
    pieces_around(words.join(" "), earlier.join(" ").size, blanks)
  }
}

proof fn runs_hold_every_word(lines: [Text], runs: [Run], words: [[u8]]) {
  require covers(runs, words.size), lines.size == runs.size
  require every at, run in runs { pieces(lines[at].bytes, blanks) == words[run.from..run.to] }
  claim lines.flat_map(line => pieces(line.bytes, blanks)) == words

  if runs.last() is some(last) {
    runs_hold_every_word(lines[..runs.size - 1], runs[..runs.size - 1], words[..last.from])
  }
}
