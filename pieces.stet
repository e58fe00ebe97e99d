// What the claims mean by splitting a text: into lines, into words, or at its joiners.

// The stretches of `text` between its separators, leaving out the empty ones.
pub spec fn pieces(text: [u8], separators: AsciiSet) -> [[u8]] {
  opaque

  text.split_where(byte => separators.has(byte)).filter(piece => piece.size > 0)
}

pub spec fn has_none(text: [u8], separators: AsciiSet) -> Bool {
  every byte in text { not separators.has(byte) }
}

pub proof fn at_most_one_piece(text: [u8], separators: AsciiSet) {
  require has_none(text, separators)
  claim pieces(text, separators) == if text.size == 0 { [] } else { [text] }
}

pub proof fn pieces_around(text: [u8], at: Int, separators: AsciiSet) {
  require 0 <= at < text.size, separators.has(text[at])
  claim pieces(text, separators)
    == pieces(text[..at], separators) + pieces(text[at + 1..], separators)
  decreases text.size

  if text[..at].find_where(byte => separators.has(byte)) is some(first) {
    first_piece(text[..at], first, separators)
    pieces_around(text[first + 1..], at - first - 1, separators)
  }
}

proof fn first_piece(text: [u8], end: Int, separators: AsciiSet) {
  require 0 <= end < text.size, separators.has(text[end]), has_none(text[..end], separators)
  claim pieces(text, separators)
    == pieces(text[..end], separators) + pieces(text[end + 1..], separators)
}

// Separators at the start and at the end make no difference.
pub proof fn pieces_of_trimmed(text: [u8], separators: AsciiSet) {
  claim pieces(text.trim_chars(separators), separators) == pieces(text, separators)

  spec to = text.skip_back(separators)
  spec from = text[..to].skip(0, separators)
  pieces_of_middle(text, from, to, separators)
}

proof fn pieces_of_middle(text: [u8], from: Int, to: Int, separators: AsciiSet) {
  require 0 <= from <= to <= text.size
  require every at, byte in text { from <= at < to or separators.has(byte) }
  claim pieces(text[from..to], separators) == pieces(text, separators)
  decreases text.size

  if from > 0 {
    pieces_around(text, 0, separators)
    pieces_of_middle(text[1..], from - 1, to - 1, separators)
  } else if to < text.size {
    pieces_around(text, text.size - 1, separators)
    pieces_of_middle(text[..text.size - 1], from, to, separators)
  }
}

// A piece begins at each byte that's no separator, and is the first or follows one.
pub proof fn count_with_next_byte(text: [u8], at: Int, separators: AsciiSet) {
  require 0 <= at < text.size

  spec begins = not separators.has(text[at]) and (at == 0 or separators.has(text[at - 1]))
  claim pieces(text[..at + 1], separators).size == pieces(text[..at], separators).size + Int(begins)

  decreases at

  if separators.has(text[at]) {
    pieces_around(text[..at + 1], at, separators)
  } else if text[..at].find_where(byte => separators.has(byte)) is some(first) {
    pieces_around(text[..at + 1], first, separators)
    pieces_around(text[..at], first, separators)
    count_with_next_byte(text[first + 1..], at - first - 1, separators)
  }
}
