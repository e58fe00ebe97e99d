// Finds what's read as ordinary text, though it probably wasn't meant so.

import ./columns { blanks }
import ./labels { Labels }
import ./lines { Line, is_all_invisible }

// Returns the first of the eight labels that's in the middle of the line.
pub fn misplaced_label(line: Line, labels: Labels) -> Str? {
  // A line's own label may run into another, as in "\dt\id".
  label_in(line.label() else "", labels) else label_in(line.rest, labels)
}

// Returns the first of the eight labels that follows a backslash and ends an item.
fn label_in(text: Str, labels: Labels) -> Str? {
  if not text.has('\\') { return none }
  for item in text.split_in(blanks) {
    if item.cut_last('\\').1 is some(label) and labels.interprets(label) { return label }
  }

  none
}

// Returns the first character of the first item that can't be seen.
pub fn start_of_invisible_item(text: Str) -> Char? {
  if not has_unusual_start(text.bytes) { return none }
  item = try text.split_in(blanks).first_where(is_all_invisible)
  item.chars.first()
}

// Returns true if some item doesn't begin with printable ASCII. Other lines needn't be split.
fn has_unusual_start(text: [u8]) -> Bool {
  for at, byte in text {
    if byte is not ' '..='~' and (at == 0 or blanks.has(text[at - 1])) { return true }
  }

  false
}
