// Splits notes into lines, and each line into its label and the rest.

import unicode
import ./columns { blanks }
import ./pieces { at_most_one_piece, pieces, pieces_around }

// A line that isn't blank.
pub data Line {
  // The first line of the notes is 1.
  number: Int,
  // The label as it was written, with its backslash and any blanks before that. It's empty if the
  // line has none.
  prefix: Str,
  // All that follows the prefix, up to the line's ending.
  rest: Str,
}

// The label without its backslash.
pub fn Line.label(self) -> Str? { @prefix.cut('\\').1 }

pub fn Line.content(self) -> Str { @rest.trim_chars(blanks) }

// Returns true if a person would see a label here that `label` doesn't give.
pub fn Line.has_hidden_label(self) -> Bool {
  if not @prefix.is_empty() { return has_invisible(@prefix) }
  unicode.trim_where(@rest, is_invisible).starts_with("\\")
}

fn has_invisible(prefix: Str) -> Bool { prefix.trim_chars(blanks).chars.any(is_invisible) }

// Returns true if the item isn't empty, but none of it can be seen.
pub fn is_all_invisible(item: Str) -> Bool { not item.is_empty() and item.chars.all(is_invisible) }

fn is_invisible(c: Char) -> Bool {
  if c is '!'..='~' { return false }  // This saves looking up most characters.
  c.is_space() or unicode.is_default_ignorable(c) or unicode.category(c) is :control
}

pub data NotUtf8 { line: Int }

const line_endings = ascii_set("\r\n")

// A line ends with LF, CR LF or, as on old Macs, CR alone.
pub fn split_lines(notes: [u8]) -> List<Line> fails NotUtf8 {
  claim fails == not is_utf8(notes)
  claim if succeeds { as_written(result) == written_lines(notes) }

  var rest = notes.strip_prefix("\u{feff}") else notes
  proof if rest.size < notes.size { utf8_after(notes, 3) }
  proof at_most_one_piece([], line_endings)
  var lines = List<Line>(), number = 0
  while not rest.is_empty() {
    invariant as_written(lines) + lines_in(rest) == written_lines(notes)
    invariant is_utf8(rest) == is_utf8(notes)

    number += 1
    end = rest.find_in(line_endings) else rest.size
    proof first_line(rest, end)
    text = rest[..end].utf8() else fail NotUtf8 { line: number }
    if not text.trim_chars(blanks).is_empty() { lines.push(split_label(text, number)) }
    rest = rest[end..]
    proof ending_is_ignored(rest)
    rest = rest.strip_prefix("\r") else rest
    proof ending_is_ignored(rest)
    rest = rest.strip_prefix("\n") else rest
  }

  lines
}

fn split_label(text: Str, number: Int) -> Line {
  claim result.written() == WrittenLine.of(text.bytes)

  start = text.bytes.skip(0, blanks)
  if text.get(start) != '\\' { return Line { number, prefix: "", rest: text } }

  after = text.bytes[start..]
  end = start + (after.find_in(blanks) else after.size)
  prefix = text.first_bytes(end)
  Line { number, prefix, rest: text.last_bytes(text.size - prefix.size) }
}

// A line, as the claims see it.
pub spec data WrittenLine { prefix: List<u8>, rest: List<u8> }

pub spec fn Line.written(self) -> WrittenLine {
  WrittenLine { prefix: @prefix.bytes, rest: @rest.bytes }
}

pub spec fn as_written(lines: [Line]) -> [WrittenLine] { lines.map(line => line.written()) }

// The lines of the caller's text that aren't blank.
pub spec fn written_lines(notes: [u8]) -> [WrittenLine] {
  lines_in(notes.strip_prefix("\u{feff}") else notes)
}

spec fn lines_in(text: [u8]) -> [WrittenLine] {
  opaque

  pieces(text, line_endings).filter(line => not is_blank(line)).map(line => WrittenLine.of(line))
}

pub spec fn is_blank(text: [u8]) -> Bool { text.trim_chars(blanks).size == 0 }

// A line's first item is its label if it begins with a backslash.
spec fn WrittenLine.of(line: [u8]) -> WrittenLine {
  start = line.skip(0, blanks)
  end = if line.get(start) == '\\' { start + line[start..].find_in_or_end(blanks) } else { 0 }
  WrittenLine { prefix: line[..end], rest: line[end..] }
}

pub spec fn WrittenLine.label(self) -> [u8]? { @prefix.cut('\\').1 }

pub spec fn WrittenLine.has_invisible_in_label(self) -> Bool {
  @prefix.utf8() is some(prefix) and prefix.size <= Size.max_items() and has_invisible(prefix)
}

proof fn first_line(text: [u8], end: Int) {
  require end == text.find_in_or_end(line_endings)

  spec line = text[..end]
  claim lines_in(text)
    == (if is_blank(line) { [] } else { [WrittenLine.of(line)] }) + lines_in(text[end..])
  claim is_utf8(text) == (is_utf8(line) and is_utf8(text[end..]))

  at_most_one_piece(line, line_endings)
  at_most_one_piece([], line_endings)
  if end < text.size {
    pieces_around(text, end, line_endings)
    pieces_around(text[end..], 0, line_endings)
  }

  if is_utf8(text) { utf8_part(text, 0, end) }
  if is_utf8(line) { utf8_after(text, end) }
}

proof fn ending_is_ignored(text: [u8]) {
  claim if text.size > 0 and line_endings.has(text[0]) {
    lines_in(text[1..]) == lines_in(text) and is_utf8(text[1..]) == is_utf8(text)
  }

  if text.size > 0 and line_endings.has(text[0]) {
    pieces_around(text, 0, line_endings)
    utf8_after(text, 1)
  }
}

proof fn utf8_after(text: [u8], end: Int) {
  require 0 <= end <= text.size, is_utf8(text[..end])
  claim is_utf8(text) == is_utf8(text[end..])
  decreases end

  if end > 0 and is_utf8(text) {
    spec first = utf8_width(text[0])
    utf8_after(text[first..], end - first)
  }
}
