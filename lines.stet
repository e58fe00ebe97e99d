// Splits notes into lines, and each line into its label and the rest.

import ./columns { blanks }

// A line that isn't blank.
pub data Line {
  // The first line of the notes is 1.
  number: Int,
  // The label as it was written, with its backslash and any blanks before that. It's empty if the
  // line has none.
  prefix: Str,
  // All that follows the prefix, up to the line's ending.
  rest: Str,
}

// The label without its backslash.
pub fn Line.label(self) -> Str? { @prefix.cut('\\').1 }

pub fn Line.content(self) -> Str { @rest.trim_chars(blanks) }

pub data NotUtf8 { line: Int }

const line_endings = ascii_set("\r\n")

// A line ends with LF, CR LF or, as on old Macs, CR alone.
pub fn split_lines(notes: [u8]) -> List<Line> fails NotUtf8 {
  var rest = notes.strip_prefix("\u{feff}") else notes
  var lines = List<Line>(), number = 0
  while not rest.is_empty() {
    number += 1
    end = rest.find_in(line_endings) else rest.size
    text = rest[..end].utf8() else fail NotUtf8 { line: number }
    if not text.trim_chars(blanks).is_empty() { lines.push(split_label(text, number)) }
    rest = rest[end..]
    rest = rest.strip_prefix("\r") else rest
    rest = rest.strip_prefix("\n") else rest
  }

  lines
}

fn split_label(text: Str, number: Int) -> Line {
  start = text.bytes.skip(0, blanks)
  if text.get(start) != '\\' { return Line { number, prefix: "", rest: text } }

  after = text.bytes[start..]
  end = start + (after.find_in(blanks) else after.size)
  prefix = text.first_bytes(end)
  Line { number, prefix, rest: text.last_bytes(text.size - prefix.size) }
}
