// Each character is a line, and "." is a blank one. Under it, "-" forbids a break before that line
// and "!" requires one.
fn pages_of(lines: Str, marks: Str = "") -> Text {
  text = lines.char_list().map(line => if line == '.' { "\n" } else { "{line}\n" }).join("")
  breaks = marks.pad_end(lines.size).bytes.map(mark => match mark {
    '-' => PageBreak.forbidden
    '!' => PageBreak.required
    else => PageBreak.allowed
  })

  paged = paginate(text, breaks, 8)
  paged.lines().map(line => if line.is_empty() { "." } else { line }).join("")
}

expect paginate("a\n", [:allowed], 8) == "a\n\n\n\n\n\n\n[1]\n"

test "a page is filled before the next is begun" {
  expect pages_of("abc.ef") == "abc.ef.[1]"
  expect pages_of("abc.efg") == "abc.ef.[1]g......[2]"
}

test "no page begins with a blank line, or is without text" {
  expect pages_of(".abcdef..g") == "abcdef.[1]g......[2]"
  expect pages_of("abcdef..") == "abcdef.[1]"
  expect pages_of(each("", "..")) == ""
}

test "lines that can't be parted move to the next page together" {
  expect pages_of("abcdefg", "     --") == "abcd...[1]efg....[2]"
  expect pages_of("abcdefg", "  -----") == "a......[1]bcdefg.[2]"
  expect pages_of("abcdefg", " ----- ") == "abcdef.[1]g......[2]"
}

test "a required break ends a page, but never makes an empty one" {
  expect pages_of("a.bc", "! !") == "a......[1]bc.....[2]"
  expect pages_of("abcdef.g", "       !") == "abcdef.[1]g......[2]"
}
