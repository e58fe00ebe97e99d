// Each character is a line, and "." is a blank one. Under it, "-" forbids a break before that line
// and "!" requires one.
fn page_sketch(lines: Str, marks: Str = "") -> Text {
  text = lines.char_list().map(line => if line == '.' { "\n" } else { "{line}\n" }).join("")
  breaks = marks.pad_end(lines.size).bytes.map(mark => match mark {
    '-' => PageBreak.forbidden
    '!' => PageBreak.required
    else => PageBreak.allowed
  })

  paged = paginate(text, breaks, 8)
  paged.lines().map(line => if line.is_empty() { "." } else { line }).join("")
}

expect paginate("a\n", [:allowed], 8) == "a\n\n\n\n\n\n\n[1]\n"

test "a page is filled before the next is begun" {
  expect page_sketch("abc.ef") == "abc.ef.[1]"
  expect page_sketch("abc.efg") == "abc.ef.[1]g......[2]"
}

test "no page begins with a blank line, or is without text" {
  expect page_sketch(".abcdef..g") == "abcdef.[1]g......[2]"
  expect page_sketch("abcdef..") == "abcdef.[1]"
  expect page_sketch(each("", "..")) == ""
}

test "lines that can't be parted move to the next page together" {
  expect page_sketch("abcdefg", "     --") == "abcd...[1]efg....[2]"
  expect page_sketch("abcdefg", "  -----") == "a......[1]bcdefg.[2]"
  expect page_sketch("abcdefg", " ----- ") == "abcdef.[1]g......[2]"
}

test "a required break ends a page, but never makes an empty one" {
  expect page_sketch("a.bc", "! !") == "a......[1]bc.....[2]"
  expect page_sketch("abcdef.g", "       !") == "abcdef.[1]g......[2]"
}
