test "a line keeps its spacing after the label" {
  expect split_lines("\\tx  ŋa  i ") == [Line { number: 1, prefix: "\\tx", rest: "  ŋa  i " }]
}

test "a label may be indented, alone on its line or missing" {
  lines = split_lines(" \\tx\ta\n\\ge\nno \\label")
  expect lines.map(line => line.label() else "none") == ["tx", "ge", "none"]
  expect lines.map(line => line.content()) == ["a", "", "no \\label"]
}

test "blank lines are counted and left out, whatever ends them" {
  end = each("\n", "\r\n", "\r")
  lines = split_lines("\\a x{end}{end} \t{end}\\b y{end}")
  expect lines.map(line => (line.number, line.rest)) == [(1, " x"), (4, " y")]
}

expect split_lines("").is_empty()
expect split_lines("\u{feff}\\tx a")[0].prefix == "\\tx"

test "text in another encoding is refused with its line" {
  latin_1: [u8] = [0xe9]
  expect split_lines(concat(["\\ref 1\n\\tx caf", latin_1, "\n"])) fails NotUtf8 { line: 2 }
}

expect not split_lines(each(" \t\\tx a\u{a0}b", "\\a\u{303} b", "\u{a0}a \\b"))[0]
  .has_hidden_label()
