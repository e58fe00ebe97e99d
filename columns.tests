fn starts(text: Str, counting: Counting) -> List<Int> {
  measure(text, 0, counting).map(token => token.start)
}

test "each way of counting gives its own columns" {
  line = "ŋa  a\u{303}p i"
  expect starts(line, :bytes) == [0, 5, 10]
  expect starts(line, :characters) == [0, 4, 8]
  expect starts(line, :visible_characters) == [0, 4, 7]
}

test "columns begin where the caller says" {
  expect measure(" go ", 3, :bytes) == [Token { text: "go", start: 4, end: 6 }]
}

test "a tab moves to the next stop" { expect starts("a\tb \t\tc", :characters) == [0, 8, 24] }

test "only spaces and tabs separate items" {
  word = "a\u{a0}b\u{c}c\u{2003}d"
  expect measure(" {word}\t", 0, :characters).map(token => token.text) == [word]
}

test "the items are what lies between the blanks" (text: Text, counting: Counting) {
  expected = text.split_in(" ").flat_map(piece => piece.split_in("\t")).filter(item => item != "")
  expect measure(text, 0, counting).map(token => token.text) == expected
}
