expect piece_count(each("go", "-pela", "na-", "-um-", "=ia", "go.down", "-", "***")) == 1
expect piece_count(each("mi-pela", "1=PL", "-a-b", "a--b")) == 2
expect piece_count("ŋa-ma=ŋ") == 3

expect has_placeholder(each("***", "?", "*?", "-??", "?=", "1-***", "*-PL", "a=?-b", "-", "-="))
expect not has_placeholder(each("go", "go?", "?go", "*a*", "-PL?", "a--b", "?.?", "…", "？"))

test "every meaning of a word is counted, linked or not" {
  parts: List<Part> = [
    Part { text: "a-b", meanings: ["A-B", "C"] },
    Part { text: "-d", meanings: [] },
  ]
  word = Word { text: "abd", parts, unlinked_meanings: ["E"] }
  expect word.part_count() == 3
  expect word.meaning_count() == 4
}
