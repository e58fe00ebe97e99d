import ./lines { Line }

expect piece_count(each("go", "-pela", "na-", "-um-", "=ia", "go.down", "-", "***")) == 1
expect piece_count(each("mi-pela", "1=PL", "-a-b", "a--b")) == 2
expect piece_count("ŋa-ma=ŋ") == 3

expect has_placeholder(each("***", "?", "*?", "-??", "?=", "1-***", "*-PL", "a=?-b", "-", "-="))
expect not has_placeholder(each("go", "go?", "?go", "*a*", "-PL?", "a--b", "?.?", "…", "？"))

test "every meaning of a word is counted, linked or not" {
  parts: List<Part> = [
    Part { text: "a-b", meanings: ["A-B", "C"] },
    Part { text: "-d", meanings: [] },
  ]
  word = Word { text: "abd", parts, unlinked_meanings: ["E"] }
  expect word.part_count() == 3
  expect word.meaning_count() == 4
}

test "the three signs of the Leipzig rules join alike, and no other character does" {
  for code in 0..=0xffff {
    sign = Char.of(u32(code)) else continue
    joins = sign is '-' | '=' | '~'
    expect (sign, piece_count("{sign}a{sign}b{sign}{sign}c{sign}"))
      == (sign, if joins { 3 } else { 1 })
    expect (sign, has_placeholder("a{sign}?")) == (sign, joins)

    hides_label = Line { number: 1, prefix: "\\t{sign}x", rest: "" }.has_hidden_label()
    expect (sign, has_placeholder("{sign}")) == (sign, joins or sign is '*' | '?' or hides_label)
  }
}
