import ./helpers { either_way, faulty, links_of, tied }
import ./reading { ReadOptions, read_notes }

fn countings_of(text: Str) -> List<Counting> {
  read_notes(text).stories[0].sentences[0].alignments.map(alignment => alignment.counting)
}

const by_bytes = """
  \\tx ŋɨŋa   a\u{303}p i
  \\mb ŋɨŋ -a a\u{303}p i
  \\ge dog    -S go   3
  """

const by_characters = """
  \\tx ŋɨŋa   a\u{303}p i
  \\mb ŋɨŋ -a a\u{303}p i
  \\ge dog -S go  3
  """

const by_sight = """
  \\tx ŋɨŋa   a\u{303}p i
  \\mb ŋɨŋ -a a\u{303}p i
  \\ge dog -S go 3
  """

const plain = "\\tx a\n\\mb a\n\\ge A"

test "each way of counting gives the same links" {
  text = each(by_bytes, by_characters, by_sight)
  expect links_of(text) == ["ŋɨŋa: ŋɨŋ=dog -a=-S", "a\u{303}p: a\u{303}p=go", "i: i=3"]
}

test "one file can mix the ways of counting" {
  expect countings_of("{by_bytes}\n{by_sight}\n{by_characters}")
    == [:bytes, :visible_characters, :characters]
}

test "plain lines are said to be counted like the rest" {
  expect countings_of(plain) == [:characters]
  expect countings_of("{plain}\n{by_bytes}") == [:bytes, :bytes]
}

test "a tie flags the words that it affects" {
  expect links_of(either_way)[2] == "c: c=X !unclear_columns"
  expect links_of("{either_way}\n{by_bytes}\n{by_bytes}\n{by_characters}")[1]
    == "b: b=X !unclear_columns"
}

test "the rest of the file picks the links in a tie, and the flag stays" {
  expect links_of("{either_way}\n{by_bytes}")[1] == "b: b=X !unclear_columns"
  expect links_of("{either_way}\n{by_characters}")[2] == "c: c=X !unclear_columns"
}

test "the caller can settle a tie" {
  expect links_of(either_way, ReadOptions { counting: :bytes })[1] == "b: b=X"
  expect links_of(either_way, ReadOptions { counting: :characters })[2] == "c: c=X"
}

test "a counting that leaves a meaning without its part loses" {
  text = "\\tx wanpela ŋa\n\\mb ɨŋɨ  i\n\\ge wanpela wanpela"
  expect links_of(text) == ["wanpela: ɨŋɨ=wanpela", "ŋa: i=wanpela"]
}

test "a stack can be perfect in two ways, and is then flagged" {
  expect links_of(tied) == ["ŋŋŋ: aaa=AAA !unclear_columns", "b: cc=CC b=B !unclear_columns"]
}

test "a stack elsewhere never moves a meaning to another word without a flag" {
  others = "\n{by_characters}".repeat(each(1, 20))
  expect links_of(tied + others)[..2]
    == ["ŋŋŋ: aaa=AAA !unclear_columns", "b: cc=CC b=B !unclear_columns"]
}

test "a missing meaning and an extra one don't pass for another counting unflagged" {
  expect links_of(faulty + "\n{by_characters}".repeat(3))[..2]
    == ["ŋɨŋa: ŋɨŋ=dog -a=go !unclear_columns", "go: go=PST !unclear_columns"]
}

test "a counting doesn't clear a word just by leaving fewer meanings over" {
  text = """
    \\tx ŋɨŋa   go
    \\mb ŋɨŋ -a go
    \\ge dog    go PST 3
    """
  expect links_of(text)[0] == "ŋɨŋa: ŋɨŋ=dog -a=go !unclear_columns"
}

// This was aligned by bytes, and then a space was typed before its first meaning.
const slipped = """
  \\tx ña\u{303}ku   soɨ la\u{303}
  \\mb ña\u{303} -ku soɨ la\u{303}
  \\ge  dog   -to man  see
  """

test "a stray space doesn't give a word its neighbor's meaning without a flag" {
  second = links_of(slipped + "\n{by_bytes}".repeat(each(0, 20)))[1]
  expect second == "soɨ: soɨ=man" or second.contains("!")
}

test "an extra meaning flags just its own word" {
  text = "\\tx ŋɨŋa   a\u{303}p  i\n\\mb ŋɨŋ -a a\u{303}p  i\n\\ge dog    -S go up 3"
  expect links_of(text)
    == ["ŋɨŋa: ŋɨŋ=dog -a=-S", "a\u{303}p: a\u{303}p=go+up !counts_differ", "i: i=3"]
}

test "a stray space doesn't change the counting that its stack is linked by" {
  expect links_of(slipped + "\n{by_bytes}".repeat(each(0, 20)))[..3] == [
    "ña\u{303}ku: ña\u{303}=dog -ku=-to !out_of_line",
    "soɨ: soɨ=man !out_of_line",
    "la\u{303}: la\u{303}=see !out_of_line",
  ]
}
