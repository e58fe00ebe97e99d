// Which counting a file favors, and what follows from that.

import /helpers { brief }
import /reading { read_notes }

// `faulty` is aligned in characters, with nothing under "-a" and two meanings under "go". That
// gives it the columns of `in_bytes`.
const in_characters = "\\ref\n\\tx ŋɨŋa   go\n\\mb ŋɨŋ -a go\n\\ge dog -S go\n"
const in_bytes = "\\ref\n\\tx ŋɨŋa   go\n\\mb ŋɨŋ -a go\n\\ge dog    -S go\n"
const faulty = "\\ref\n\\tx ŋɨŋa   go\n\\mb ŋɨŋ -a go\n\\ge dog    go PST\n"
const tied = "\\ref\n\\tx ŋŋŋ b\n\\mb aaa cc b\n\\ge AAA CC B\n"

// The index of each report's stack, where every report has to be for unclear columns.
fn doubted(stacks: [Str]) -> List<Int> {
  read_notes(stacks.join("")).mismatches.map(found => {
    expect found.problem is :flagged_word(word) and word.flag is :unclear_columns
    found.line / 4
  })
}

fn links_of(stacks: [Str], at: Int) -> List<Text> {
  brief(read_notes(stacks.join("")).stories[0].sentences[at].words)
}

test "a faulty stack is flagged beside two sound ones" {
  at = each(0..3)
  var stacks: List<Str> = [in_characters, in_characters]
  stacks.insert(at, faulty)
  expect doubted(stacks) == [at, at]
}

test "with equal counts, neither of two stacks vouches for itself" {
  expect doubted(each([in_characters, faulty], [faulty, in_characters])) == [0, 0, 1, 1]
  expect doubted([each(in_characters, faulty)]).is_empty()
}

test "a file that's mostly in characters favors those" {
  stacks = [in_characters, in_characters, in_characters, in_bytes, in_bytes, tied]
  expect doubted(stacks) == [3, 3, 4, 4, 5, 5]
  expect links_of(stacks, each(3, 4))[0] == "ŋɨŋa: ŋɨŋ=dog -a=-S !unclear_columns"
  expect links_of(stacks, 5)[1] == "b: cc=CC b=B !unclear_columns"
}

test "a file that's mostly in bytes favors those" {
  stacks = [in_bytes, in_bytes, in_bytes, in_characters, in_characters, tied]
  expect doubted(stacks) == [3, 3, 4, 4, 5, 5]
  expect links_of(stacks, 5)[0] == "ŋŋŋ: aaa=AAA cc=CC !unclear_columns"
}
