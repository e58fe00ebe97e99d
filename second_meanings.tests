import ./helpers { brief, either_way, links_of, seconds_of, tied }
import ./labels { Labels }
import ./reading { ReadOptions, read_notes }
import ./tests/samples { SampleWord, Spelling, aligned_twice, retranslated, telling_sample }

const firsts_by_bytes = """
  \\tx Ŋɨmbaŋ   muruk     nɨŋgɨlip,
  \\mb ŋɨmb -aŋ muruk     nɨŋg -ɨl -ip
  \\ge dog    -ERG cassowary see    -SS  -3SG
  """

const then_by_screen = "{firsts_by_bytes}\n\\gn dok  -em muruk     luk  -na -em"
const all_by_bytes = "{firsts_by_bytes}\n\\gn dok    -em  muruk     luk    -na  -em"

test "second meanings may be counted differently from their stack" {
  (text, counting) = each((then_by_screen, Counting.characters), (all_by_bytes, Counting.bytes))
  expect brief(seconds_of(text))
    == ["Ŋɨmbaŋ: ŋɨmb=dok -aŋ=-em", "muruk: muruk=muruk", "nɨŋgɨlip,: nɨŋg=luk -ɨl=-na -ip=-em"]

  notes = read_notes(text)
  expect notes.mismatches.is_empty()
  expect notes.stories[0].sentences[0].alignments
    == [Alignment { line: 1, counting: :bytes, second_counting: counting }]
}

test "a counting that the caller gives applies to second meanings too" {
  options = ReadOptions { counting: :bytes }
  expect seconds_of(all_by_bytes, options) == seconds_of(all_by_bytes)
  expect seconds_of(then_by_screen, options).all(word => word.flag is not none)
}

// In bytes the second meaning is under "b", and in characters it's under "c".
const second_either_way = """
  \\tx ŋŋ b c
  \\mb ŋŋ b c
  \\ge A    B C
  \\gn      x
  """

test "a tie is flagged, and linked as the file's second meanings are, or else as its stack is" {
  expect brief(seconds_of(second_either_way))[1] == "b: b=x !unclear_columns"
  expect brief(seconds_of("{second_either_way}\n{then_by_screen}"))[2] == "c: c=x !unclear_columns"
}

test "under a stack that isn't in bytes, a missing meaning and an extra one don't pass for those" {
  text = """
    \\tx ŋɨŋa   go
    \\mb ŋɨŋ -a go
    \\ge dog -S go
    \\gn dok    go pinis
    """
  expect seconds_of(text).map(word => word.flag) == [:unclear_columns, :unclear_columns]
}

test "a second meaning is in doubt if the word that its part belongs to is" {
  text = "{tied}\n\\gn x   y  z"
  expect seconds_of(text).map(word => word.flag) == [:unclear_columns, :unclear_columns]
}

test "a slip among the first meanings gives no second flag" {
  expect seconds_of(then_by_screen.replace("dog", " dog")) == seconds_of(then_by_screen)
}

test "a word with no parts keeps its place among them" {
  text = """
    \\tx “ŋɨŋ , b — c
    \\mb ŋɨŋ      b     c
    \\ge A           B     C
    \\gn wanpel   y     z
    """
  expect brief(seconds_of(text)) == ["“ŋɨŋ: ŋɨŋ=wanpel", ",:", "b: b=y", "—:", "c: c=z"]
}

test "with no parts, second meanings go under the words as they're shown" {
  text = "\\tx ŋŋ b c\n\\ge A    B C\n\\gn x  y z"
  expect seconds_of(text).map(word => word.unlinked_meanings) == [["x"], ["y"], ["z"]]
}

test "a longer label for second meanings may or may not have been counted" {
  options = ReadOptions { labels: Labels { second_meanings: "pisin" } }
  gap = each(" ", "    ")
  text = "\\tx{gap}a b\n\\mb{gap}a b\n\\ge{gap}A B\n\\pisin x y"
  expect brief(seconds_of(text, options)) == ["a: a=x", "b: b=y"]
}

data TwoLanguageStack {
  first: List<SampleWord>,
  counting: Counting,
  meanings: [Spelling?; 5],
  second_counting: Counting,
}

test "in any mix of countings, a word's second meanings are right or else flagged" (
  stacks: [TwoLanguageStack],
) {
  var text = "", expected = List<Word?>()
  for stack in stacks {
    second = retranslated(stack.first, stack.meanings)
    written = aligned_twice(stack.first, stack.counting, second, stack.second_counting)
    text.add(written)
    is_empty = written.ends_with("\\gn\n")
    for sample in second {
      expected.push(if is_empty { none } else { sample.expected() })
    }
  }

  found = seconds_of(text)
  expect found.size == expected.size
  for at, word in found {
    if expected[at] is some(written) {
      expect word == written or word.flag is not none
    } else {
      expect word.meaning_count() == 0 and word.flag is none
    }
  }
}

test "full second meanings are recovered in any pair of countings that can be told" (
  sample: [SampleWord],
  meanings: [Spelling; 5],
  counting: Counting,
  second_counting: Counting,
) {
  first = telling_sample() + sample
  second = retranslated(first, meanings.map(meaning => some(meaning)))
  text = aligned_twice(first, counting, second, second_counting)
  var found = seconds_of(text)

  // Bytes are doubted under a stack that's counted otherwise, where that reads a word differently.
  if second_counting is :bytes and counting is not :bytes {
    for at, by_own in seconds_of(text, ReadOptions { counting }) {
      if found[at].flag == :unclear_columns and by_own != second[at].expected() {
        found[at].flag = none
      }
    }
  }

  expect found == second.map(word => word.expected())
}

test "second meanings have no say in a tie among first meanings" {
  others = "\n\\tx ŋɨŋa\n\\mb ŋɨŋ -a\n\\gn dok    -em".repeat(5)
  expect links_of(either_way + others)[2] == "c: c=X !unclear_columns"
}
