// Which counting a file favors, and what follows from that.

import /columns { Counting }
import /helpers { brief, faulty, sentences_of, tied }
import /labels { Labels }
import /notes { Sentence }
import /reading { ReadOptions, read_notes }
import /words { Flag }

// These two are sound, and `faulty` has the same columns as `in_bytes`.
const in_characters = "\\tx ŋɨŋa   go\n\\mb ŋɨŋ -a go\n\\ge dog -S go"
const in_bytes = "\\tx ŋɨŋa   go\n\\mb ŋɨŋ -a go\n\\ge dog    -S go"

// Makes each stack a sentence of four lines.
fn file_of(stacks: [Str]) -> Text { stacks.map(stack => "\\ref\n{stack}\n").join("") }

// The index of each report's stack, where every report has to be for unclear columns.
fn doubted(stacks: [Str]) -> List<Int> {
  read_notes(file_of(stacks)).mismatches.map(found => {
    expect found.problem is :flagged_word(word) and word.flag is :unclear_columns
    found.line / 4
  })
}

fn links_of_stack(stacks: [Str], at: Int) -> List<Text> {
  brief(sentences_of(file_of(stacks))[at].words)
}

test "a faulty stack is flagged beside two sound ones" {
  at = each(0..3)
  var stacks: List<Str> = [in_characters, in_characters]
  stacks.insert(at, faulty)
  expect doubted(stacks) == [at, at]
}

test "with equal counts, neither of two stacks vouches for itself" {
  expect doubted(each([in_characters, faulty], [faulty, in_characters])) == [0, 0, 1, 1]
  expect doubted([each(in_characters, faulty)]).is_empty()
}

test "a file that's mostly in characters favors those" {
  stacks = [in_characters, in_characters, in_characters, in_bytes, in_bytes, tied]
  expect doubted(stacks) == [3, 3, 4, 4, 5, 5]
  expect links_of_stack(stacks, each(3, 4))[0] == "ŋɨŋa: ŋɨŋ=dog -a=-S !unclear_columns"
  expect links_of_stack(stacks, 5)[1] == "b: cc=CC b=B !unclear_columns"
}

test "a file that's mostly in bytes favors those" {
  stacks = [in_bytes, in_bytes, in_bytes, in_characters, in_characters, tied]
  expect doubted(stacks) == [3, 3, 4, 4, 5, 5]
  expect links_of_stack(stacks, 5)[0] == "ŋŋŋ: aaa=AAA cc=CC !unclear_columns"
}

// Three accents make this 3 wide on a screen, 6 in characters and 9 in bytes. So the meanings under
// it line up exactly in one counting, and by each of the others some of them are extra.
const stem = "a\u{303}a\u{303}a\u{303}"

table meanings_in(counting: Counting) -> Str {
  :visible_characters => "dog -S go"
  :characters         => "dog    -S go"
  :bytes              => "dog       -S go"
}

data StackCountings { first: Counting, second: Counting, counts_label: Bool }

// Reads a sentence for each sample, and then one that fits every counting.
fn read_samples(samples: [StackCountings], is_uneven: Bool) -> List<Sentence> {
  labels = Labels { words: if is_uneven { "t" } else { "tx" } }
  var text = ""
  for sample in samples {
    label = labels.words.pad_end(if sample.counts_label { 2 } else { 0 })
    text.add("\\ref\n\\{label} {stem}a   go\n\\mb {stem} -a go\n")
    text.add("\\ge {meanings_in(sample.first)}\n\\gn {meanings_in(sample.second)}\n")
  }

  sentences_of("{text}\\ref\n\\{labels.words} a", ReadOptions { labels })
}

fn flag_unless_favored(counting: Counting, is_favored_over: fn(Counting) -> Bool) -> Flag? {
  is_clear = Counting.all.all(other => other == counting or is_favored_over(other))
  if is_clear { none } else { :unclear_columns }
}

test "a file favors the counting that more of its stacks fit, whatever their order and labels" (
  samples: [StackCountings],
  is_uneven: Bool,
) {
  counts = Counting.all.map(counting => samples.count(sample => sample.first == counting))
  sentences = read_samples(samples, is_uneven)
  for at, sample in samples {
    expect sentences[at].alignments[0].counting == sample.first
    expect sentences[at].words[0].flag
      == flag_unless_favored(sample.first, other => counts[Int(sample.first)] > counts[Int(other)])
  }

  expect counts[Int(sentences[samples.size].alignments[0].counting)] == counts.max()
}

test "second meanings are counted among themselves, and lean to their stack's counting" (
  samples: [StackCountings],
  is_uneven: Bool,
) {
  firsts = Counting.all.map(counting => samples.count(sample => sample.first == counting))
  counts = Counting.all.map(counting => samples.count(sample => sample.second == counting))
  sentences = read_samples(samples, is_uneven)
  for at, sample in samples {
    rules_out_bytes = firsts[Int(sample.first)] > firsts[Int(Counting.bytes)]
    expect sentences[at].alignments[0].second_counting == sample.second
    expect sentences[at].words[0].second_flag == flag_unless_favored(sample.second, other => {
      pair = [sample.second, other]
      lead = counts[Int(sample.second)] - counts[Int(other)]
      is_own_favored =
        lead == 0 or (rules_out_bytes and pair.has(:bytes) and pair.has(sample.first))
      if is_own_favored { sample.second == sample.first } else { lead > 0 }
    })
  }
}

test "equal counts don't flag plain letters whose labels differ in length" {
  options = ReadOptions { labels: Labels { meanings: "gloss" } }
  text = each("\\tx a\n\\mb a\n\\gloss A", "\\tx    a\n\\mb    a\n\\gloss A")
  expect read_notes(text, options).mismatches.is_empty()
}
