// Notes that were aligned, and then had a space typed into them.

import random
import /columns { Counting, measure }
import /helpers { seconds_of, sentences_of, words_of }
import /links { Grid }
import /reading { ReadOptions }
import /words { Part }
import ./samples {
  SamplePart, SampleWord, Spelling, aligned, aligned_twice, retranslated, telling_sample,
}

fn any_spelling(edit rng: random.Rng) -> Spelling { Spelling.all[rng.below(Spelling.all.size)] }

fn any_part(edit rng: random.Rng) -> SamplePart {
  SamplePart { spelling: any_spelling(edit rng), meaning: any_spelling(edit rng) }
}

// A few words, with a meaning for every part.
fn glossed_sample(seed: u32) -> List<SampleWord> {
  var rng = random.new(seed)
  List.filled_by(2 + rng.below(3), _ => SampleWord {
    spelling: any_spelling(edit rng),
    stem: any_part(edit rng),
    affixes: List.filled_by(rng.below(3), _ => any_part(edit rng)),
  })
}

// The text with one more space before an item, for each item in turn.
fn slips_of(text: Str) -> List<Text> {
  var slips = List<Text>()
  for at in 1..text.size {
    if text[at - 1] == ' ' and text[at] != ' ' {
      slips.push("{text.first_bytes(at)} {text.last_bytes(text.size - at)}")
    }
  }

  slips
}

// Nothing can tell such a stack from one that was meant as it stands, perhaps with a word skipped.
fn lines_up_somehow(text: Str) -> Bool {
  Counting.all.any(counting => {
    words_of(text, ReadOptions { counting }).all(word => word.flag is none | some(:not_glossed))
  })
}

fn has_silent_error(text: Str, sample: [SampleWord]) -> Bool {
  for at, word in words_of(text) {
    if word.flag is none and word != sample[at].expected() { return true }
  }

  false
}

test "wherever a space is typed, a word is right or else flagged" (seed: u32, counting: Counting) {
  sample = glossed_sample(seed)
  misread = slips_of(aligned(sample, counting)).filter(text => has_silent_error(text, sample))
  expect misread.filter(text => not lines_up_somehow(text)) == []
}

fn is_in_columns_somehow(text: Str) -> Bool {
  Counting.all.any(counting => {
    rows = text.lines().map(line => measure(line.last_bytes(line.size - 3), 0, counting))
    Grid { words: rows[0], parts: rows[1], meanings: rows[2] }.fit().is_in_columns
  })
}

test "in a file that's aligned one way, a space among the meanings moves none of them" (
  seed: u32,
  counting: Counting,
) {
  sample = glossed_sample(seed)
  tidy = aligned(sample, counting)
  others = "\\ref 2\n" + aligned(telling_sample(), counting).repeat(3)
  for text in slips_of(tidy) {
    if text.lines()[2] == tidy.lines()[2] or is_in_columns_somehow(text) { continue }
    expect sentences_of(text + others)[0].words.map(word => word.parts)
      == sample.map(word => word.expected().parts)
  }
}

test "a slip that looks just like a skipped word is reported as one" {
  text = """
    \\tx -im       -im
    \\mb a\u{303}p a\u{303}p  ꞌo
    \\ge ꞌo 犬  犬
    """
  expect words_of(text).map(word => word.flag) == [none, :not_glossed]
}

test "a word that gets its neighbor's part is flagged, even if only one counting shows that" {
  text = """
    \\tx i         a\u{303}p
    \\mb ꞌo -im a\u{303}p ŋa ŋa
    \\ge ꞌo i   ꞌo -im ɨŋɨ
    """
  expect words_of(text).all(word => word.flag is not none)
}

test "a slip doesn't pass for a missing meaning and an extra one" {
  text = """
    \\tx -im             a\u{303}p
    \\mb ɨŋɨ 犬  -im  a\u{303}p wanpela
    \\ge -im    ꞌo 犬 a\u{303}p ŋa
    """
  expect words_of(text).all(word => word.flag is not none)
}

fn masked(meanings: Str) -> Text { meanings.replace("wanpela", "***?***").replace("-im", "-=-") }

test "with a slip or without, a placeholder changes no link and hides no other flag" (
  seed: u32,
  counting: Counting,
) {
  tidy = aligned(glossed_sample(seed), counting)
  for text in slips_of(tidy) + [tidy] {
    var expected = words_of(text)
    for edit word in expected {
      parts = word.parts.map(part => Part { ..part, meanings: part.meanings.map(masked) })
      if parts != word.parts and word.flag is none { word.flag = :unknown_meaning }
      word.parts = parts
      word.unlinked_meanings = word.unlinked_meanings.map(masked)
    }

    lines = text.lines()
    expect words_of("{lines[0]}\n{lines[1]}\n{masked(lines[2])}") == expected
  }
}

test "wherever a space is typed among second meanings, they're right or else flagged" (
  seed: u32,
  meanings: [Spelling; 5],
  counting: Counting,
  second_counting: Counting,
) {
  first = glossed_sample(seed)
  second = retranslated(first, meanings.map(meaning => some(meaning)))
  lines = aligned_twice(first, counting, second, second_counting).lines().map(line => copy line)
  for slipped in slips_of(lines[3]) {
    for at, word in seconds_of("{lines[..3].join("\n")}\n{slipped}") {
      if word.flag is none { expect word == second[at].expected() }
    }
  }
}
