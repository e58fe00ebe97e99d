// Whatever was aligned, by whichever counting, the reader gets it back or flags it.

import /columns { Counting }
import /helpers { words_of }
import /reading { ReadOptions, read_notes }
import /words { Word }
import ./samples { SampleWord, aligned, telling_sample }

test "with the counting given, every link is recovered" (sample: [SampleWord], counting: Counting) {
  expect words_of(aligned(sample, counting), ReadOptions { counting })
    == sample.map(word => word.expected())
}

test "with the counting detected, a word is right or else flagged" (
  stacks: [List<SampleWord>],
  counting: Counting,
) {
  text = stacks.map(sample => aligned(sample, counting)).join("\n")
  expected = stacks.flat_map(sample => sample.map(word => word.expected()))
  found = words_of(text)
  expect found.size == expected.size
  for at, word in found {
    expect word.text == expected[at].text
    if word.flag is none { expect word == expected[at] }
  }

  reported = read_notes(text).mismatches.count(mismatch => mismatch.problem is :flagged_word(_))
  expect reported == found.count(word => word.flag is not none)
}

test "one telling stack is enough to recover a whole file's links, and only ties are doubted" (
  stacks: [List<SampleWord>],
  counting: Counting,
) {
  all = stacks + [telling_sample()]
  text = all.map(sample => aligned(sample, counting)).join("\n")
  var expected = List<Word>()
  for sample in all {
    alone = words_of(aligned(sample, counting))
    for at, written in sample {
      var word = written.expected()
      if word.flag is none and alone[at].flag is not none { word.flag = :unclear_columns }
      expected.push(word)
    }
  }

  expect words_of(text) == expected
}

test "in a file that mixes countings, a word is right or else flagged" (
  stacks: [(List<SampleWord>, Counting)],
  favored: Counting?,
) {
  told = Counting.all.filter(counting => favored is none or favored == counting)
  all = stacks + told.map(counting => (telling_sample(), counting))
  found = words_of(all.map(((sample, counting)) => aligned(sample, counting)).join(""))
  expected = all.flat_map(((sample, _)) => sample.map(word => word.expected()))
  expect found.size == expected.size
  for at, word in found {
    if word.flag is none { expect word == expected[at] }
  }
}

type Scrap =
  | words
  | parts
  | meanings
  | second_meanings
  | second_translation
  | reference
  | story
  | translation
  | note
  | line_end
  | space
  | tab
  | letter
  | eng

table scrap_text(scrap: Scrap) -> Str {
  :words              => "\n\\tx "
  :parts              => "\n\\mb "
  :meanings           => "\n\\ge "
  :second_meanings    => "\n\\gn "
  :second_translation => "\n\\ftn "
  :reference          => "\n\\ref "
  :story              => "\n\\id "
  :translation        => "\n\\ft "
  :note               => "\n\\nt "
  :line_end           => "\n"
  :space              => " "
  :tab                => "\t"
  :letter             => "q"
  :eng                => "ŋ"
}

test "however jumbled the lines are, none of their text is lost" (scraps: [Scrap]) {
  text = scraps.map(scrap_text).join("")
  notes = read_notes(text)
  var kept = notes.header.map(field => copy field.text)
  for story in notes.stories {
    kept.push(story.title)
    for field in story.fields { kept.push(field.text) }
    for sentence in story.sentences {
      kept.push(sentence.reference + sentence.translation + sentence.second_translation)
      for field in sentence.fields { kept.push(field.text) }
      for word in sentence.words {
        kept.push(word.text + (word.unlinked_meanings + word.unlinked_second_meanings).join(""))
        for part in word.parts {
          kept.push(part.text + (part.meanings + part.second_meanings).join(""))
        }
      }
    }
  }

  letter = each("q", "ŋ")
  expect kept.join("").count(letter) == text.count(letter)
}

test "wherever an editor breaks a line, a word that's given parts is right or else flagged" (
  sample: [SampleWord],
  counting: Counting,
  place: u16,
) {
  text = aligned(sample, counting)
  at = text.first_bytes(Int(place) % text.size).find_last(' ') else return
  broken = "{text.first_bytes(at)}\n{text.last_bytes(text.size - at - 1)}"
  for index, word in words_of(broken, ReadOptions { counting }) {
    if word.flag is none and not word.parts.is_empty() { expect word == sample[index].expected() }
  }
}
