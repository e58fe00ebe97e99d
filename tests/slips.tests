// Notes that were aligned, and then had a space typed into them.

import random
import /columns { Counting }
import /reading { ReadOptions, read_notes }
import /words { Word }
import ./samples { SamplePart, SampleWord, Spelling, aligned }

fn words_of(text: Str, counting: Counting? = none) -> List<Word> {
  read_notes(text, ReadOptions { counting }).stories[0].sentences[0].words
}

fn any_spelling(edit rng: random.Rng) -> Spelling { Spelling.all[rng.below(Spelling.all.size)] }

fn any_part(edit rng: random.Rng) -> SamplePart {
  SamplePart { spelling: any_spelling(edit rng), meaning: any_spelling(edit rng) }
}

// A few words, with a meaning for every part.
fn glossed_sample(seed: u32) -> List<SampleWord> {
  var rng = random.new(seed)
  List.filled_by(2 + rng.below(3), _ => SampleWord {
    spelling: any_spelling(edit rng),
    stem: any_part(edit rng),
    affixes: List.filled_by(rng.below(3), _ => any_part(edit rng)),
  })
}

// The text with one more space before an item, for each item in turn.
fn slips_of(text: Str) -> List<Text> {
  var slips = List<Text>()
  for at in 1..text.size {
    if text[at - 1] == ' ' and text[at] != ' ' {
      slips.push("{text.first_bytes(at)} {text.last_bytes(text.size - at)}")
    }
  }

  slips
}

// Nothing can tell such a stack from one that was meant as it stands.
fn is_flawless_somehow(text: Str) -> Bool {
  Counting.all.any(counting => words_of(text, counting).all(word => word.flag is none))
}

test "wherever a space is typed, a word is right or else flagged" (seed: u32, counting: Counting) {
  sample = glossed_sample(seed)
  for text in slips_of(aligned(sample, counting)) {
    for at, word in words_of(text) {
      if word.flag is none {
        expect word == sample[at].expected() or is_flawless_somehow(text)
      }
    }
  }
}
