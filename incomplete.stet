// Finds the sentences that lack a line which the caller has chosen.

import ./choices { LineKind }
import ./notes { Sentence, Story, all_sentences }
import ./words { Language, Word, is_punctuation }

pub data IncompleteSentence {
  // The line of the notes that it begins on.
  line: Int,
  // The chosen lines that it lacks, in their default order.
  lacks: List<LineKind>,
}

// Says what's missing in a sentence, without the line's number.
export fn IncompleteSentence.describe(self) -> Text {
  var text = "this sentence lacks "
  for at, kind in @lacks {
    if at > 0 {
      text.add(if at + 1 == @lacks.size { " and " } else { ", " })
    }

    text.add(kind.description)
  }

  text
}

pub fn find_incomplete(stories: [Story], chosen: [LineKind]) -> List<IncompleteSentence> {
  claim lists_what_is_lacking(result, all_sentences(stories), chosen)

  var found = List<IncompleteSentence>()
  for at, story in stories {
    spec earlier = all_sentences(stories[..at])
    for index, sentence in story.sentences {
      invariant lists_what_is_lacking(found, earlier + story.sentences[..index], chosen)

      lacks = missing_lines(sentence, chosen)
      if not lacks.is_empty() {
        found.push(IncompleteSentence { line: sentence.line, lacks })
      }
    }
  }

  found
}

fn missing_lines(sentence: Sentence, chosen: [LineKind]) -> List<LineKind> {
  claim result == lacked_lines(sentence, chosen)

  LineKind.all.filter(kind => chosen.has(kind) and is_missing(kind, sentence))
}

fn is_missing(kind: LineKind, sentence: Sentence) -> Bool {
  claim result == not has_line(sentence, kind)

  match kind {
    :words => false
    :parts => any_spoken(sentence, word => word.parts.is_empty())
    :meanings => any_spoken(sentence, word => has_no_meaning(word, :first))
    :second_meanings => any_spoken(sentence, word => has_no_meaning(word, :second))
    :translation => sentence.translation.is_empty()
    :second_translation => sentence.second_translation.is_empty()
  }
}

// Punctuation needs nothing under it.
fn any_spoken(sentence: Sentence, is_bare: fn(Word) -> Bool) -> Bool {
  sentence.words.any(word => is_bare(word) and not is_punctuation(word.text))
}

fn has_no_meaning(word: Word, language: Language) -> Bool {
  word.unlinked_in(language).is_empty()
    and word.parts.all(part => part.meanings_in(language).is_empty())
}

// The list has just the sentences that lack a chosen line, in order, each with all that it lacks.
pub spec fn lists_what_is_lacking(
  listed: [IncompleteSentence],
  sentences: [Sentence],
  chosen: [LineKind],
) -> Bool {
  lacking = sentences.filter(sentence => lacked_lines(sentence, chosen).size > 0)
  listed.size == lacking.size and every at, entry in listed {
    entry.line == lacking[at].line and entry.lacks == lacked_lines(lacking[at], chosen)
  }
}

spec fn lacked_lines(sentence: Sentence, chosen: [LineKind]) -> [LineKind] {
  opaque

  LineKind.all.filter(kind => chosen.has(kind) and not has_line(sentence, kind))
}

spec fn has_line(sentence: Sentence, kind: LineKind) -> Bool {
  if kind is :translation { return sentence.translation.size > 0 }
  if kind is :second_translation { return sentence.second_translation.size > 0 }
  every word in sentence.words {
    is_punctuation(word.text) or match kind {
      :parts => word.parts.size > 0
      :meanings => word.unlinked_meanings.size > 0
        or any part in word.parts { part.meanings.size > 0 }
      :second_meanings => word.unlinked_second_meanings.size > 0
        or any part in word.parts { part.second_meanings.size > 0 }
      else => true
    }
  }
}
