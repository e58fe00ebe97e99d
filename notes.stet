// The records that notes are read into.

import ./columns { Counting }
import ./mismatches { Mismatch }
import ./outline { Field }
import ./typesetting { is_well_formed }
import ./words { Word }

// How one line of words, and the lines under it, were aligned. Where the counting makes no
// difference, as on plain ASCII, it's the one that the rest of the notes favor, or else characters.
pub data Alignment {
  line: Int,
  counting: Counting,
  // How its second meanings were aligned under the parts, if it has a line of those.
  second_counting: Counting? = none,
}

// A reference or a translation that's missing is empty.
pub data Sentence {
  // The line of the notes that it begins on.
  line: Int,
  reference: Text = "",
  words: List<Word> = [],
  translation: Text = "",
  fields: List<Field> = [],
  // One for each line of words that it was written on.
  alignments: List<Alignment> = [],
  second_translation: Text = "",
}

// Sentences that come before any title are in a story whose title is empty.
pub data Story { title: Text = "", fields: List<Field> = [], sentences: List<Sentence> = [] }

pub data Notes {
  // The fields that come before the first story.
  header: List<Field>,
  stories: List<Story>,
  // In the order of their lines. A word has one for each of its flags.
  mismatches: List<Mismatch>,
}

pub spec fn all_sentences(stories: [Story]) -> [Sentence] {
  stories.flat_map(story => story.sentences)
}

pub spec fn all_words(stories: [Story]) -> [Word] {
  all_sentences(stories).flat_map(sentence => sentence.words)
}

pub spec fn all_alignments(stories: [Story]) -> [Alignment] {
  all_sentences(stories).flat_map(sentence => sentence.alignments)
}

pub spec fn has_well_formed_words(story: Story) -> Bool {
  every sentence in story.sentences { sentence.words.all(word => is_well_formed(word)) }
}
