// The stories, sentences and stacks of some notes, before any of their lines are linked.

import ./lines { Line }
import ./mismatches { Mismatch }
import ./stacking { WrittenStack }
import ./words { Language }

// A line that the reader keeps but doesn't interpret, such as a note or the speaker's name.
pub data Field { line: Int, label: Text, text: Text }

// A line of words, and the lines that are aligned under it.
pub data Stack {
  words: Line,
  parts: Line? = none,
  meanings: Line? = none,
  // Whether one of those goes on in a line with no label, whose columns can't be known.
  is_broken: Bool = false,
  second_meanings: Line? = none,
  // The same, for the words, the parts and the second meanings.
  is_second_broken: Bool = false,
}

// The stack with its second meanings in place of the first.
pub fn Stack.in_second_language(self) -> Stack {
  Stack { words: @words, parts: @parts, meanings: @second_meanings, is_broken: @is_second_broken }
}

pub data SentenceOutline {
  line: Int,
  reference: Text = "",
  stacks: List<Stack> = [],
  translation: Text = "",
  second_translation: Text = "",
  fields: List<Field> = [],
  begins_with_translation: Bool = false,
  // The first line of each translation that comes before the words.
  early_translations: List<TranslationLine> = [],
  // The first line after the words that adds to one of those.
  repeated_translation: Int? = none,
}

pub data TranslationLine { line: Int, language: Language }

pub fn SentenceOutline.translation_in(self, language: Language) -> edit Text {
  if language is :first { @translation } else { @second_translation }
}

pub data StoryOutline {
  title: Text = "",
  fields: List<Field> = [],
  sentences: List<SentenceOutline> = [],
}

pub data Outline { header: List<Field>, stories: List<StoryOutline>, mismatches: List<Mismatch> }

pub spec fn Stack.written(self) -> WrittenStack {
  WrittenStack {
    words: @words.written(),
    parts: if @parts is some(line) { line.written() } else { none },
    meanings: if @meanings is some(line) { line.written() } else { none },
    second_meanings: if @second_meanings is some(line) { line.written() } else { none },
  }
}

pub spec fn SentenceOutline.written_stacks(self) -> [WrittenStack] {
  @stacks.map(stack => stack.written())
}

pub spec fn stacks_of_sentences(sentences: [SentenceOutline]) -> [WrittenStack] {
  sentences.flat_map(sentence => sentence.written_stacks())
}

pub spec fn stacks_of_stories(stories: [StoryOutline]) -> [WrittenStack] {
  stories.flat_map(story => stacks_of_sentences(story.sentences))
}
