part of outline_reader

// The reader's nested records, seen as one list of stacks.
spec fn Reader.stacking(self) -> Stacking {
  earlier = earlier_stacks(@outline.stories)
  Stacking {
    stacks: earlier + last_stacks(@outline.stories),
    open: if @open_stack is some(index) { earlier.size + index } else { none },
  }
}

spec fn Reader.is_valid(self) -> Bool {
  index = @open_stack else return true
  0 <= index < last_stacks(@outline.stories).size and not (@previous == :words and @is_translated)
}

// The stacks of the sentence that's being read.
spec fn last_stacks(stories: [StoryOutline]) -> [WrittenStack] {
  story = stories.last() else return []
  sentence = story.sentences.last() else return []
  sentence.written_stacks()
}

// The stacks before that sentence.
spec fn earlier_stacks(stories: [StoryOutline]) -> [WrittenStack] {
  story = stories.last() else return []
  stacks_of_stories(stories[..stories.size - 1])
    + stacks_of_sentences(story.sentences[..max(0, story.sentences.size - 1)])
}

proof fn all_stacks(stories: [StoryOutline]) {
  claim stacks_of_stories(stories) == earlier_stacks(stories) + last_stacks(stories)
}

// Only titles, translations, fields or mismatches differ.
spec fn Reader.stacks_like(self, other: Reader) -> Bool {
  earlier_stacks(@outline.stories) == earlier_stacks(other.outline.stories)
    and last_stacks(@outline.stories) == last_stacks(other.outline.stories)
    and @previous == other.previous
    and @open_stack == other.open_stack
    and @is_translated == other.is_translated
}
