part of reading

proof fn stack_is_spoken(stack: WrittenStack, words: [Word], counting: Counting, rulers: [Ruler]) {
  require is_read_as(stack, words, counting, rulers)
  claim words.map(word => word.text.bytes) == stack.spoken()

  if rulers.first_where(each_ruler => each_ruler.place(stack).is_linked_as(words, :first))
      is some(ruler) {
    items_are_pieces(stack.words.rest, ruler.first_column(stack.words), ruler.counting)
  }
}

proof fn words_are_spoken(
  stacks: [WrittenStack],
  words: [Word],
  alignments: [Alignment],
  rulers: Rulers,
) {
  require are_read_as(stacks, words, alignments, rulers)
  claim words.map(word => word.text.bytes) == stacks.flat_map(stack => stack.spoken())

  if stacks.last() is some(stack) and alignments.last() is some(alignment) {
    spec first = words.size - stack.spoken().size
    stack_is_spoken(stack, words[first..], alignment.counting, rulers.first)
    words_are_spoken(
      stacks[..stacks.size - 1],
      words[..first],
      alignments[..alignments.size - 1],
      rulers,
    )
  }
}

// Two readings, one after the other, are a reading of all their stacks.
proof fn readings_join(
  stacks: [WrittenStack],
  words: [Word],
  alignments: [Alignment],
  more_stacks: [WrittenStack],
  more_words: [Word],
  more_alignments: [Alignment],
  rulers: Rulers,
) {
  require are_read_as(stacks, words, alignments, rulers)
  require are_read_as(more_stacks, more_words, more_alignments, rulers)
  claim are_read_as(stacks + more_stacks, words + more_words, alignments + more_alignments, rulers)
  decreases more_stacks.size

  if more_stacks.last() is some(stack) {
    readings_join(
      stacks,
      words,
      alignments,
      more_stacks[..more_stacks.size - 1],
      more_words[..more_words.size - stack.spoken().size],
      more_alignments[..more_alignments.size - 1],
      rulers,
    )
  }
}

spec fn are_each_read(outlines: [SentenceOutline], sentences: [Sentence], rulers: Rulers) -> Bool {
  outlines.size == sentences.size and every at, sentence in sentences {
    are_read_as(outlines[at].written_stacks(), sentence.words, sentence.alignments, rulers)
  }
}

proof fn sentences_are_read(outlines: [SentenceOutline], sentences: [Sentence], rulers: Rulers) {
  require are_each_read(outlines, sentences, rulers)
  claim are_read_as(
    stacks_of_sentences(outlines),
    sentences.flat_map(sentence => sentence.words),
    sentences.flat_map(sentence => sentence.alignments),
    rulers,
  )

  if sentences.size > 0 {
    spec last = sentences.size - 1
    sentences_are_read(outlines[..last], sentences[..last], rulers)
    readings_join(
      stacks_of_sentences(outlines[..last]),
      sentences[..last].flat_map(sentence => sentence.words),
      sentences[..last].flat_map(sentence => sentence.alignments),
      outlines[last].written_stacks(),
      sentences[last].words,
      sentences[last].alignments,
      rulers,
    )
  }
}

proof fn stories_are_read(outlines: [StoryOutline], stories: [Story], rulers: Rulers) {
  require outlines.size == stories.size
  require every at, story in stories {
    are_each_read(outlines[at].sentences, story.sentences, rulers)
  }

  claim are_read_as(
    stacks_of_stories(outlines),
    all_words(stories),
    all_alignments(stories),
    rulers,
  )

  if stories.size > 0 {
    spec last = stories.size - 1
    spec sentences = stories[last].sentences
    stories_are_read(outlines[..last], stories[..last], rulers)
    sentences_are_read(outlines[last].sentences, sentences, rulers)
    readings_join(
      stacks_of_stories(outlines[..last]),
      all_words(stories[..last]),
      all_alignments(stories[..last]),
      stacks_of_sentences(outlines[last].sentences),
      sentences.flat_map(sentence => sentence.words),
      sentences.flat_map(sentence => sentence.alignments),
      rulers,
    )
  }
}
