// Takes whole made-up collections from notes to booklet, for the jobs that aren't proved.

import unicode
import /blocks { wrap_words }
import /booklet { Layout, write_booklet }
import /columns { Counting, measure }
import /helpers { SmallPage }
import /mismatches { FlaggedWord, Mismatch }
import /notes { Notes }
import /reading { ReadOptions, read_notes }
import ./samples { SampleWord, aligned }

type SampleStack = List<SampleWord> where 1 <= it.size <= 4
type SampleSentence = List<SampleStack> where 1 <= it.size <= 3
type SampleStory = List<SampleSentence> where it.size <= 3
type Collection = List<SampleStory> where it.size <= 3

// Stories and sentences are named by their indexes.
fn notes_of(collection: Collection, counting: Counting, has_references: Bool = true) -> Notes {
  var text = ""
  for story_index, story in collection {
    text.add("\\id Story {story_index}\n")
    for index, sentence in story {
      if has_references { text.add("\\ref {index}\n") }
      for stack in sentence { text.add(aligned(stack, counting)) }
      text.add("\\ft Sentence {index}\nof story {story_index}\n")
    }
  }

  read_notes(text, ReadOptions { counting })
}

test "each word comes back in its own sentence and story, with its own translation" (
  collection: Collection,
  counting: Counting,
  has_references: Bool,
) {
  stories = notes_of(collection, counting, has_references).stories
  expect stories.map(story => story.sentences.size) == collection.map(story => story.size)
  for story_index, story in stories {
    expect story.title == "Story {story_index}"
    for index, sentence in story.sentences {
      written = collection[story_index][index]
      expect sentence.words == written.flat_map(stack => stack.map(word => word.expected()))
      expect sentence.reference == if has_references { "{index}" } else { "" }
      expect sentence.translation == "Sentence {index} of story {story_index}"
    }
  }
}

test "each word that lacks a meaning is listed once, with its line, position and counts" (
  sentence: SampleSentence,
  counting: Counting,
) {
  var expected = List<Mismatch>()
  for index, stack in sentence {
    for at, sample in stack {
      word = sample.expected()
      flag = word.flag else continue
      flagged = FlaggedWord {
        text: word.text,
        position: at + 1,
        flag,
        part_count: word.parts.size,
        meaning_count: word.parts.sum(part => part.meanings.size),
      }

      // The stacks follow the title and the reference.
      expected.push(Mismatch { line: 3 + 3 * index, problem: :flagged_word(flagged) })
    }
  }

  expect notes_of([[sentence]], counting).mismatches == expected
}

test "carets start under each flagged word, and under no other" (
  sample: [SampleWord],
  page: SmallPage,
) {
  words = sample.map(word => word.expected())
  for block in wrap_words(words, page) {
    var expected = List<Int>()
    for at, token in measure(block.words, 0, :visible_characters) {
      if words[block.first_word + at].flag is not none { expected.push(token.start) }
    }

    expect measure(block.marks, 0, :bytes).map(token => token.start) == expected
  }
}

test "a line only runs off the page if even the narrowest page wouldn't break it" (
  collection: Collection,
  width: SmallPage,
) {
  stories = notes_of(collection, :bytes).stories
  narrowest = write_booklet(stories, Layout { width: 1, marks_flags: true }).text
  unbreakable = narrowest.lines()
  booklet = write_booklet(stories, Layout { width, marks_flags: true })
  for line in booklet.text.lines() {
    expect unicode.display_width(line) <= width or unbreakable.has(line)
  }
}
