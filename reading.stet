// Reads the text of field notes into records.

part proofs/reading

import ./columns { Counting, items_are_pieces }
import ./first_meanings { is_read_as }
import ./labels { Labels }
import ./line_checks { reports_lines_after_blanks }
import ./lines { split_lines, written_lines }
import ./mismatches { Mismatch, Problem, is_reported }
import ./notes {
  Alignment, Notes, Sentence, Story, all_alignments, all_words, has_well_formed_words,
}
import ./outline { SentenceOutline, StoryOutline, stacks_of_sentences, stacks_of_stories }
import ./outline_reader { read_outline }
import ./rulers { Ruler, candidate_rulers }
import ./second_meanings { Rulers, Surveys, has_second_meanings_of }
import ./stacking { Stacking, WrittenStack, spoken_words, stacks_hold_the_spoken_words }
import ./typesetting { is_well_formed }
import ./unknown_labels { is_known_or_reported }
import ./words { Language, Word }

pub data ReadOptions {
  labels: Labels = Labels {},
  // What the alignment counted. If it's none, that's detected for each line of words.
  counting: Counting? = none,
}

pub type ReadError =
  // The line with this number isn't UTF-8.
  | not_utf8(Int)
  // A label is empty, has a blank or a backslash in it, or is the same as another.
  | bad_labels

export fn ReadError.describe(self) -> Text {
  match self {
    :not_utf8(line) => "line {line} isn't UTF-8"
    :bad_labels => "the labels must differ, and can't be empty or have a blank or a backslash"
  }
}

// The labels of SIL's Toolbox, with the counting detected.
export fn default_options() -> ReadOptions { ReadOptions {} }

// Reads notes, which are UTF-8. What's wrong with their content is listed in the result's
// mismatches, and doesn't make the call fail.
export fn read_notes(text: [u8], options: ReadOptions = ReadOptions {}) -> Notes fails ReadError {
  spec written = written_lines(text)
  claim succeeds == (options.labels.are_usable() and is_utf8(text))

  // The speaker's words come back whole, character for character, and in order.
  claim if succeeds {
    all_words(result.stories).map(word => word.text.bytes) == spoken_words(written, options.labels)
  }

  // Each part and meaning is with what it was written under, so none shifts over. This covers
  // second meanings too, and their flags.
  claim if succeeds {
    are_read_as(
      Stacking.of(written, options.labels).stacks,
      all_words(result.stories),
      all_alignments(result.stories),
      Rulers {
        first: candidate_rulers(options.labels, options.counting, :first),
        second: candidate_rulers(options.labels, options.counting, :second),
      },
    )
  }

  // A word with a meaning that's missing, extra or only a placeholder is flagged and reported.
  claim if succeeds {
    every story in result.stories {
      every sentence in story.sentences {
        every word in sentence.words {
          word.is_flagged_by_meanings() and is_reported(word, result.mismatches)
        }
      }
    }
  }

  // No line is left out of the booklet for its label without a report, unless that label is known.
  claim if succeeds {
    every line in written {
      is_known_or_reported(line, options.labels, result.mismatches)
    }
  }

  // Nor is speech that lacks its label, if a blank line is above it.
  claim if succeeds {
    reports_lines_after_blanks(split_lines(text), result.mismatches)
  }

  // So the claims of `write_booklet` and `wrap_words` cover whatever is read.
  claim if succeeds { result.stories.all(story => has_well_formed_words(story)) }

  if not options.labels.are_usable() { fail :bad_labels }
  lines = split_lines(text) catch e { fail ReadError.not_utf8(e.line) }
  outline = read_outline(lines, options.labels)
  surveys = Surveys.of(
    outline,
    candidate_rulers(options.labels, options.counting, :first),
    candidate_rulers(options.labels, options.counting, :second),
  )

  spec outlines = outline.stories
  var mismatches = outline.mismatches
  stories = outline.stories.map(story => link_story(story, surveys, edit mismatches))

  proof stories_are_read(outlines, stories, surveys.rulers())
  proof words_are_spoken(
    stacks_of_stories(outlines),
    all_words(stories),
    all_alignments(stories),
    surveys.rulers(),
  )
  proof stacks_hold_the_spoken_words(written, options.labels)

  // Each flagged word has been reported by now, and sorting loses no report.
  prove every story in stories {
    every sentence in story.sentences {
      every word in sentence.words { is_reported(word, mismatches) }
    }
  }

  mismatches.sort_by_int(mismatch => mismatch.line)
  Notes { header: outline.header, stories, mismatches }
}

// The words are those of each stack in turn, in the counting that its alignment reports.
spec fn are_read_as(
  stacks: [WrittenStack],
  words: [Word],
  alignments: [Alignment],
  rulers: Rulers,
) -> Bool {
  stack = stacks.last() else return words.size == 0 and alignments.size == 0
  alignment = alignments.last() else return false
  first = words.size - stack.spoken().size
  first >= 0
    and is_read_as(stack, words[first..], alignment.counting, rulers.first)
    and has_second_meanings_of(stack, words[first..], alignment, rulers)
    and are_read_as(
      stacks[..stacks.size - 1],
      words[..first],
      alignments[..alignments.size - 1],
      rulers,
    )
}

fn link_story(outline: StoryOutline, surveys: Surveys, edit mismatches: List<Mismatch>) -> Story {
  claim every sentence in result.sentences {
    every word in sentence.words {
      word.is_flagged_by_meanings() and is_reported(word, mismatches)
    }
  }

  claim (old mismatches).is_prefix_of(mismatches)
  claim has_well_formed_words(result)
  claim are_each_read(outline.sentences, result.sentences, surveys.rulers())

  Story {
    title: outline.title,
    fields: outline.fields,
    sentences: outline.sentences.map(sentence => link_sentence(sentence, surveys, edit mismatches)),
  }
}

fn link_sentence(
  outline: SentenceOutline,
  surveys: Surveys,
  edit mismatches: List<Mismatch>,
) -> Sentence {
  claim every word in result.words {
    word.is_flagged_by_meanings() and is_reported(word, mismatches)
  }

  claim (old mismatches).is_prefix_of(mismatches)
  claim every word in result.words { is_well_formed(word) }
  claim are_read_as(outline.written_stacks(), result.words, result.alignments, surveys.rulers())

  var sentence = Sentence {
    line: outline.line,
    reference: outline.reference,
    translation: outline.translation,
    second_translation: outline.second_translation,
    fields: outline.fields,
  }

  for at, stack in outline.stacks {
    // The sentence so far is a reading of the stacks so far.
    invariant are_read_as(
      outline.written_stacks()[..at],
      sentence.words,
      sentence.alignments,
      surveys.rulers(),
    )

    (words, alignment) = surveys.link(stack)
    proof stack_is_spoken(stack.written(), words, alignment.counting, surveys.first.rulers)
    report_flags(words, stack.words.number, edit mismatches)
    sentence.alignments.push(alignment)
    sentence.words.append(words)
  }

  sentence
}

fn report_flags(words: [Word], line: Int, edit mismatches: List<Mismatch>) {
  claim every word in words { is_reported(word, mismatches) }
  claim (old mismatches).is_prefix_of(mismatches)

  for at, word in words {
    for language in Language.all {
      problem = Problem.of_word(word, at + 1, language) else continue
      mismatches.push(Mismatch { line, problem })
    }
  }
}
