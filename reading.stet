// Reads the text of field notes into records.

import ./columns { Counting, without_blanks }
import ./lines { split_lines }
import ./mismatches { FlaggedWord, Mismatch }
import ./notes { Alignment, Notes, Sentence, Story }
import ./outline { Labels, Outline, SentenceOutline }
import ./rulers { Survey, candidate_rulers }
import ./words { Word }

pub data ReadOptions {
  labels: Labels = Labels {},
  // What the alignment counted. If it's none, that's detected for each line of words.
  counting: Counting? = none,
}

pub type ReadError =
  // The line with this number isn't UTF-8.
  | not_utf8(Int)
  // A label is empty, has a blank or a backslash in it, or is the same as another.
  | bad_labels

export fn ReadError.describe(self) -> Text {
  match self {
    :not_utf8(line) => "line {line} isn't UTF-8"
    :bad_labels => "the labels must differ, and can't be empty or have a blank or a backslash"
  }
}

// The labels of SIL's Toolbox, with the counting detected.
export fn default_options() -> ReadOptions { ReadOptions {} }

// Reads notes, which are UTF-8. What's wrong with their content is listed in the result's
// mismatches, and doesn't make the call fail.
export fn read_notes(text: [u8], options: ReadOptions = ReadOptions {}) -> Notes fails ReadError {
  claim if succeeds {
    every story in result.stories {
      every sentence in story.sentences {
        every word in sentence.words { word.is_flagged_by_count() }
      }
    }
  }

  if not options.labels.are_usable() { fail :bad_labels }
  lines = split_lines(text) catch e { fail ReadError.not_utf8(e.line) }
  outline = Outline.of(lines, options.labels)
  survey = Survey.of(outline, candidate_rulers(options.labels, options.counting))

  var mismatches = outline.mismatches
  stories = outline.stories.map(story => Story {
    title: story.title,
    fields: story.fields,
    sentences: story.sentences.map(sentence => link_sentence(sentence, survey, edit mismatches)),
  })

  mismatches.sort_by_int(mismatch => mismatch.line)
  Notes { header: outline.header, stories, mismatches }
}

fn link_sentence(
  outline: SentenceOutline,
  survey: Survey,
  edit mismatches: List<Mismatch>,
) -> Sentence {
  claim every word in result.words { word.is_flagged_by_count() }
  claim result.words.flat_map(word => word.text.bytes)
    == outline.stacks.flat_map(stack => without_blanks(stack.words.rest.bytes))

  var sentence = Sentence {
    line: outline.line,
    reference: outline.reference,
    translation: outline.translation,
    fields: outline.fields,
  }

  for stack in outline.stacks {
    (words, counting) = survey.link(stack)
    report_flags(words, stack.words.number, edit mismatches)
    sentence.alignments.push(Alignment { line: stack.words.number, counting })
    sentence.words.append(words)
  }

  sentence
}

fn report_flags(words: [Word], line: Int, edit mismatches: List<Mismatch>) {
  for at, word in words {
    flag = word.flag else continue
    flagged = FlaggedWord {
      text: word.text,
      position: at + 1,
      flag,
      part_count: word.part_count(),
      meaning_count: word.meaning_count(),
    }

    mismatches.push(Mismatch { line, problem: :flagged_word(flagged) })
  }
}
