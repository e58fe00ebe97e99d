// What the reader found wrong with the notes.

import ./words { Flag, Language, Word }

pub data FlaggedWord {
  text: Text,
  // Which word of its line it is, where the first is 1.
  position: Int,
  flag: Flag,
  part_count: Int,
  meaning_count: Int,
}

// A label, without its backslash, and how many lines of the notes have it.
pub data UnknownLabel { label: Text, line_count: Int }

pub type Problem =
  | flagged_word(FlaggedWord)
  // A line of parts or meanings has no line of words to go under. It's kept as a field.
  | stray_line
  // A line has no label. After a title, a translation or a field it's joined to that, and is only
  // reported if a blank line is above it. After a line of words it's read as more words, and
  // otherwise it's kept as a field with an empty label.
  | missing_label
  // A sentence, or the whole of the notes, has no words.
  | no_words
  // An invisible character, such as a no-break space or a byte order mark, is in or before a line's
  // label. The line is read as it stands, so it has some other label or none.
  | hidden_label
  // This is the first line with a label that isn't known, and may be mistyped. Such lines are kept
  // as fields, so they aren't printed.
  | unknown_label(UnknownLabel)
  // A translation comes before the words of a sentence that has no reference line. Nothing then
  // shows where the sentence ends, so it may have been given the next one's translation too.
  | early_translation
  // A sentence has the same translation label before and after its words. The lines are joined, but
  // this one may belong to a next sentence whose reference line was forgotten.
  | repeated_translation
  // A word has a second flag. The count of meanings is that of its second meanings.
  | second_flagged_word(FlaggedWord)
  // One of the eight labels is in the middle of a line, where it's read as text. This is the first
  // such, without its backslash.
  | misplaced_label(Text)
  // A line has an item that's made only of invisible characters, which is read like any other. This
  // is the first character of the first such item.
  | invisible_item(Char)

// The problem to report, if the word has a flag in this language.
pub fn Problem.of_word(word: Word, position: Int, language: Language) -> Problem? {
  flag = try word.flag_in(language)
  flagged = FlaggedWord {
    text: word.text,
    position,
    flag,
    part_count: word.part_count(),
    meaning_count: word.meaning_count_in(language),
  }

  if language is :first { :flagged_word(flagged) } else { :second_flagged_word(flagged) }
}

// `line` is a line of the notes, where the first is 1.
pub data Mismatch { line: Int, problem: Problem }

// For each flag that the word has, a mismatch names the word, that flag and its language.
pub spec fn is_reported(word: Word, mismatches: [Mismatch]) -> Bool {
  (word.flag is none or any mismatch in mismatches {
    mismatch.problem is :flagged_word(named) and named.text == word.text and word.flag == named.flag
  })
    and (word.second_flag is none or any mismatch in mismatches {
      mismatch.problem is :second_flagged_word(named)
        and named.text == word.text
        and word.second_flag == named.flag
    })
}

// Says what's wrong in a sentence, without the line's number.
export fn Mismatch.describe(self) -> Text {
  match @problem {
    :flagged_word(word) => word.describe()
    :second_flagged_word(word) => "in the second meanings, {word.describe()}"
    :stray_line => "these parts or meanings have no line of words above them"
    :missing_label => "this line has no label"
    :no_words => "no line of words follows"
    :hidden_label => "an invisible character hides this line's label"
    :unknown_label(unknown) => {
      lines = unknown.line_count.with_noun("line", "lines")
      "the label \"{unknown.label}\" is unknown, and is on {lines}"
    }
    :early_translation =>
      "this translation comes before its words, in a sentence with no reference line"
    :repeated_translation => "this sentence has a translation both before and after its words"
    :misplaced_label(label) => "the label \"{label}\" is in the middle of this line"
    :invisible_item(first) =>
      "this line has an invisible item, which begins with U+{Int(first).hex(4).upper_ascii()}"
  }
}

fn FlaggedWord.describe(self) -> Text { "word {@position}, \"{@text}\", {@complaint()}" }

fn FlaggedWord.complaint(self) -> Text {
  match @flag {
    :counts_differ => {
      parts = @part_count.with_noun("part", "parts")
      "has {parts} but {@meaning_count.with_noun("meaning", "meanings")}"
    }
    :unclear_columns => "has columns that can be read in more than one way"
    :not_glossed => "has no parts or meanings"
    :out_of_line => "isn't lined up with its parts and meanings"
    :unknown_meaning => "has a placeholder for a meaning"
  }
}
