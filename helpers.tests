// The helpers and sample notes that several files of tests share.

import ./booklet { Booklet, Layout, write_booklet }
import ./notes { Sentence }
import ./reading { ReadOptions, read_notes }
import ./words { Language, Part, Word }

pub type SmallPage = Int where 1 <= it <= 60

pub fn sentences_of(text: Str, options: ReadOptions = ReadOptions {}) -> List<Sentence> {
  read_notes(text, options).stories.flat_map(story => story.sentences)
}

pub fn words_of(text: Str, options: ReadOptions = ReadOptions {}) -> List<Word> {
  sentences_of(text, options).flat_map(sentence => sentence.words)
}

// The words, with their second meanings and flags in place of the first.
pub fn seconds_of(text: Str, options: ReadOptions = ReadOptions {}) -> List<Word> {
  only_in(:second, words_of(text, options))
}

pub fn links_of(text: Str, options: ReadOptions = ReadOptions {}) -> List<Text> {
  brief(words_of(text, options))
}

// The translations in the first story.
pub fn translations_of(text: Str) -> List<Text> {
  read_notes(text).stories[0].sentences.map(sentence => sentence.translation)
}

pub fn reports_of(text: Str, options: ReadOptions = ReadOptions {}) -> List<Text> {
  read_notes(text, options).mismatches.map(found => "{found.line}: {found.describe()}")
}

pub fn booklet_of(text: Str, layout: Layout) -> Booklet {
  write_booklet(read_notes(text).stories, layout)
}

// Writes words briefly, as in "mipela: mi=1 -pela=PL". A flag follows a "!".
pub fn brief(words: [Word]) -> List<Text> {
  words.map(word => {
    var text = "{word.text}:"
    for meaning in word.unlinked_meanings { text.add(" ={meaning}") }
    for part in word.parts { text.add(" {part.text}={part.meanings.join("+")}") }
    if word.flag is some(flag) { text.add(" !{flag.name}") }
    text
  })
}

// The words as they'd be if this were the notes' only language.
pub fn only_in(language: Language, words: [Word]) -> List<Word> {
  words.map(word => match language {
    :first => Word {
      text: word.text,
      parts: word.parts.map(part => Part { text: part.text, meanings: part.meanings }),
      unlinked_meanings: word.unlinked_meanings,
      flag: word.flag,
    }
    :second => Word {
      text: word.text,
      parts: word.parts.map(part => Part { text: part.text, meanings: part.second_meanings }),
      unlinked_meanings: word.unlinked_second_meanings,
      flag: word.second_flag,
    }
  })
}

pub const two_languages = """
  \\ref 1
  \\tx Kapa      amnak.
  \\mb kapa      am       -nak
  \\ge cassowary walk     -PST
  \\gn muruk     wokabaut -pinis
  \\ft The cassowary walked.
  \\ftn Muruk i wokabaut pinis.
  """

// This was aligned in characters, with nothing under "-a" and two meanings under "go". In bytes it
// would be flawless.
pub const faulty = """
  \\tx ŋɨŋa   go
  \\mb ŋɨŋ -a go
  \\ge dog    go PST
  """

// This lines up in every counting. In bytes "cc" belongs to the first word, and otherwise to "b".
pub const tied = """
  \\tx ŋŋŋ b
  \\mb aaa cc b
  \\ge AAA CC B
  """

// In bytes the meaning is under the second word, and in characters it's under the third.
pub const either_way = """
  \\tx ŋŋ b c
  \\mb ŋŋ b c
  \\ge      X
  """
