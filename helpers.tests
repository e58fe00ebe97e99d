import ./words { Language, Part, Word }

// Writes words briefly, as in "mipela: mi=1 -pela=PL". A flag follows a "!".
pub fn brief(words: [Word]) -> List<Text> {
  words.map(word => {
    var text = "{word.text}:"
    for meaning in word.unlinked_meanings { text.add(" ={meaning}") }
    for part in word.parts { text.add(" {part.text}={part.meanings.join("+")}") }
    if word.flag is some(flag) { text.add(" !{flag.name}") }
    text
  })
}

// The words as they'd be if this were the notes' only language.
pub fn only_in(language: Language, words: [Word]) -> List<Word> {
  words.map(word => match language {
    :first => Word {
      text: word.text,
      parts: word.parts.map(part => Part { text: part.text, meanings: part.meanings }),
      unlinked_meanings: word.unlinked_meanings,
      flag: word.flag,
    }
    :second => Word {
      text: word.text,
      parts: word.parts.map(part => Part { text: part.text, meanings: part.second_meanings }),
      unlinked_meanings: word.unlinked_second_meanings,
      flag: word.second_flag,
    }
  })
}

pub const two_languages = """
  \\ref 1
  \\tx Kapa      amnak.
  \\mb kapa      am       -nak
  \\ge cassowary walk     -PST
  \\gn muruk     wokabaut -pinis
  \\ft The cassowary walked.
  \\ftn Muruk i wokabaut pinis.
  """
