import ./words { Word }

// Writes words briefly, as in "mipela: mi=1 -pela=PL". A flag follows a "!".
pub fn brief(words: [Word]) -> List<Text> {
  words.map(word => {
    var text = "{word.text}:"
    for meaning in word.unlinked_meanings { text.add(" ={meaning}") }
    for part in word.parts { text.add(" {part.text}={part.meanings.join("+")}") }
    if word.flag is some(flag) { text.add(" !{flag.name}") }
    text
  })
}
