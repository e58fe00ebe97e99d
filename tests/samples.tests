// Made-up sentences, and an aligner that writes them as notes. It shares no code with the reader.

import /columns { Counting }
import /words { Part, Word }

// Each spelling has its width in bytes, in characters and on the screen.
pub table Spelling | text: Str   | bytes: Int | characters: Int | visible: Int {
  short            | "i"         | 1          | 1               | 1
  long             | "wanpela"   | 7          | 7               | 7
  suffix           | "-im"       | 3          | 3               | 3
  eng              | "ŋa"        | 3          | 2               | 2
  barred           | "ɨŋɨ"       | 6          | 3               | 3
  nasal            | "a\u{303}p" | 4          | 3               | 2
  glottal          | "\u{a78c}o" | 4          | 2               | 2
  wide             | "\u{72ac}"  | 3          | 1               | 2
}

pub data SamplePart { spelling: Spelling, meaning: Spelling? }
pub data SampleWord { spelling: Spelling, stem: SamplePart, affixes: List<SamplePart> }

fn SampleWord.parts(self) -> List<SamplePart> { [@stem] + @affixes }

// The word as the reader should return it.
pub fn SampleWord.expected(self) -> Word {
  Word {
    text: @spelling.text,
    parts: @parts().map(part => Part {
      text: part.spelling.text,
      meanings: if part.meaning is some(meaning) { [meaning.text] } else { [] },
    }),
    flag: if @parts().any(part => part.meaning is none) { :counts_differ } else { none },
  }
}

type Row { text: Text, width: Int = 0 }

fn Row.put(edit self, column: Int, spelling: Spelling, counting: Counting) {
  @text.add(" ".repeat(column - @width) + spelling.text)
  @width = column + match counting {
    :bytes => spelling.bytes
    :characters => spelling.characters
    :visible_characters => spelling.visible
  }
}

// Writes one stack as Toolbox would, with a space after the widest item of each column.
pub fn aligned(sample: [SampleWord], counting: Counting) -> Text {
  var words = Row { text: "\\tx" }, parts = Row { text: "\\mb" }, meanings = Row { text: "\\ge" }
  for word in sample {
    var column = max(words.width, max(parts.width, meanings.width)) + 1
    words.put(column, word.spelling, counting)
    for part in word.parts() {
      parts.put(column, part.spelling, counting)
      if part.meaning is some(meaning) { meanings.put(column, meaning, counting) }
      column = max(parts.width, meanings.width) + 1
    }
  }

  "{words.text}\n{parts.text}\n{meanings.text}\n"
}

// This only lines up by the counting that it was aligned with.
pub fn telling_sample() -> List<SampleWord> {
  stem = SamplePart { spelling: :nasal, meaning: :long }
  List.filled(2, SampleWord { spelling: :nasal, stem, affixes: [] })
}

// The sample with other meanings, which are taken from `meanings` in turn, over and over.
pub fn retranslated(sample: [SampleWord], meanings: [Spelling?]) -> List<SampleWord> {
  var words = copy sample, count = 0
  for edit word in words {
    word.stem.meaning = meanings[count % meanings.size]
    count += 1
    for edit affix in word.affixes {
      affix.meaning = meanings[count % meanings.size]
      count += 1
    }
  }

  words
}

// Writes one stack, with the meanings of `second` under its parts as `second_counting` shows them.
// The columns are made wide enough for those.
pub fn aligned_twice(
  first: [SampleWord],
  counting: Counting,
  second: [SampleWord],
  second_counting: Counting,
) -> Text {
  var words = Row { text: "\\tx" }, parts = Row { text: "\\mb" }, meanings = Row { text: "\\ge" }
  var shown_parts = Row { text: "" }, seconds = Row { text: "\\gn" }
  for index, word in first {
    for at, part in word.parts() {
      var end = max(meanings.width, parts.width + max(0, seconds.width - shown_parts.width))
      if at == 0 {
        end = max(end, words.width)
        words.put(end + 1, word.spelling, counting)
      }

      shown_column = shown_parts.width + end + 1 - parts.width
      parts.put(end + 1, part.spelling, counting)
      shown_parts.put(shown_column, part.spelling, second_counting)
      if part.meaning is some(meaning) { meanings.put(end + 1, meaning, counting) }
      if second[index].parts()[at].meaning is some(meaning) {
        seconds.put(shown_column, meaning, second_counting)
      }
    }
  }

  "{words.text}\n{parts.text}\n{meanings.text}\n{seconds.text}\n"
}
