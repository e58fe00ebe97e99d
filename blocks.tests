import unicode
import ./columns { Counting }
import ./reading { ReadOptions, read_notes }
import ./tests/samples { SampleWord }

fn words_of(text: Str, counting: Counting? = none) -> List<Word> {
  notes = read_notes(text, ReadOptions { counting })
  notes.stories.flat_map(story => story.sentences.flat_map(sentence => sentence.words))
}

fn lines_of(text: Str, page: PageWidth) -> List<Text> {
  wrap_words(words_of(text), page).flat_map(block => [block.words, block.parts, block.meanings])
}

const fishing = """
  \\tx Mipela   kisim   pis.
  \\mb mi -pela kis -im pis
  \\ge 1  -PL   get -TR fish
  """

test "a block takes all the words that fit" {
  expect lines_of(fishing, 23)
    == ["Mipela    kisim    pis.", "mi -pela  kis -im  pis", "1  -PL    get -TR  fish"]
}

test "a word wraps when its meaning doesn't fit, even if the word itself would" {
  expect lines_of("\\tx a b\n\\mb a b\n\\ge A long", 6) == ["a", "a", "A", "b", "b", "long"]
}

test "a word that's wider than the page isn't cut" {
  blocks = wrap_words(words_of(fishing), 1)
  expect blocks.map(block => copy block.parts) == ["mi -pela", "kis -im", "pis"]
  expect blocks.map(block => (block.first_word, block.end_word)) == [(0, 1), (1, 2), (2, 3)]
}

test "columns are as the eye counts them, whatever the notes counted" {
  by_bytes = "\\tx ŋa\u{303} i\n\\mb ŋa\u{303} i\n\\ge dog   3"
  expect lines_of(by_bytes, 40) == ["ŋa\u{303}   i", "ŋa\u{303}   i", "dog  3"]
}

test "what's missing leaves a gap, and its word is marked" {
  text = """
    \\tx abc     de   f
    \\mb a -b -c   -e f
    \\ge A    -C D -E F
    """
  [block] = wrap_words(words_of(text), 40) else panic("it all fits")
  expect [block.words, block.parts, block.meanings, block.marks] == [
    "abc      de    f",
    "a -b -c    -e  f",
    "A    -C  D -E  F",
    "^^^^^^^  ^^^^",
  ]
}

test "several meanings stay under their one part" {
  expect lines_of("\\tx ab\n\\mb a        -b\n\\ge go   up  -B", 40)
    == ["ab", "a     -b", "go up -B"]
}

type SmallPage = Int where 1 <= it <= 60

test "each block, read by itself, gives back its own whole words" (
  sample: [SampleWord],
  page: SmallPage,
) {
  words = sample.map(word => word.expected())
  var found = List<Word>()
  for block in wrap_words(words, page) {
    own = words_of(
      "\\tx {block.words}\n\\mb {block.parts}\n\\ge {block.meanings}",
      :visible_characters,
    )
    expect block.first_word == found.size and block.end_word == found.size + own.size
    found.extend(own)

    for line in [block.words, block.parts, block.meanings, block.marks] {
      expect own.size == 1 or unicode.display_width(line) <= page
      expect not line.ends_with(" ")
    }
  }

  expect found == words
}

test "a flagged word has a caret even if it takes no room" {
  [block] =
    wrap_words(words_of("\\tx a \u{200b} b\n\\mb a   b\n\\ge A   B"), 40) else panic("it all fits")
  expect block.marks == "   ^"
}

// "-b" has no second meaning, and "v" has no part.
const patchy = """
  \\tx abc     de   f
  \\mb a -b -c   -e f
  \\ge A -B -C   -E F
  \\gn x    -z v -w y
  """

test "second meanings leave their own gaps, and a second flag is marked too" {
  [block] = wrap_words(words_of(patchy), 40) else panic("it all fits")
  expect [block.words, block.parts, block.meanings, block.second_meanings, block.marks] == [
    "abc      de    f",
    "a -b -c    -e  f",
    "A -B -C    -E  F",
    "x    -z  v -w  y",
    "^^^^^^^  ^^^^",
  ]
}
