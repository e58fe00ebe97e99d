import unicode
import ./choices { LineKind }
import ./helpers { SmallPage, words_of }
import ./reading { ReadOptions }
import ./tests/samples { SampleWord, Spelling, aligned_twice, retranslated }

fn lines_of(text: Str, page: PageWidth) -> List<Text> {
  wrap_words(words_of(text), page).flat_map(block => [block.words, block.parts, block.meanings])
}

const fishing = """
  \\tx Mipela   kisim   pis.
  \\mb mi -pela kis -im pis
  \\ge 1  -PL   get -TR fish
  """

test "a block takes all the words that fit" {
  expect lines_of(fishing, 23)
    == ["Mipela    kisim    pis.", "mi -pela  kis -im  pis", "1  -PL    get -TR  fish"]
}

test "a word wraps when its meaning doesn't fit, even if the word itself would" {
  expect lines_of("\\tx a b\n\\mb a b\n\\ge A long", 6) == ["a", "a", "A", "b", "b", "long"]
}

test "a word that's wider than the page isn't cut" {
  blocks = wrap_words(words_of(fishing), 1)
  expect blocks.map(block => copy block.parts) == ["mi -pela", "kis -im", "pis"]
  expect blocks.map(block => (block.first_word, block.end_word)) == [(0, 1), (1, 2), (2, 3)]
}

test "columns are as the eye counts them, whatever the notes counted" {
  by_bytes = "\\tx ŋa\u{303} i\n\\mb ŋa\u{303} i\n\\ge dog   3"
  expect lines_of(by_bytes, 40) == ["ŋa\u{303}   i", "ŋa\u{303}   i", "dog  3"]
}

test "what's missing leaves a gap, and its word is marked" {
  text = """
    \\tx abc     de   f
    \\mb a -b -c   -e f
    \\ge A    -C D -E F
    """
  [block] = wrap_words(words_of(text), 40) else panic("it all fits")
  expect [block.words, block.parts, block.meanings, block.marks] == [
    "abc      de    f",
    "a -b -c    -e  f",
    "A    -C  D -E  F",
    "^^^^^^^  ^^^^",
  ]
}

test "several meanings stay under their one part" {
  expect lines_of("\\tx ab\n\\mb a        -b\n\\ge go   up  -B", 40)
    == ["ab", "a     -b", "go up -B"]
}

test "each block, read by itself, gives back its own whole words" (
  sample: [SampleWord],
  page: SmallPage,
) {
  words = sample.map(word => word.expected())
  var found = List<Word>()
  for block in wrap_words(words, page) {
    own = words_of("\\tx {block.words}\n\\mb {block.parts}\n\\ge {block.meanings}", ReadOptions {
      counting: :visible_characters,
    })

    expect block.first_word == found.size and block.end_word == found.size + own.size
    found.extend(own)

    for line in [block.words, block.parts, block.meanings, block.marks] {
      expect own.size == 1 or unicode.display_width(line) <= page
      expect not line.ends_with(" ")
    }
  }

  expect found == words
}

test "a flagged word has a caret even if it takes no room" {
  [block] =
    wrap_words(words_of("\\tx a \u{200b} b\n\\mb a   b\n\\ge A   B"), 40) else panic("it all fits")
  expect block.marks == "   ^"
}

// "-b" has no second meaning, and "v" has no part.
const patchy = """
  \\tx abc     de   f
  \\mb a -b -c   -e f
  \\ge A -B -C   -E F
  \\gn x    -z v -w y
  """

test "second meanings leave their own gaps, and a second flag is marked too" {
  [block] = wrap_words(words_of(patchy), 40) else panic("it all fits")
  expect [block.words, block.parts, block.meanings, block.second_meanings, block.marks] == [
    "abc      de    f",
    "a -b -c    -e  f",
    "A -B -C    -E  F",
    "x    -z  v -w  y",
    "^^^^^^^  ^^^^",
  ]
}

fn patchy_with(choice: LineChoice) -> List<Text> {
  [block] = wrap_words(words_of(patchy), 40, choice) else panic("it all fits")
  [block.words, block.parts, block.meanings, block.second_meanings, block.marks]
}

test "a part with nothing to show takes no room, and a hidden line's flag is still marked" {
  expect patchy_with([:second_meanings]) == ["abc   de    f", "", "", "x -z  v -w  y", "^^^^  ^^^^"]
  expect patchy_with([:meanings]) == ["abc      de  f", "", "A -B -C  -E  F", "", "^^^^^^^  ^^"]
}

test "whichever lines are chosen, a block is its words' own columns side by side" (
  sample: [SampleWord],
  meanings: [Spelling?; 5],
  are_shown: [Bool; 3],
  page: SmallPage,
) {
  text = aligned_twice(sample, :bytes, retranslated(sample, meanings), :bytes)
  words = words_of(text, ReadOptions { counting: :bytes })
  var kinds: List<LineKind> = [:words]
  for row, kind in [LineKind.parts, LineKind.meanings, LineKind.second_meanings] {
    if are_shown[row] { kinds.push(kind) }
  }

  for block in wrap_words(words, page, LineChoice.of(kinds)) {
    rows = side_by_side(words[block.first_word..block.end_word], are_shown)
    expect [block.words, block.parts, block.meanings, block.second_meanings] == rows
    expect widest(rows) <= page or block.end_word == block.first_word + 1
    if block.end_word < words.size {
      expect widest(side_by_side(words[block.first_word..block.end_word + 1], are_shown)) > page
    }
  }
}

// A slow model of a block's four lines, for words that have at most one meaning for each part.
fn side_by_side(words: [Word], are_shown: [Bool; 3]) -> List<Text> {
  var rows: List<Text> = ["", "", "", ""]
  for at, word in words {
    var column = if at == 0 { 0 } else { widest(rows) + 2 }
    write_at(edit rows[0], column, word.text)
    for part in word.parts {
      start = column
      cells: List<Text> = [part.text, part.meanings.join(""), part.second_meanings.join("")]
      for row, cell in cells {
        if cell.is_empty() or not are_shown[row] { continue }
        write_at(edit rows[row + 1], start, cell)
        column = max(column, unicode.display_width(rows[row + 1]) + 1)
      }
    }
  }

  rows
}

fn write_at(edit row: Text, column: Int, text: Str) {
  row.add(" ".repeat(column - unicode.display_width(row)) + text)
}

fn widest(rows: [Text]) -> Int { rows.map(row => unicode.display_width(row)).max() else 0 }
