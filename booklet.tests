import ./choices { parse_choice }
import ./columns { Counting }
import ./helpers { SmallPage, booklet_of, two_languages }
import ./tests/samples { SampleWord, aligned }

const stories = """
  \\id Pis
  \\sp Ana
  \\ref 1
  \\tx Mipela   kisim
  \\mb mi -pela kis -im
  \\ge 1  -PL   get
  \\tx pis.
  \\mb pis
  \\ge fish
  \\ft We caught some fish there.
  \\nt private
  \\id Dok bilong mi i ranawe
  \\tx Em tasol.
  """

test "a booklet has titles, references, blocks and translations" {
  expected = """
    Pis
    ===

    (1)
    Mipela    kisim
    mi -pela  kis -im
    1  -PL    get

    pis.
    pis
    fish
    ‘We caught some fish
    there.’

    Dok bilong mi i
    ranawe
    ===============

    Em  tasol.

    """
  expect booklet_of(stories, Layout { width: 20 }) == Booklet { text: expected, long_lines: [] }
}

test "a wider page joins what the notes had on separate lines, and a proof marks flagged words" {
  expect booklet_of(stories, Layout { marks_flags: true }).text.lines()[4..8] == [
    "Mipela    kisim    pis.",
    "mi -pela  kis -im  pis",
    "1  -PL    get      fish",
    "          ^^^^^^^",
  ]
}

test "a line that can't fit is reported" {
  expect booklet_of(stories, Layout { width: 7 }).long_lines == [6]
}

test "a line break in a caller's own title doesn't put the line numbers out" {
  booklet = write_booklet([Story { title: "a\nb wanpela" }], Layout { width: 5 })
  expect booklet == Booklet { text: "a\nb\nwanpela\n=====\n", long_lines: [3] }
}

expect write_booklet([]) == Booklet { text: "", long_lines: [] }

test "exactly the lines that are too wide are reported" (
  sample: [SampleWord],
  counting: Counting,
  width: SmallPage,
  marks_flags: Bool,
) {
  text = "\\id A long title\n\\ref 1 a\n{aligned(sample, counting)}\\ft So ŋa they say."
  booklet = booklet_of(text, Layout { width, marks_flags })
  for at, line in booklet.text.lines() {
    expect (unicode.display_width(line) > width) == booklet.long_lines.has(at + 1)
  }
}

test "any words are printed as they were written" (words: [Text], width: SmallPage) {
  written = words.join(" ").replace("\n", " ").replace("\r", " ")
  printed = booklet_of("\\tx {written}", Layout { width }).text
  expect items(printed.replace("\n", " ")) == items(written)
}

fn items(line: Str) -> List<Str> { line.split_in(ascii_set(" \t")).filter(item => item != "") }

test "the second translation follows the first, in its own quotes" {
  expect booklet_of("\\tx aa\n\\ftn wan\n\\ft one\n\\tx bb\n\\ftn tu", Layout {}).text
    == "aa\n‘one’\n‘wan’\n\nbb\n‘tu’\n"
}

test "both languages are printed in one order, however they were written" {
  var lines = two_languages.lines()
  lines.swap(4, each(3, 4))
  expect booklet_of(lines.join("\n"), Layout {}).text.lines() == [
    "(1)",
    "Kapa       amnak.",
    "kapa       am       -nak",
    "cassowary  walk     -PST",
    "muruk      wokabaut -pinis",
    "‘The cassowary walked.’",
    "‘Muruk i wokabaut pinis.’",
  ]
}

fn shown(names: Str, width: PageWidth = 72) -> Booklet {
  booklet_of(two_languages, Layout { width, choice: parse_choice(names) else panic("it's valid") })
}

test "spacing, wrapping and wide lines go by what's shown" {
  expect shown("gn,ftn", 22).text
    == "(1)\nKapa   amnak.\nmuruk  wokabaut -pinis\n‘Muruk i wokabaut\npinis.’\n"
  expect shown("gn,ftn", 21).text
    == "(1)\nKapa\nmuruk\n\namnak.\nwokabaut -pinis\n‘Muruk i wokabaut\npinis.’\n"
  expect shown("ge", 9).long_lines == [] and shown("gn", 9).long_lines == [6]
}

test "the order of a choice only decides which language comes first" {
  expect shown(each("ftn,gn,ft,ge", "gn,ge,ftn,tx,ft")).text.lines() == [
    "(1)",
    "Kapa       amnak.",
    "muruk      wokabaut -pinis",
    "cassowary  walk     -PST",
    "‘Muruk i wokabaut pinis.’",
    "‘The cassowary walked.’",
  ]

  expect shown("ft,ftn,ge,gn,mb,tx") == booklet_of(two_languages, Layout {})
}

expect shown("tx").text == "(1)\nKapa  amnak.\n"
