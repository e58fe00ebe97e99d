import ./columns { measure }
import ./helpers { brief, reports_of }

fn grid_of(words: Str, parts: Str, meanings: Str) -> Grid {
  Grid {
    words: measure(words, 0, :characters),
    parts: measure(parts, 0, :characters),
    meanings: measure(meanings, 0, :characters),
  }
}

// Links three lines.
fn linked(stack: Str) -> List<Text> {
  [words, parts, meanings] = stack.lines() else panic("a stack has three lines")
  brief(grid_of(words, parts, meanings).link())
}

test "each word gets the parts and meanings under it" {
  stack = """
    Mipela   kisim    pis.
    mi -pela kis -im  pis
    1  -PL   get -TR  fish
    """
  expect linked(stack) == ["Mipela: mi=1 -pela=-PL", "kisim: kis=get -im=-TR", "pis.: pis=fish"]
}

test "a missing meaning flags its word, and shifts nothing in it or after it" {
  stack = """
    abc     d
    a -b -c d
    A    -C D
    """
  expect linked(stack) == ["abc: a=A -b= -c=-C !counts_differ", "d: d=D"]
}

test "an extra meaning flags its word, and shifts nothing in it or after it" {
  stack = """
    ab       c
    a     -b c
    go up -B C
    """
  expect linked(stack) == ["ab: a=go+up -b=-B !counts_differ", "c: c=C"]
}

test "a missing meaning and an extra one don't cancel out" {
  stack = """
    ab       c
    a -b     c
      go up  C
    """
  expect linked(stack) == ["ab: a= -b=go+up !out_of_line", "c: c=C"]
}

test "a meaning with no part over it is kept" {
  stack = """
    ab   c d
      -b   d
    A -B C D
    """
  expect linked(stack) == ["ab: =A -b=-B !counts_differ", "c: =C !counts_differ", "d: d=D"]
}

test "parts that are joined by hyphens are counted" {
  stack = """
    ab  cd  ef  ghi
    a-b c-d ef  g-h -i
    A-B C   E-F G   -H-I
    """
  expect linked(stack) == [
    "ab: a-b=A-B",
    "cd: c-d=C !counts_differ",
    "ef: ef=E-F !counts_differ",
    "ghi: g-h=G -i=-H-I !out_of_line",
  ]
}

test "a reduplicated word has two parts" {
  above = "\\tx toktok\n\\mb tok~tok\n"
  expect reports_of(above + "\\ge talk") == ["1: word 1, \"toktok\", has 2 parts but 1 meaning"]
  expect reports_of(above + each("\\ge RED~talk", "\\ge RED-talk")).is_empty()
}

test "a word that was skipped is flagged, but punctuation isn't" {
  stack = """
    a b — c
    a     c
    A     C
    """
  expect linked(stack) == ["a: a=A", "b: !not_glossed", "—:", "c: c=C"]
}

test "a line that hasn't been glossed yet isn't flagged" {
  expect brief(grid_of("a b", "", "").link()) == ["a:", "b:"]
}

test "a word that was moved off its parts is flagged, and so is the one that gets them" {
  stack = """
    aa bc
    a b -c
    A B -C
    """
  expect linked(stack) == ["aa: a=A b=B !out_of_line", "bc: -c=-C !out_of_line"]
}

test "what starts before the first word goes to it" {
  expect linked("  a\na\nA") == ["a: a=A !out_of_line"]
}

type Column = space | letter | hyphen

fn line_of(columns: [Column]) -> Text {
  var line = ""
  for at, column in columns {
    line.add(match column {
      :space => " "
      :letter => "{at % 10}"
      :hyphen => "-"
    })
  }

  line
}

test "however the lines are spaced, every item is kept, in order" (
  above: [Column],
  middle: [Column],
  below: [Column],
) {
  (words, parts, meanings) = ("{line_of(above)}w", line_of(middle), line_of(below))
  found = grid_of(words, parts, meanings).link()
  expect found.map(word => word.text).join(" ") == words.words().list().join(" ")

  found_parts = found.flat_map(word => word.parts.map(part => part.text))
  expect found_parts.join(" ") == parts.words().list().join(" ")

  found_meanings =
    found.flat_map(word => word.unlinked_meanings + word.parts.flat_map(part => part.meanings))
  expect found_meanings.join(" ") == meanings.words().list().join(" ")

  for word in found {
    if word.flag is none {
      expect word.unlinked_meanings.is_empty() and word.parts.all(part => part.meanings.size == 1)
    }
  }
}

test "a placeholder is linked like a meaning, but flags its word" {
  placeholder = each("***", "-??", "-")
  expect linked("Mipela   go.\nmi -pela go\n1  {placeholder.pad_end(5)} go")
    == ["Mipela: mi=1 -pela={placeholder} !unknown_meaning", "go.: go=go"]
}

test "a guess isn't a placeholder" {
  expect linked("Mipela   go.\nmi -pela go\n1  PL?   go")
    == ["Mipela: mi=1 -pela=PL?", "go.: go=go"]
}

test "a placeholder may be one piece of a meaning, and punctuation may have one" {
  stack = """
    mipela  ?
    mi-pela ?
    1-***   ?
    """
  expect linked(stack) == ["mipela: mi-pela=1-*** !unknown_meaning", "?: ?=?"]
}

test "a placeholder is reported, and counts as one meaning" {
  above = "\\tx mipela  ?\n\\mb mi-pela ?\n"
  expect reports_of(above + "\\ge 1-***   ?")
    == ["1: word 1, \"mipela\", has a placeholder for a meaning"]
  expect reports_of(above + "\\ge ***     ?")
    == ["1: word 1, \"mipela\", has 2 parts but 1 meaning"]
}

test "only a word that's all punctuation or symbols may have a placeholder" {
  expect linked("go? + ?!\ngo  + ?!\n?   ? ***")
    == ["go?: go=? !unknown_meaning", "+: +=?", "?!: ?!=***"]
}
