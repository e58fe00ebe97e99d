import /helpers { links_of, reports_of, translations_of }
import /labels { Labels }
import /mismatches { Mismatch }
import /reading { ReadOptions, read_notes }

test "a label in the middle of a line is reported, and is still read as text" {
  (above, below) = ("\\id One\n\\tx aa\n\\ft A.\n", "\n\\tx bb\n\\ft B.")
  (line, label) = each(("\\dt 07/Jan/2027\\id Two", "id"), ("\\nt Ask.\u{b}\\tx cc", "tx"))
  expect reports_of(above + line + below)
    == ["4: the label \"{label}\" is in the middle of this line"]
  expect translations_of(above + line + below) == ["A.", "B."]
  expect reports_of(above + "\\nt Sound is in tapes\\idea\\text.wav" + below).is_empty()
}

test "a label that runs into one of the eight is reported as unknown, and then for its text" {
  text = "\\tx aa\n\\dt\\id \u{a0}"
  expect links_of(text) == ["aa:"]
  expect reports_of(text) == [
    "2: the label \"dt\\id\" is unknown, and is on 1 line",
    "2: the label \"id\" is in the middle of this line",
    "2: this line has an invisible item, which begins with U+00A0",
  ]
}

test "a label in the middle of a line doesn't count if a no-break space follows it" {
  text = "\\tx aa\n\\dt 07/Jan/2027\\id\u{a0}Two"
  expect links_of(text) == ["aa:"] and reports_of(text).is_empty()
}

table LinePiece | text: Str {
  backslash     | "\\"
  space         | " "
  tab           | "\t"
  letter        | "n"
  story         | "\\id"
  reference     | "\\ref"
  words         | "\\tx"
  parts         | "\\mb"
  meanings      | "\\ge"
  seconds       | "\\gn"
  translation   | "\\ft"
  second        | "\\ftn"
  note          | "\\nt"
  foreign       | "\\ŋ"
  no_break      | "\u{a0}"
}

test "a line is reported once, for the first of the eight labels that isn't its own" (
  lines: [List<LinePiece>],
  is_relabeled: Bool,
) {
  words = if is_relabeled { "ŋ" } else { "tx" }
  texts = lines.map(pieces => pieces.map(piece => piece.text).join(""))
  options = ReadOptions { labels: Labels { words, others: ["ŋ"] } }
  mismatches = read_notes(texts.join("\n"), options).mismatches
  for at, text in texts {
    // Without its first byte, the line has lost its own label, and no other.
    spaced = text.replace("\t", " ").trim() + " "
    places = ["id", "ref", words, "mb", "ge", "gn", "ft", "ftn"].filter_map(
      label => spaced.bytes[1..].find_bytes("\\{label} ").map(place => (place, label))
    )

    on_line = mismatches.filter(found => found.line == at + 1)
    is_hidden = on_line.any(found => found.problem is :hidden_label)
    var expected = List<Mismatch>()
    if places.min() is some((_, label)) and not is_hidden {
      expected.push(Mismatch { line: at + 1, problem: :misplaced_label(label) })
    }

    expect on_line.filter(found => found.problem is :misplaced_label(_)) == expected
  }
}

test "a no-break space doesn't pass for a meaning" {
  text = """
    \\tx Muruk     pɨŋdaŋak     mɨñ.
    \\mb muruk     pɨŋ -da -ŋak mɨñ
    \\ge cassowary run \u{a0}   -PST away
    """
  expect reports_of(text) == [
    "1: word 2, \"pɨŋdaŋak\", has a placeholder for a meaning",
    "3: this line has an invisible item, which begins with U+00A0",
  ]
  expect links_of(text)[1] == "pɨŋdaŋak: pɨŋ=run -da=\u{a0} -ŋak=-PST !unknown_meaning"
}

test "a no-break space doesn't pass for a translation, though it may join two of its words" {
  expect reports_of("\\tx go\n\\ftn \u{a0}")
    == ["2: this line has an invisible item, which begins with U+00A0"]
  expect reports_of("\\tx go\n\\ft 5\u{a0}km").is_empty()
}

test "a joiner and a no-break space together pass for a meaning" {
  text = "\\tx goim\n\\mb go -im\n\\ge go -\u{a0}"
  expect links_of(text) == ["goim: go=go -im=-\u{a0}"] and reports_of(text).is_empty()
}

// A character has a code if it can't be seen and doesn't separate items.
table Character | text: Str   | code: Str? {
  space         | " "         | none
  tab           | "\t"        | none
  letter        | "q"         | none
  eng           | "ŋ"         | none
  accent        | "\u{303}"   | none
  null          | "\u{0}"     | "0000"
  form_feed     | "\u{c}"     | "000C"
  delete        | "\u{7f}"    | "007F"
  no_break      | "\u{a0}"    | "00A0"
  soft_hyphen   | "\u{ad}"    | "00AD"
  zero_width    | "\u{200b}"  | "200B"
  wide_space    | "\u{3000}"  | "3000"
  order_mark    | "\u{feff}"  | "FEFF"
  tag           | "\u{e0001}" | "E0001"
}

test "a line of any kind is reported once, for the first of its items that can't be seen" (
  lines: [(LinePiece, List<Character>)],
) {
  var text = ""
  for (start, characters) in lines {
    text.add("\n{start.text} " + characters.map(character => character.text).join(""))
  }

  mismatches = read_notes(text).mismatches.filter(found => found.problem is :invisible_item(_))
  var expected = List<(Int, Text)>()
  for at, (start, characters) in lines {
    items = characters.split_where(character => character is :space | :tab)
    unseen = items.first_where(
      item => not item.is_empty() and item.all(character => character.code is not none)
    )
    first = if start is :no_break { some(Character.no_break) } else { unseen.map(item => item[0]) }
    code = first?.code else continue
    expected.push((at + 2, "this line has an invisible item, which begins with U+{code}"))
  }

  expect mismatches.map(found => (found.line, found.describe())) == expected
}

test "in either language, a meaning is a placeholder just if none of it can be seen" (
  characters: [Character],
) {
  kept = characters.filter(character => character is not :space | :tab)
  if kept.is_empty() { return }
  meaning = kept.map(character => character.text).join("")
  notes = read_notes("\\tx a\n\\mb a\n\\ge {meaning}\n\\gn {meaning}")
  word = notes.stories[0].sentences[0].words[0]
  expect word.parts[0].meanings == [meaning] and word.parts[0].second_meanings == [meaning]
  expect word.flag
    == if kept.all(character => character.code is not none) { :unknown_meaning } else { none }
  expect word.second_flag == word.flag
}
