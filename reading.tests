import ./helpers { brief, reports_of }

const story = """
  \\id Pis
  \\ref 1
  \\tx Mipela   kisim
  \\mb mi -pela kis -im
  \\ge 1  -PL   get

  \\tx pis.
  \\mb pis
  \\ge fish
  \\ge fish
  \\ft We caught fish.
  """

test "notes come back as nested records" {
  notes = read_notes(story)
  expect notes.stories.size == 1 and notes.stories[0].title == "Pis"
  [sentence] = notes.stories[0].sentences else panic("there's one sentence")
  expect sentence.reference == "1" and sentence.translation == "We caught fish."
  expect brief(sentence.words)
    == ["Mipela: mi=1 -pela=-PL", "kisim: kis=get -im= !counts_differ", "pis.: pis=fish"]
  expect sentence.alignments.map(alignment => alignment.line) == [3, 7]
}

test "mismatches are in the order of their lines" {
  expect reports_of(story) == [
    "3: word 2, \"kisim\", has 2 parts but 1 meaning",
    "10: these parts or meanings have no line of words above them",
  ]
}

test "the caller can choose the labels" {
  labels = Labels { words: "t", parts: "m", meanings: "g" }
  notes = read_notes("\\t a\n\\m a\n\\g A", ReadOptions { labels })
  expect brief(notes.stories[0].sentences[0].words) == ["a: a=A"]
}

test "the speaker's words are neither normalized nor trimmed" {
  words = [
    "e\u{301}",
    "\u{e9}",
    "“Oo…",
    "a\u{a0}b",
    "\u{feff}x\u{200b}",
    "\\mb",
    "\u{0}",
    "ŊA\u{c}",
  ]
  notes = read_notes("\\tx {words.join(" ")}\r\n")
  expect notes.stories[0].sentences[0].words.map(word => word.text).join(" ") == words.join(" ")
}

expect read_notes("") == Notes { header: [], stories: [], mismatches: [] }
expect read_notes("", ReadOptions { labels: Labels { parts: "tx" } }) fails :bad_labels
expect read_notes([10, 0xff]) fails :not_utf8(2)

test "a label with an invisible character beside it doesn't hide a line unreported" {
  line = each("\u{feff}\\tx Em tasol.", "\\tx\u{a0}Em tasol.", "\u{c}\\id Dok")
  expect read_notes("\\tx Go.\n\\nt private\n{line}").mismatches.map(found => found.line) == [3]
}

test "a mistyped label doesn't lose the speaker's words unreported" {
  text = """
    \\ref 1
    \\tx em i kam
    \\xt ol i go
    \\mb ol i go
    \\ge 3P P go
    """
  expect reports_of(text) == ["3: the label \"xt\" is unknown, and is on 1 line"]
}

test "a label of her own is reported once, unless the caller lists it" {
  text = """
    \\_sh v3.0  400  Text
    \\ref 1
    \\tx go
    \\sp first speaker
    \\nt Check the tape.
    \\ref 2
    \\tx kam
    \\sp second speaker
    \\dt 07/Jan/2027
    """
  expect reports_of(text) == ["4: the label \"sp\" is unknown, and is on 2 lines"]
  expect reports_of(text, ReadOptions { labels: Labels { others: ["sp"] } }).is_empty()
}

test "a placeholder is reported, and counts as one meaning" {
  above = "\\tx mipela  ?\n\\mb mi-pela ?\n"
  expect reports_of(above + "\\ge 1-***   ?")
    == ["1: word 1, \"mipela\", has a placeholder for a meaning"]
  expect reports_of(above + "\\ge ***     ?")
    == ["1: word 1, \"mipela\", has 2 parts but 1 meaning"]
}

test "a reduplicated word has two parts" {
  above = "\\tx toktok\n\\mb tok~tok\n"
  expect reports_of(above + "\\ge talk") == ["1: word 1, \"toktok\", has 2 parts but 1 meaning"]
  expect reports_of(above + each("\\ge RED~talk", "\\ge RED-talk")).is_empty()
}

fn translations_of(text: Str) -> List<Text> {
  read_notes(text).stories[0].sentences.map(sentence => sentence.translation)
}

test "a translation may come first only after a reference" {
  bare = "\\ft one\n\\tx aa\n\\ft two\n\\tx bb"
  expect translations_of(bare) == ["one two", ""]
  expect reports_of(bare)
    == ["1: this translation comes before its words, in a sentence with no reference line"]

  numbered = "\\ref 1\n\\ft one\n\\tx aa\n\\ref 2\n\\ft two\n\\tx bb"
  expect translations_of(numbered) == ["one", "two"]
  expect reports_of(numbered).is_empty()
}

fn both_translations_of(text: Str, labels: Labels = Labels {}) -> List<(Text, Text)> {
  read_notes(text, ReadOptions { labels }).stories[0].sentences
    .map(sentence => (sentence.translation, sentence.second_translation))
}

test "a second translation ends its sentence as the first does" {
  text = "\\tx aa\n\\ftn wan\n\\tx bb\n\\ftn tu"
  expect both_translations_of(text) == [("", "wan"), ("", "tu")]
  expect reports_of(text).is_empty()
}

test "each translation is joined from its own lines" {
  text = "\\tx aa\n\\ftn wan\ntu\n\\ft one\ntwo\n\\ftn tri"
  expect both_translations_of(text) == [("one two", "wan tu tri")]
  expect reports_of(text).is_empty()
}

test "the caller can choose the second translation's label" {
  expect both_translations_of("\\tx aa\n\\tp wan\n\\ftn tu", Labels { second_translation: "tp" })
    == [("", "wan")]
  expect both_translations_of("", Labels { second_translation: each("", "ft") }) fails :bad_labels
}

test "each translation that comes first with no reference is reported" {
  expect read_notes("\\ftn wan\n\\ftn tu\n\\ft one\n\\tx aa").mismatches
    == [1, 3].map(line => Mismatch { line, problem: :early_translation })
}

test "a translation on both sides of the words is reported, unless the languages differ" {
  text = "\\ref 1\n\\ft one\n\\tx aa\n\\ft two\n\\tx bb"
  expect translations_of(text) == ["one two", ""]
  expect reports_of(text) == ["4: this sentence has a translation both before and after its words"]
  expect reports_of(text.replace("\\ft one", "\\ftn wan")).is_empty()
}

test "speech whose label was forgotten is reported if a blank line is above it" {
  above = "\\tx Kapa amnak.\n{each("\\nt Ask about this.", "\\ft Walked.")}\n"
  speech = "Muruk ranim.\nEm i go."
  expect reports_of("{above}\n{speech}") == ["4: this line has no label"]
  expect reports_of(above + speech).is_empty()
  expect read_notes("{above}\n{speech}").stories == read_notes(above + speech).stories
}

test "a label in the middle of a line is reported, and is still read as text" {
  (above, below) = ("\\id One\n\\tx aa\n\\ft A.\n", "\n\\tx bb\n\\ft B.")
  (line, label) = each(("\\dt 07/Jan/2027\\id Two", "id"), ("\\nt Ask.\u{b}\\tx cc", "tx"))
  expect reports_of(above + line + below)
    == ["4: the label \"{label}\" is in the middle of this line"]
  expect translations_of(above + line + below) == ["A.", "B."]
  expect reports_of(above + "\\nt Sound is in tapes\\idea\\text.wav" + below).is_empty()
}

test "a no-break space doesn't pass for a meaning" {
  text = """
    \\tx Muruk     pɨŋdaŋak     mɨñ.
    \\mb muruk     pɨŋ -da -ŋak mɨñ
    \\ge cassowary run \u{a0}   -PST away
    """
  expect reports_of(text) == [
    "1: word 2, \"pɨŋdaŋak\", has a placeholder for a meaning",
    "3: this line has an invisible item, which begins with U+00A0",
  ]
  expect brief(read_notes(text).stories[0].sentences[0].words)[1]
    == "pɨŋdaŋak: pɨŋ=run -da=\u{a0} -ŋak=-PST !unknown_meaning"
}

test "nor for a translation, though it may join two of its words" {
  expect reports_of("\\tx go\n\\ftn \u{a0}")
    == ["2: this line has an invisible item, which begins with U+00A0"]
  expect reports_of("\\tx go\n\\ft 5\u{a0}km").is_empty()
}
