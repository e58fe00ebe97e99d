import ./helpers { brief, reports_of }

const story = """
  \\id Pis
  \\ref 1
  \\tx Mipela   kisim
  \\mb mi -pela kis -im
  \\ge 1  -PL   get

  \\tx pis.
  \\mb pis
  \\ge fish
  \\ge fish
  \\ft We caught fish.
  """

test "notes come back as nested records" {
  notes = read_notes(story)
  expect notes.stories.size == 1 and notes.stories[0].title == "Pis"
  [sentence] = notes.stories[0].sentences else panic("there's one sentence")
  expect sentence.reference == "1" and sentence.translation == "We caught fish."
  expect brief(sentence.words)
    == ["Mipela: mi=1 -pela=-PL", "kisim: kis=get -im= !counts_differ", "pis.: pis=fish"]
  expect sentence.alignments.map(alignment => alignment.line) == [3, 7]
}

test "mismatches are in the order of their lines" {
  expect reports_of(story) == [
    "3: word 2, \"kisim\", has 2 parts but 1 meaning",
    "10: these parts or meanings have no line of words above them",
  ]
}

test "the caller can choose the labels" {
  labels = Labels { words: "t", parts: "m", meanings: "g" }
  notes = read_notes("\\t a\n\\m a\n\\g A", ReadOptions { labels })
  expect brief(notes.stories[0].sentences[0].words) == ["a: a=A"]
}

test "the speaker's words are neither normalized nor trimmed" {
  words = [
    "e\u{301}",
    "\u{e9}",
    "“Oo…",
    "a\u{a0}b",
    "\u{feff}x\u{200b}",
    "\\mb",
    "\u{0}",
    "ŊA\u{c}",
  ]
  notes = read_notes("\\tx {words.join(" ")}\r\n")
  expect notes.stories[0].sentences[0].words.map(word => word.text).join(" ") == words.join(" ")
}

expect read_notes("") == Notes { header: [], stories: [], mismatches: [] }
expect read_notes("", ReadOptions { labels: Labels { parts: "tx" } }) fails :bad_labels
expect read_notes([10, 0xff]) fails :not_utf8(2)
