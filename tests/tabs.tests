// Tabs on either side of a label, against the same notes with spaces in their place.

import /columns { Counting }
import /helpers { words_of }
import /reading { ReadOptions }
import ./samples { SampleWord, aligned }

table Gap       | text: Str {
  empty         | ""
  space         | " "
  tab           | "\t"
  space_and_tab | " \t"
  tab_and_space | "\t "
}

data Margin { before_label: Gap, after_label: Gap }
type TabStop = Int where 1 <= it <= 8

// All that comes before a tab is ASCII.
fn expanded(line: Str, stop: TabStop) -> Text {
  var text = ""
  for c in line.chars {
    if c == '\t' { text.add(" ".repeat(stop - text.size % stop)) } else { text.push_char(c) }
  }

  text
}

test "a tab moves to a multiple of 8, and a word with no flag doesn't depend on that" (
  sample: [SampleWord],
  counting: Counting,
  margins: [Margin; 3],
  stop: TabStop,
) {
  var lines = List<Text>()
  for at, line in aligned(sample, counting).lines() {
    (label, rest) = (line.first_bytes(3), line.last_bytes(line.size - 3))
    lines.push("{margins[at].before_label.text}{label}{margins[at].after_label.text}{rest}")
  }

  options = ReadOptions { counting }
  by_eight = words_of(lines.map(line => expanded(line, 8)).join("\n"), options)
  by_stop = words_of(lines.map(line => expanded(line, stop)).join("\n"), options)
  for at, word in words_of(lines.join("\n"), options) {
    expect word.parts == by_eight[at].parts
    if word.flag is none { expect word == by_stop[at] }
  }
}
