// Second meanings are read by the same rules as the first, and the two never mix.

import /columns { Counting }
import /helpers { brief, links_of, only_in, reports_of, seconds_of, two_languages, words_of }
import /labels { Labels }
import /reading { ReadOptions }
import /words { Flag }
import ./samples { SampleWord, aligned }

fn flags_of(text: Str) -> List<(Flag?, Flag?)> {
  words_of(text).map(word => (word.flag, word.second_flag))
}

test "second meanings may be above or below the first" {
  var lines = two_languages.lines()
  lines.swap(4, each(3, 4))
  text = lines.join("\n")
  expect links_of(text) == ["Kapa: kapa=cassowary", "amnak.: am=walk -nak=-PST"]
  expect brief(seconds_of(text)) == ["Kapa: kapa=muruk", "amnak.: am=wokabaut -nak=-pinis"]
  expect reports_of(text).is_empty()
}

test "each language has its own flag and its own report" {
  text = two_languages.replace("wokabaut -pinis", "         -pinis")
  report = "2: in the second meanings, word 2, \"amnak.\", has 2 parts but 1 meaning"
  expect brief(seconds_of(text))[1] == "amnak.: am= -nak=-pinis !counts_differ"
  expect flags_of(text) == [(none, none), (none, :counts_differ)]
  expect reports_of(text) == [report]

  both = text.replace("walk ", "???? ")
  expect flags_of(both) == [(none, none), (:unknown_meaning, :counts_differ)]
  expect reports_of(both) == ["2: word 2, \"amnak.\", has a placeholder for a meaning", report]
}

test "a stack with no second meanings has no second flags" {
  expect flags_of("\\tx a\tb\n\\mb a\n\\ge A" + each("", "\n\\gn", "\n\\gn \t\nx"))
    .all(((_, second)) => second is none)
}

test "a tab or a break only flags the language that it touches" {
  (at, first, second) = each((0, true, true), (1, true, true), (2, true, false), (3, false, true))
  var lines: List<Text> = ["\\tx     a", "\\mb     a", "\\ge     A", "\\gn     x"]
  lines[at] = each(lines[at].replace("     ", "\t"), lines[at] + "\nmore")
  word = words_of(lines.join("\n"))[0]
  expect word.flag == if first { :unclear_columns } else { none }
  expect word.second_flag == if second { :unclear_columns } else { none }
}

test "a stray line of second meanings is reported, and doesn't end or break its stack" {
  text = "\\tx a\n\\gn x\n\\gn y\nz\n\\mb a\n\\ge A"
  expect links_of(text) == ["a: a=A"] and brief(seconds_of(text)) == ["a: a=x"]
  expect reports_of(text)
    == ["3: these parts or meanings have no line of words above them", "4: this line has no label"]
}

test "second meanings whose words are missing never go under other words" {
  text = "\\tx a\n\\mb a\n\\ge A\n{each("\\mb b", "\\ge B", "\\tx", "\\id B")}\n\\gn y"
  expect brief(seconds_of(text)) == ["a: a="]
  expect reports_of(text).last() == "5: these parts or meanings have no line of words above them"
}

test "the caller can choose the label of second meanings" {
  options = ReadOptions { labels: Labels { second_meanings: "tp" } }
  expect brief(seconds_of("\\tx a\n\\mb a\n\\gn x\n\\tp y", options)) == ["a: a=y"]
  expect not Labels { second_meanings: each("", "ge", "ftn") }.are_usable()
}

table Stroke  | text: Str {
  space       | " "
  gap         | "   "
  tab         | "\t"
  letter      | "q"
  eng         | "ŋ"
  accented    | "a\u{303}"
  joiner      | "-"
  placeholder | "?"
}

fn text_of(strokes: [Stroke]) -> Text { strokes.map(stroke => stroke.text).join("") }

test "in a given counting, any line is read alike as first meanings and as second" (
  lines: [List<Stroke>; 4],
  counting: Counting,
) {
  above = "\\tx {text_of(lines[0])}w\n\\mb {text_of(lines[1])}\n"
  meanings = "{text_of(lines[2])}m"
  options = ReadOptions { counting }
  expect only_in(:second, words_of("{above}\\ge {text_of(lines[3])}\n\\gn {meanings}", options))
    == words_of("{above}\\ge {meanings}", options)
}

test "no lines of second meanings, wherever they're put, change the first language" (
  stacks: [(List<SampleWord>, Counting)],
  additions: [(u8, List<Stroke>, Bool)],
) {
  text = stacks.map(((sample, counting)) => aligned(sample, counting)).join("")
  var lines = text.lines().map(line => copy line)
  for (place, strokes, is_broken) in additions {
    more = if is_broken { "\nmore" } else { "" }
    lines.insert(Int(place) % (lines.size + 1), "\\gn {text_of(strokes)}{more}")
  }

  expect only_in(:first, words_of(lines.join("\n"))) == words_of(text)
}

test "however a stack is spaced and labeled, every second meaning is kept, in order" (
  lines: [List<Stroke>; 4],
  is_uneven: Bool,
) {
  labels = if is_uneven { Labels { parts: "ŋŋŋ", second_meanings: "p" } } else { Labels {} }
  above =
    "\\tx {text_of(lines[0])}w\n\\{labels.parts} {text_of(lines[1])}\n\\ge {text_of(lines[2])}"
  meanings = text_of(lines[3])
  words = words_of("{above}\n\\{labels.second_meanings} {meanings}", ReadOptions { labels })
  expect only_in(:first, words) == words_of(above, ReadOptions { labels })

  found = words.flat_map(
    word => word.unlinked_second_meanings + word.parts.flat_map(part => part.second_meanings)
  )
  expect found.join(" ") == meanings.words().list().join(" ")
}
