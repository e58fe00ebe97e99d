import ./booklet { Layout }
import ./choices { LineChoice }
import ./helpers { booklet_of, reports_of, two_languages }

fn lacks_of(text: Str, choice: LineChoice?) -> List<Text> {
  booklet_of(text, Layout { choice }).incomplete_sentences
    .map(found => "{found.line}: {found.describe()}")
}

const half_done = "{two_languages}\n\\ref 2\n\\tx Amip.\n\\ft He walks."

test "a sentence that lacks a chosen line is listed, and the other language doesn't stand in" {
  expect lacks_of(half_done, none).is_empty() and lacks_of(half_done, [:translation]).is_empty()

  village: LineChoice = [:second_meanings, :second_translation]
  expect booklet_of(half_done, Layout { choice: village }).text.ends_with("pinis.’\n\n(2)\nAmip.\n")
  expect lacks_of(half_done, village)
    == ["8: this sentence lacks second meanings and a second translation"]
}

test "what's lacking is listed in the default order" {
  expect lacks_of(half_done, [:second_translation, :words, :meanings, :parts])
    == ["8: this sentence lacks parts, meanings and a second translation"]
}

test "an empty translation is lacking, but an invisible one is printed" {
  choice: LineChoice = [:second_translation]
  (empty, invisible) = ("\\tx go\n\\ftn", "\\tx go\n\\ftn \u{a0}")
  expect booklet_of(empty, Layout { choice }).text == "go\n" and reports_of(empty).is_empty()
  expect lacks_of(empty, choice) == ["1: this sentence lacks a second translation"]
  expect booklet_of(invisible, Layout { choice }).text == "go\n‘\u{a0}’\n"
  expect lacks_of(invisible, choice).is_empty()
}

fn lacks_second_meanings(line: Str) -> Bool {
  not lacks_of("\\tx ab   , c\n\\mb a -b\n\\gn {line}", [:second_meanings]).is_empty()
}

// Anything at all under a word will do, and punctuation needs nothing.
test lacks_second_meanings {
  "x -y   z" => false
  "  -y   z" => false
  "?      ?" => false
  "x -y ,"   => true
  "       z" => true
}
