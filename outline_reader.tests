import ./helpers { links_of, reports_of, translations_of }
import ./lines { split_lines }
import ./mismatches { UnknownLabel }
import ./reading { ReadOptions, read_notes }

// Each test writes its lines on one, with "|" between them and "/" for a backslash.
fn spelled_out(text: Str) -> Text { text.replace("|", "\n").replace("/", "\\") }

// The numbers of each stack's lines, by sentence, where 0 is a line that's missing.
fn stack_lines(text: Str) -> List<List<(Int, Int, Int)>> {
  notes = spelled_out(text)
  read_outline(split_lines(notes), Labels {}).stories
    .flat_map(story => story.sentences.map(sentence => {
      sentence.stacks.map(
        stack => (stack.words.number, stack.parts?.number else 0, stack.meanings?.number else 0)
      )
    }))
}

fn problems(text: Str) -> List<(Int, Problem)> {
  notes = spelled_out(text)
  read_outline(split_lines(notes), Labels {}).mismatches.map(found => (found.line, found.problem))
}

test "each line goes to the record that it's in" {
  notes = spelled_out("/_sh v3|/id Pis|/sp Ana|/ref 1|/tx a|/nt odd|/ft One.|/id Dok|/tx b")
  outline = read_outline(split_lines(notes), Labels { others: ["sp"] })
  expect outline.header == [Field { line: 1, label: "_sh", text: "v3" }]
  expect outline.stories.map(story => copy story.title) == ["Pis", "Dok"]
  expect outline.stories[0].fields == [Field { line: 3, label: "sp", text: "Ana" }]

  sentence = outline.stories[0].sentences[0]
  expect sentence.line == 4 and sentence.reference == "1" and sentence.translation == "One."
  expect sentence.fields == [Field { line: 6, label: "nt", text: "odd" }]
  expect outline.stories[1].sentences.size == 1 and outline.mismatches.is_empty()
}

test "with no reference, a field above its words goes to the record before" {
  notes = read_notes(spelled_out("/nt tape 1|/tx aa|/ft A.|/nt tape 2|/tx bb|/ft B."))
  [first, second] = notes.stories[0].sentences else panic("there are two sentences")
  expect notes.header == [Field { line: 1, label: "nt", text: "tape 1" }]
  expect first.fields == [Field { line: 4, label: "nt", text: "tape 2" }]
  expect second.fields.is_empty() and notes.mismatches.is_empty()
}

test "a sentence runs over several stacks, until its translation or the next reference" {
  expect stack_lines("/tx a|/mb a|/ge A||/tx b|/ge B|/mb b|/ft x") == [[(1, 2, 3), (5, 7, 6)]]
  expect stack_lines("/tx a|/ft x|/tx b|/ref 3|/tx c") == [[(1, 0, 0)], [(3, 0, 0)], [(5, 0, 0)]]
}

fn both_translations_of(text: Str, labels: Labels = Labels {}) -> List<(Text, Text)> {
  read_notes(text, ReadOptions { labels }).stories[0].sentences
    .map(sentence => (sentence.translation, sentence.second_translation))
}

test "a second translation ends its sentence as the first does" {
  text = "\\tx aa\n\\ftn wan\n\\tx bb\n\\ftn tu"
  expect both_translations_of(text) == [("", "wan"), ("", "tu")]
  expect reports_of(text).is_empty()
}

test "each translation is joined from its own lines" {
  text = "\\tx aa\n\\ftn wan\ntu\n\\ft one\ntwo\n\\ftn tri"
  expect both_translations_of(text) == [("one two", "wan tu tri")]
  expect reports_of(text).is_empty()
}

test "the caller can choose the second translation's label" {
  expect both_translations_of("\\tx aa\n\\tp wan\n\\ftn tu", Labels { second_translation: "tp" })
    == [("", "wan")]
  expect both_translations_of("", Labels { second_translation: each("", "ft") }) fails :bad_labels
}

test "a translation may come before the words, or before the parts" {
  expect stack_lines("/ref 1|/ft x|/tx a|/tx b") == [[(3, 0, 0), (4, 0, 0)]]
  expect stack_lines("/tx a|/ft x|/mb a|/ge A") == [[(1, 3, 4)]]
}

test "lines whose words are missing don't go under a stack that has its own, or has ended" {
  text = "/tx a|/mb a||/mb b|/ge B"
  expect stack_lines(text) == [[(1, 2, 0)]]
  expect problems(text) == [(4, :stray_line), (5, :stray_line)]
  expect problems("/tx a|{each("/tx", "/id Dok")}|/mb b") == [(3, :stray_line)]
  expect problems("/tx a|/ref 2|/mb b") == [(3, :stray_line), (2, :no_words)]
}

test "parts whose words are missing can go under a sentence that isn't glossed yet" {
  text = spelled_out("/ref 1|/tx em i kam|/ft He came.|/mb ol i go|/ge 3P P go|/ft They went.")
  expect links_of(text) == ["em: ol=3P", "i: i=P", "kam: go=go"]
  expect translations_of(text) == ["He came. They went."] and reports_of(text).is_empty()
}

test "a title, a translation or a field may go on without a label" {
  notes = spelled_out("/id A|title|/tx a|/ft One|two.|/ft Three.|/nt x|y")
  outline = read_outline(split_lines(notes), Labels {})
  story = outline.stories[0]
  expect story.title == "A title" and story.sentences[0].translation == "One two. Three."
  expect story.sentences[0].fields == [Field { line: 7, label: "nt", text: "x y" }]
  expect outline.mismatches.is_empty()
}

test "words without a label are kept and reported, and don't take the parts" {
  text = "/tx a|b|/mb a|b|/ge A"
  expect stack_lines(text) == [[(1, 3, 5), (2, 0, 0)]]
  expect problems(text) == [(2, :missing_label), (4, :missing_label)]
}

expect problems("").is_empty()
expect problems("/tx a|/mb|/ge|/mb").is_empty()

fn unknown(label: Str) -> Problem { :unknown_label(UnknownLabel { label, line_count: 1 }) }

expect problems("|/t a|/m a|/g A")
  == [(2, unknown("t")), (3, unknown("m")), (4, unknown("g")), (2, :no_words)]

table SampleLine    | text: Str {
  story             | "/id A"
  reference         | "/ref 1"
  empty_reference   | "/ref"
  words             | "/tx a"
  empty_words       | "/tx"
  parts             | "/mb a"
  translation       | "/ft x"
  empty_translation | "/ft"
  second            | "/ftn z"
  empty_second      | "/ftn"
  note              | "/nt y"
  unlabeled         | "b"
}

// The lines that give each of the two translations.
const translation_samples: [[SampleLine; 2]; 2] = [
  [:translation, :empty_translation],
  [:second, :empty_second],
]

test "a translation may come first only after a reference" {
  bare = "\\ft one\n\\tx aa\n\\ft two\n\\tx bb"
  expect translations_of(bare) == ["one two", ""]
  expect reports_of(bare)
    == ["1: this translation comes before its words, in a sentence with no reference line"]

  numbered = "\\ref 1\n\\ft one\n\\tx aa\n\\ref 2\n\\ft two\n\\tx bb"
  expect translations_of(numbered) == ["one", "two"]
  expect reports_of(numbered).is_empty()
}

test "a translation above its words joins the previous sentence's if it has no reference" {
  text = spelled_out("/ref 1|/tx Kapa amnak.|/ft Walked.||/ft Ran.|/tx Muruk ranim.")
  expect translations_of(text) == ["Walked. Ran.", ""] and reports_of(text).is_empty()
}

test "each translation that comes first with no reference is reported" {
  expect read_notes("\\ftn wan\n\\ftn tu\n\\ft one\n\\tx aa").mismatches
    == [1, 3].map(line => Mismatch { line, problem: :early_translation })
}

test "in any order of lines, a translation is reported just if it's first and has no reference" (
  samples: [SampleLine],
) {
  notes = spelled_out(samples.map(sample => sample.text).join("|"))
  outline = read_outline(split_lines(notes), Labels {})
  var expected = List<Int>()
  for story in outline.stories {
    for sentence in story.sentences {
      first_stack = sentence.stacks.first() else continue
      before_words = samples[sentence.line - 1..first_stack.words.number - 1]
      if before_words.any(sample => sample is :reference | :empty_reference) { continue }
      for alike in translation_samples {
        at = before_words.find_where(sample => alike.has(sample)) else continue
        expected.push(sentence.line + at)
      }
    }
  }

  reported = outline.mismatches.filter(found => found.problem is :early_translation)
  expect reported.map(found => found.line) == expected.sorted()
}

test "a translation on both sides of the words is reported, unless the languages differ" {
  text = "\\ref 1\n\\ft one\n\\tx aa\n\\ft two\n\\tx bb"
  expect translations_of(text) == ["one two", ""]
  expect reports_of(text) == ["4: this sentence has a translation both before and after its words"]
  expect reports_of(text.replace("\\ft one", "\\ftn wan")).is_empty()
}

test "in any order of lines, a sentence is reported once for a label on both sides of its words" (
  samples: [SampleLine],
) {
  notes = spelled_out(samples.map(sample => sample.text).join("|"))
  outline = read_outline(split_lines(notes), Labels {})
  var expected = List<Int>()
  sentences = outline.stories.flat_map(story => story.sentences)
  for index, sentence in sentences {
    words_line = sentence.stacks.first()?.words.number else continue
    before_words = samples[sentence.line - 1..words_line - 1]
    if before_words.first() is not some(:reference | :empty_reference) { continue }

    for at in words_line..samples.size {
      if sentences.get(index + 1)?.line == at + 1 { break }
      alike = translation_samples.first_where(pair => pair.has(samples[at])) else continue
      if before_words.any(sample => alike.has(sample)) {
        expected.push(at + 1)
        break
      }
    }
  }

  reported = outline.mismatches.filter(found => found.problem is :repeated_translation)
  expect reported.map(found => found.line) == expected
}

expect problems("/ref 1|/ft x|/ftn z|/tx a|/ftn z|/ft x|/ftn z") == [(5, :repeated_translation)]

test "speech whose label was forgotten is reported if a blank line is above it" {
  above = "\\tx Kapa amnak.\n{each("\\nt Ask about this.", "\\ft Walked.")}\n"
  speech = "Muruk ranim.\nEm i go."
  expect reports_of("{above}\n{speech}") == ["4: this line has no label"]
  expect reports_of(above + speech).is_empty()
  expect read_notes("{above}\n{speech}").stories == read_notes(above + speech).stories
}

table LineEnding | text: Str      | blank_count: Int {
  lf             | "\n"           | 0
  cr             | "\r"           | 0
  cr_lf          | "\r\n"         | 0
  empty          | "\n\n"         | 1
  blanks         | "\r \t\r"      | 1
  several        | "\r\n\r\n\r\n" | 2
}

test "blank lines change nothing, but that a line with no label after one has one report" (
  samples: [(LineEnding, SampleLine?)],
) {
  // A sample of none is a line whose label is hidden, which has its own report.
  var tight = "", spaced = "", numbers: List<Int> = [0, 1]
  for (ending, sample) in samples {
    line = spelled_out(sample?.text else "\u{a0}/tx b")
    tight.add("\n{line}")
    spaced.add(ending.text + line)
    numbers.push(numbers[numbers.size - 1] + 1 + ending.blank_count)
  }

  var expected = problems(tight).map(((line, problem)) => (numbers[line], problem))
  for at, (ending, sample) in samples {
    if ending.blank_count > 0 and sample == :unlabeled {
      expected.push_unique((numbers[at + 2], :missing_label))
    }
  }

  found = problems(spaced)
  expect found.size == expected.size and expected.all(report => found.has(report))
}
