import ./helpers { reports_of }
import ./mismatches { UnknownLabel }
import ./reading { ReadOptions, read_notes }

test "a mistyped label doesn't lose the speaker's words unreported" {
  text = """
    \\ref 1
    \\tx em i kam
    \\xt ol i go
    \\mb ol i go
    \\ge 3P P go
    """
  expect reports_of(text) == ["3: the label \"xt\" is unknown, and is on 1 line"]
}

test "a label of her own is reported once, unless the caller lists it" {
  text = """
    \\_sh v3.0  400  Text
    \\ref 1
    \\tx go
    \\sp first speaker
    \\nt Check the tape.
    \\ref 2
    \\tx kam
    \\sp second speaker
    \\dt 07/Jan/2027
    """
  expect reports_of(text) == ["4: the label \"sp\" is unknown, and is on 2 lines"]
  expect reports_of(text, ReadOptions { labels: Labels { others: ["sp"] } }).is_empty()
}

// These are for a caller whose words are labeled "t", and who lists no others.
table SampleLabel    | label: Str   | needs_listing: Bool {
  story              | "id"         | false
  reference          | "ref"        | false
  words              | "t"          | false
  parts              | "mb"         | false
  meanings           | "ge"         | false
  translation        | "ft"         | false
  second_meanings    | "gn"         | false
  second_translation | "ftn"        | false
  note               | "nt"         | false
  date               | "dt"         | false
  header             | "_sh"        | false
  hidden             | "sp\u{200b}" | false
  replaced           | "tx"         | true
  speaker            | "sp"         | true
  capitals           | "NT"         | true
  longer             | "nt_"        | true
  foreign            | "ŋ"          | true
  empty              | ""           | true
}

test "each unknown label is reported once, with its first line and its number of lines" (
  samples: [SampleLabel],
  listed: [SampleLabel; 2],
) {
  var expected = List<Mismatch>()
  for at, sample in samples {
    if not sample.needs_listing or listed.has(sample) or samples[..at].has(sample) { continue }
    unknown = UnknownLabel {
      label: sample.label,
      line_count: samples.count(other => other == sample),
    }

    expected.push(Mismatch { line: at + 1, problem: :unknown_label(unknown) })
  }

  text = samples.map(sample => "\\{sample.label} a").join("\n")
  labels = Labels { words: "t", others: listed.map(sample => copy sample.label) }
  notes = read_notes(text, ReadOptions { labels })
  expect notes.mismatches.filter(found => found.problem is :unknown_label(_)) == expected

  // Listing a label changes nothing that's read, even if it's one that the reader interprets.
  unlisted = read_notes(text, ReadOptions { labels: Labels { words: "t" } })
  expect notes.header == unlisted.header and notes.stories == unlisted.stories
}
