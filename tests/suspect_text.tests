import /mismatches { Mismatch }
import /outline { Labels }
import /reading { ReadOptions, read_notes }

table Scrap   | text: Str {
  backslash   | "\\"
  space       | " "
  tab         | "\t"
  letter      | "n"
  story       | "\\id"
  reference   | "\\ref"
  words       | "\\tx"
  parts       | "\\mb"
  meanings    | "\\ge"
  seconds     | "\\gn"
  translation | "\\ft"
  second      | "\\ftn"
  note        | "\\nt"
  foreign     | "\\ŋ"
  no_break    | "\u{a0}"
}

test "a line is reported once, for the first of the eight labels that isn't its own" (
  lines: [List<Scrap>],
  is_relabeled: Bool,
) {
  words = if is_relabeled { "ŋ" } else { "tx" }
  texts = lines.map(scraps => scraps.map(scrap => scrap.text).join(""))
  options = ReadOptions { labels: Labels { words, others: ["ŋ"] } }
  mismatches = read_notes(texts.join("\n"), options).mismatches
  for at, text in texts {
    // Without its first byte, the line has lost its own label, and no other.
    spaced = text.replace("\t", " ").trim() + " "
    places = ["id", "ref", words, "mb", "ge", "gn", "ft", "ftn"].filter_map(
      label => spaced.bytes[1..].find_bytes("\\{label} ").map(place => (place, label))
    )

    on_line = mismatches.filter(found => found.line == at + 1)
    is_hidden = on_line.any(found => found.problem is :hidden_label)
    var expected = List<Mismatch>()
    if places.min() is some((_, label)) and not is_hidden {
      expected.push(Mismatch { line: at + 1, problem: :misplaced_label(label) })
    }

    expect on_line.filter(found => found.problem is :misplaced_label(_)) == expected
  }
}
