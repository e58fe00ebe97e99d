import ./helpers { reports_of, words_of }
import ./reading { read_notes }

test "a label with an invisible character beside it doesn't hide a line unreported" {
  line = each("\u{feff}\\tx Em tasol.", "\\tx\u{a0}Em tasol.", "\u{c}\\id Dok")
  expect read_notes("\\tx Go.\n\\nt private\n{line}").mismatches.map(found => found.line) == [3]
}

test "no invisible character beside a label changes what's read without a report" {
  lines = [
    "\\id A", "\\ref 1", "\\tx a", "\\mb a", "\\ge A", "\\ft x", "\\tx b", "\\nt y", "\\id B",
  ]
  unseen = each(
    "\u{0}",
    "\u{c}",
    "\u{1a}",
    "\u{85}",
    "\u{a0}",
    "\u{ad}",
    "\u{200b}",
    "\u{200e}",
    "\u{2028}",
    "\u{3000}",
    "\u{feff}",
  )
  at = each(0..lines.size)
  (label, content) = lines[at].cut(' ')
  var changed = lines.map(line => copy line)
  changed[at] = each("{unseen}{label} ", "{unseen} {label} ", "{label}{unseen}", "{label}{unseen} ")
    + (content else "")

  notes = read_notes(changed.join("\n"))
  expect notes == read_notes(lines.join("\n"))
    or notes.mismatches.any(found => found.line == at + 1)
}

test "a line whose label is hidden isn't reported for its text, or for following a blank line" {
  line = each("\u{a0} \\tx a \\id B", "\\tx\u{a0} \u{a0} \\id B")
  expect read_notes("\\tx a\n\\nt x\n\n{line}").mismatches
    == [Mismatch { line: 4, problem: :hidden_label }]
}

test "a line whose label is hidden is also reported as having none, if it can't run on" {
  text = "\\tx aa\n\u{a0}\\mb aa"
  expect words_of(text).map(word => copy word.text) == ["aa", "\u{a0}\\mb", "aa"]
  expect reports_of(text)
    == ["2: this line has no label", "2: an invisible character hides this line's label"]
}
