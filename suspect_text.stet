// Finds what's read as ordinary text, though it probably wasn't meant so.

import ./columns { blanks }
import ./lines { Line }
import ./mismatches { Mismatch }
import ./outline { Labels }

// A line whose label is hidden is left out, since it's reported for that.
pub fn check_text(lines: [Line], labels: Labels) -> List<Mismatch> {
  var mismatches = List<Mismatch>()
  for line in lines {
    if line.has_hidden_label() { continue }

    // A line's own label may run into another, as in "\dt\id".
    if (label_in(line.label() else "", labels) else label_in(line.rest, labels)) is some(label) {
      mismatches.push(Mismatch { line: line.number, problem: :misplaced_label(label) })
    }
  }

  mismatches
}

// Returns the first of the eight labels that follows a backslash and ends an item.
fn label_in(text: Str, labels: Labels) -> Str? {
  if not text.has('\\') { return none }
  for item in text.split_in(blanks) {
    if item.cut_last('\\').1 is some(label) and labels.interprets(label) { return label }
  }

  none
}
