// Finds the labels that may have been mistyped, since their lines are left out of the booklet.

import ./labels { Labels }
import ./lines { Line, WrittenLine }
import ./mismatches { Mismatch, UnknownLabel }

// The unknown labels so far, in the order of their first lines.
pub data UnknownLabels { tallies: Map<Text, Tally> = Map() }

pub type Tally { first_line: Int, line_count: Int = 0 }

// Counts the line, if it has an unknown label.
pub fn UnknownLabels.add(edit self, line: Line, labels: Labels) {
  if line.label() is some(label) and not labels.knows(label) {
    @tallies.get_or_insert(label, Tally { first_line: line.number }).line_count += 1
  }
}

pub fn UnknownLabels.reports(self) -> List<Mismatch> {
  @tallies.map((label, tally) => Mismatch {
    line: tally.first_line,
    problem: :unknown_label(UnknownLabel { label, line_count: tally.line_count }),
  })
}

// The line's label is known, or a mismatch names it, or it's hidden and a mismatch says that one
// is.
pub spec fn is_known_or_reported(
  line: WrittenLine,
  labels: Labels,
  mismatches: [Mismatch],
) -> Bool {
  label = line.label() else return true
  is_known(label, labels) or any mismatch in mismatches {
    (mismatch.problem is :unknown_label(unknown) and unknown.label.bytes == label)
      or (mismatch.problem is :hidden_label and line.has_invisible_in_label())
  }
}

spec fn is_known(label: [u8], labels: Labels) -> Bool {
  interpreted = [
    labels.story,
    labels.reference,
    labels.words,
    labels.parts,
    labels.meanings,
    labels.translation,
    labels.second_meanings,
    labels.second_translation,
  ]
  (any known in interpreted { known.bytes == label })
    or label == "nt"
    or label == "dt"
    or label.first() == '_'
    or any known in labels.others { known.bytes == label }
}
