// Finds the labels that may have been mistyped, since their lines are left out of the booklet.

import ./lines { WrittenLine }
import ./mismatches { Mismatch }
import ./outline { Labels }

// The line's label is known, or a mismatch names it, or it's hidden and a mismatch says that one
// is.
pub spec fn is_known_or_reported(
  line: WrittenLine,
  labels: Labels,
  mismatches: [Mismatch],
) -> Bool {
  label = line.label() else return true
  is_known(label, labels) or any mismatch in mismatches {
    (mismatch.problem is :unknown_label(unknown) and unknown.label.bytes == label)
      or (mismatch.problem is :hidden_label and line.has_invisible_in_label())
  }
}

spec fn is_known(label: [u8], labels: Labels) -> Bool {
  six = [
    labels.story,
    labels.reference,
    labels.words,
    labels.parts,
    labels.meanings,
    labels.translation,
  ]
  (any known in six { known.bytes == label })
    or label == "nt"
    or label == "dt"
    or label.first() == '_'
    or any known in labels.others { known.bytes == label }
}
