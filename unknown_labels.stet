// Finds the labels that may have been mistyped, since their lines are left out of the booklet.

import ./labels { Labels }
import ./lines { Line, WrittenLine }
import ./mismatches { Mismatch, UnknownLabel }

// Reports each line whose label is hidden, and each unknown label that the other lines have.
pub fn check_labels(lines: [Line], labels: Labels) -> List<Mismatch> {
  claim every line in lines { is_known_or_reported(line.written(), labels, result) }
  claim every line in lines {
    if line.has_hidden_label() {
      result.has(Mismatch { line: line.number, problem: :hidden_label })
    }
  }

  var mismatches = List<Mismatch>(), unknown = Map<Text, Tally>()
  for at, line in lines {
    invariant every done in lines[..at] {
      if done.has_hidden_label() {
        mismatches.has(Mismatch { line: done.number, problem: :hidden_label })
      } else if done.label() is some(label) {
        labels.knows(label) or unknown.has(label)
      }
    }

    if line.has_hidden_label() {
      mismatches.push(Mismatch { line: line.number, problem: :hidden_label })
    } else if line.label() is some(label) and not labels.knows(label) {
      unknown.get_or_insert(label, Tally { first_line: line.number }).line_count += 1
    }
  }

  mismatches + unknown.map((label, tally) => Mismatch {
    line: tally.first_line,
    problem: :unknown_label(UnknownLabel { label, line_count: tally.line_count }),
  })
}

type Tally { first_line: Int, line_count: Int = 0 }

// The line's label is known, or a mismatch names it, or it's hidden and a mismatch says that one
// is.
pub spec fn is_known_or_reported(
  line: WrittenLine,
  labels: Labels,
  mismatches: [Mismatch],
) -> Bool {
  label = line.label() else return true
  is_known(label, labels) or any mismatch in mismatches {
    (mismatch.problem is :unknown_label(unknown) and unknown.label.bytes == label)
      or (mismatch.problem is :hidden_label and line.has_invisible_in_label())
  }
}

spec fn is_known(label: [u8], labels: Labels) -> Bool {
  interpreted = [
    labels.story,
    labels.reference,
    labels.words,
    labels.parts,
    labels.meanings,
    labels.translation,
    labels.second_meanings,
    labels.second_translation,
  ]
  (any known in interpreted { known.bytes == label })
    or label == "nt"
    or label == "dt"
    or label.first() == '_'
    or any known in labels.others { known.bytes == label }
}
