// Decides which reports a line gets about its label and its text.

import ./labels { Labels }
import ./lines { Line }
import ./mismatches { Mismatch, Problem }
import ./suspect_text { misplaced_label, start_of_invisible_item }
import ./unknown_labels { UnknownLabels, is_known_or_reported }

// Each unlabeled line that follows a blank one has a report about its label.
pub spec fn reports_lines_after_blanks(lines: [Line], mismatches: [Mismatch]) -> Bool {
  every at in 1..lines.size {
    if lines[at].label() is none and lines[at].number > lines[at - 1].number + 1 {
      reports_label(mismatches, lines[at].number)
    }
  }
}

// How the reader took a line.
pub type Treatment =
  | labeled
  // It has no label, and was joined to the title, translation or field directly above it.
  | joined
  // The same, but across a blank line.
  | joined_after_blank
  // It has no label, and nothing to be joined to.
  | unjoined

pub type LineChecker { mismatches: List<Mismatch>, unknown_labels: UnknownLabels }

pub fn LineChecker.new() -> LineChecker {
  LineChecker { mismatches: [], unknown_labels: UnknownLabels {} }
}

pub fn LineChecker.check(edit self, line: Line, treatment: Treatment, labels: Labels) {
  claim @has_noted_label(line, labels)
  claim every other: Line {
    if (old self).has_noted_label(other, labels) { @has_noted_label(other, labels) }
  }

  claim if treatment is :joined_after_blank | :unjoined { @has_reported_label(line.number) }
  claim every number: Int {
    if (old self).has_reported_label(number) { @has_reported_label(number) }
  }

  if treatment is :unjoined { @report(line, :missing_label) }

  // A hidden label would set off the checks below, which would only report it in other words.
  if line.has_hidden_label() {
    @report(line, :hidden_label)
    return
  }

  // No editor puts a blank line where it breaks a long one, so this may be speech that lacks its
  // label.
  if treatment is :joined_after_blank { @report(line, :missing_label) }

  @unknown_labels.add(line, labels)
  if misplaced_label(line, labels) is some(label) { @report(line, :misplaced_label(label)) }
  if start_of_invisible_item(line.rest) is some(first) { @report(line, :invisible_item(first)) }
}

// An unknown label is reported before anything else on its line.
pub fn LineChecker.finish(take self) -> List<Mismatch> {
  claim every line: Line {
    every labels: Labels {
      if (old self).has_noted_label(line, labels) {
        is_known_or_reported(line.written(), labels, result)
      }
    }
  }

  claim every number: Int {
    if (old self).has_reported_label(number) { reports_label(result, number) }
  }

  var reports = @unknown_labels.reports()
  reports.append(take @mismatches)
  reports
}

fn LineChecker.report(edit self, line: Line, take problem: Problem) {
  @mismatches.push(Mismatch { line: line.number, problem })
}

// If the line's label is hidden it's been reported, and if it's unknown it's been counted.
pub spec fn LineChecker.has_noted_label(self, line: Line, labels: Labels) -> Bool {
  if line.has_hidden_label() {
    return @mismatches.has(Mismatch { line: line.number, problem: :hidden_label })
  }

  label = line.label() else return true
  labels.knows(label) or @unknown_labels.tallies.has(label)
}

pub spec fn LineChecker.has_reported_label(self, number: Int) -> Bool {
  reports_label(@mismatches, number)
}

// The line with this number is reported for a missing or hidden label.
spec fn reports_label(mismatches: [Mismatch], number: Int) -> Bool {
  any mismatch in mismatches {
    mismatch.line == number and mismatch.problem is :missing_label | :hidden_label
  }
}
