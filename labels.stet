// Which label marks each kind of line.

import ./words { Language }

// The label of each kind of line, without its backslash.
pub data Labels {
  // Begins a story, and gives its title.
  story: Text = "id",
  // Begins a sentence, and gives its number or name.
  reference: Text = "ref",
  words: Text = "tx",
  parts: Text = "mb",
  meanings: Text = "ge",
  translation: Text = "ft",
  // The labels of the caller's own fields, which aren't to be reported as unknown. "nt", "dt" and
  // those that begin with "_" needn't be listed.
  others: List<Text> = [],
  second_meanings: Text = "gn",
  second_translation: Text = "ftn",
}

// Returns true if each kind of line has a label that could be written, and means only one thing.
pub fn Labels.are_usable(self) -> Bool {
  spec labels = [
    @story,
    @reference,
    @words,
    @parts,
    @meanings,
    @translation,
    @second_meanings,
    @second_translation,
  ]
  claim result == every label in labels {
    label.size > 0
      and (every byte in label.bytes { byte > ' ' and byte != '\\' })
      and labels.count(other => other == label) == 1
  }

  claim if result { @translation != @story and @translation != @reference }
  claim if result {
    @second_translation != @story and @second_translation != @reference
  }

  all = [
    @story,
    @reference,
    @words,
    @parts,
    @meanings,
    @translation,
    @second_meanings,
    @second_translation,
  ]
  all.all(label => {
    is_one_item = not label.is_empty() and label.bytes.all(byte => byte > ' ' and byte != '\\')
    is_one_item and all.count(other => other == label) == 1
  })
}

pub type LabelKind =
  | story
  | reference
  | words
  | parts
  | meanings(Language)
  | translation(Language)
  | other

pub fn Labels.kind_of(self, label: Str) -> LabelKind {
  if label == @words { return :words }
  if label == @parts { return :parts }
  if label == @meanings { return :meanings(:first) }
  if label == @second_meanings { return :meanings(:second) }
  if label == @translation { return :translation(:first) }
  if label == @second_translation { return :translation(:second) }
  if label == @reference { return :reference }
  if label == @story { :story } else { :other }
}

// Returns true if this is one of the eight labels.
pub fn Labels.interprets(self, label: Str) -> Bool { @kind_of(label) is not :other }

// Toolbox itself writes "nt" for a note, "dt" for a date, and headers that begin with "_".
pub fn Labels.knows(self, label: Str) -> Bool {
  @interprets(label)
    or label == "nt"
    or label == "dt"
    or label.starts_with("_")
    or @others.any(other => other == label)
}
