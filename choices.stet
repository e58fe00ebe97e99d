// Which lines the caller wants printed.

import ./words { Language }

// The kinds of line, in the order that they're printed by default.
pub table LineKind   | short_name: Str | description: Str {
  words              | "tx"            | "words"
  parts              | "mb"            | "parts"
  meanings           | "ge"            | "meanings"
  second_meanings    | "gn"            | "second meanings"
  translation        | "ft"            | "a translation"
  second_translation | "ftn"           | "a second translation"
}

// The lines to show. The words are shown in any case, and the order only decides which meanings
// come first and which translation does.
pub type LineChoice = List<LineKind> where is_usable(it)

fn is_usable(kinds: [LineKind]) -> Bool {
  not kinds.is_empty() and kinds.all(kind => kinds.count(other => other == kind) == 1)
}

// Reads a list such as "gn,ftn". Returns none if it's empty, or has a repeat or an unknown name.
export fn parse_choice(names: [u8]) -> LineChoice? {
  var kinds = List<LineKind>()
  for name in names.split(',') {
    kinds.push(try LineKind.all.first_where(kind => kind.short_name.bytes == name))
  }

  LineChoice.of(kinds)
}

pub fn shown_lines(choice: LineChoice?) -> [LineKind] {
  claim if choice is some(kinds) {
    result == kinds
  } else {
    result == [:words, :parts, :meanings, :second_meanings, :translation, :second_translation]
  }

  if choice is some(kinds) { kinds } else { LineKind.all }
}

// Which of the lines under the words are shown.
pub data ShownRows { parts: Bool, meanings: Bool, second_meanings: Bool }

pub fn ShownRows.of(choice: LineChoice?) -> ShownRows {
  claim result.parts == (choice is not some(kinds) or kinds.has(:parts))
  claim result.meanings == (choice is not some(kinds) or kinds.has(:meanings))
  claim result.second_meanings == (choice is not some(kinds) or kinds.has(:second_meanings))

  lines = shown_lines(choice)
  ShownRows {
    parts: lines.has(:parts),
    meanings: lines.has(:meanings),
    second_meanings: lines.has(:second_meanings),
  }
}

pub spec fn ShownRows.has_meanings_in(self, language: Language) -> Bool {
  if language is :first { @meanings } else { @second_meanings }
}
