// What the claims mean by the speaker's words, and by the lines that are stacked under them. This
// knows nothing of stories and sentences, and shares no code with the reader.

import ./columns { blanks }
import ./labels { Labels }
import ./lines { WrittenLine, is_blank }
import ./pieces { at_most_one_piece, pieces, pieces_of_trimmed }

// What lies between the blanks on each line of words, and on any unlabeled lines that follow one.
pub spec fn spoken_words(lines: [WrittenLine], labels: Labels) -> [[u8]] {
  line = lines.last() else return []
  spoken_words(lines[..lines.size - 1], labels)
    + if ends_in_words(lines, labels) { pieces(line.rest, blanks) } else { [] }
}

// The last label is that of words.
pub spec fn ends_in_words(lines: [WrittenLine], labels: Labels) -> Bool {
  line = lines.last() else return false
  label = line.label() else return ends_in_words(lines[..lines.size - 1], labels)
  label == labels.words.bytes
}

pub spec data WrittenStack {
  words: WrittenLine,
  parts: WrittenLine?,
  meanings: WrittenLine?,
  second_meanings: WrittenLine?,
}

pub spec fn WrittenStack.spoken(self) -> [[u8]] { pieces(@words.rest, blanks) }

// The stacks so far, and the index of the one that can still take parts and meanings.
pub spec data Stacking { stacks: List<WrittenStack>, open: Int? }

pub spec fn Stacking.of(lines: [WrittenLine], labels: Labels) -> Stacking {
  line = lines.last() else return Stacking { stacks: [], open: none }
  earlier = Stacking.of(lines[..lines.size - 1], labels)
  if line.label() is some(label) { return earlier.with_labeled(line, label, labels) }
  if ends_in_words(lines, labels) { earlier.with_words(line) } else { earlier }
}

pub spec fn Stacking.with_labeled(
  self,
  line: WrittenLine,
  label: [u8],
  labels: Labels,
) -> Stacking {
  if label == labels.words.bytes {
    Stacking {
      stacks: @with_words(line).stacks,
      open: if is_blank(line.rest) { none } else { @stacks.size },
    }
  } else if label == labels.parts.bytes or label == labels.meanings.bytes {
    @with_line_under(line, label == labels.parts.bytes)
  } else if label == labels.second_meanings.bytes {
    @with_second_meanings(line)
  } else if label == labels.story.bytes or label == labels.reference.bytes {
    @closed()
  } else {
    self
  }
}

pub spec fn Stacking.with_words(self, line: WrittenLine) -> Stacking {
  if is_blank(line.rest) { return self }
  stack = WrittenStack { words: line, parts: none, meanings: none, second_meanings: none }
  Stacking { ..self, stacks: @stacks + [stack] }
}

// A stack has one line of each kind, and a second one closes it.
pub spec fn Stacking.with_line_under(self, line: WrittenLine, is_parts: Bool) -> Stacking {
  if is_blank(line.rest) { return self }
  at = @open else return self
  stack = @stacks.get(at) else return @closed()
  if is_parts and stack.parts is none {
    Stacking { ..self, stacks: @stacks.with_item_at(at, WrittenStack { ..stack, parts: line }) }
  } else if not is_parts and stack.meanings is none {
    Stacking { ..self, stacks: @stacks.with_item_at(at, WrittenStack { ..stack, meanings: line }) }
  } else {
    @closed()
  }
}

// An extra line of second meanings changes nothing.
pub spec fn Stacking.with_second_meanings(self, line: WrittenLine) -> Stacking {
  at = @open else return self
  stack = @stacks.get(at) else return self
  if is_blank(line.rest) or stack.second_meanings is not none { return self }
  Stacking {
    ..self,
    stacks: @stacks.with_item_at(at, WrittenStack { ..stack, second_meanings: line }),
  }
}

pub spec fn Stacking.closed(self) -> Stacking { Stacking { ..self, open: none } }

pub proof fn stacks_hold_the_spoken_words(lines: [WrittenLine], labels: Labels) {
  claim Stacking.of(lines, labels).stacks.flat_map(stack => stack.spoken())
    == spoken_words(lines, labels)

  if lines.last() is some(line) {
    stacks_hold_the_spoken_words(lines[..lines.size - 1], labels)
    pieces_of_trimmed(line.rest, blanks)
    at_most_one_piece([], blanks)
    spec earlier = Stacking.of(lines[..lines.size - 1], labels)
    prove every is_parts: Bool {
      earlier.with_line_under(line, is_parts).stacks.flat_map(stack => stack.spoken())
        == earlier.stacks.flat_map(stack => stack.spoken())
    }
  }
}
