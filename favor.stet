// Which counting is the likelier, when a stack's own columns don't settle it.

import ./columns { Counting }

pub data Favor {
  // For each counting, how many of the file's stacks it fits best.
  stack_counts: [Int; 3] = [0; 3],
  // For a line of second meanings, the counting of the rest of its stack.
  own: Counting? = none,
  // Whether the rest of that stack rules out bytes.
  rules_out_bytes: Bool = false,
}

pub fn Favor.count(self, counting: Counting) -> Int { @stack_counts[Int(counting)] }

pub fn Favor.prefers(self, counting: Counting, other: Counting) -> Bool {
  claim if @own is none { result == (@count(counting) > @count(other)) }

  if counting == other { return false }

  // No screen counts bytes, so they never outrank the counting of a stack that rules them out.
  if @rules_out_bytes and @own == counting and other is :bytes { return true }
  if @rules_out_bytes and @own == other and counting is :bytes { return false }

  @count(counting) > @count(other) or (@count(counting) == @count(other) and @own == counting)
}
