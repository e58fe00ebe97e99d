// Which ruler is the likelier, when a line's own columns don't settle it.

import ./columns { Counting }
import ./rulers { Ruler }
import ./survey { Survey }

// What the rest of its stack suggests about a line of second meanings. First meanings have no hint.
pub data Hint { counting: Counting, rules_out_bytes: Bool }

// Returns true if the file, and any hint, favor this counting over the other.
pub fn favors(counting: Counting, other: Counting, survey: Survey, hint: Hint?) -> Bool {
  claim if hint is none { result == (survey.count(counting) > survey.count(other)) }

  if counting == other { return false }
  if hint is some(stack) {
    // No screen counts bytes, so they lose to the counting of a stack that rules them out.
    if stack.rules_out_bytes and stack.counting == counting and other is :bytes { return true }
    if stack.rules_out_bytes and stack.counting == other and counting is :bytes { return false }

    if survey.count(counting) == survey.count(other) { return stack.counting == counting }
  }

  survey.count(counting) > survey.count(other)
}

// The same, for the ruler that was chosen from a stack's contenders, and a rival.
pub fn favors_ruler(
  chosen: Ruler,
  rival: Ruler,
  contenders: [Ruler],
  survey: Survey,
  hint: Hint?,
) -> Bool {
  // If the rival's counting contends too, by either ruler, then only the labels are in question.
  if contenders.any(contender => contender.counting == rival.counting) {
    return survey.ruler_count(chosen) >= survey.ruler_count(rival)
  }

  favors(chosen.counting, rival.counting, survey, hint)
}

// What counts against one of a stack's contenders, with the weightiest first.
pub type Handicap {
  // Another contender's counting is favored over its own.
  is_disfavored: Bool,
  // Its counting isn't the hint's. This decides when a hint leaves every contender disfavored.
  is_against_hint: Bool,
  // The fewer stacks fit it best, the higher this is. That tells whether labels were counted.
  rarity: Int,
}

Handicap is Ordered

pub fn Handicap.of(ruler: Ruler, contenders: [Ruler], survey: Survey, hint: Hint?) -> Handicap {
  Handicap {
    is_disfavored: contenders.any(other => favors(other.counting, ruler.counting, survey, hint)),
    is_against_hint: hint?.counting != ruler.counting,
    rarity: -survey.ruler_count(ruler),
  }
}
