// Adds second meanings to words that have been linked without them.
//
// Their line may have been typed years later, under the parts as a screen showed them. So it gets a
// ruler of its own, which measures both it and the parts. The words needn't line up by that one.

part proofs/second_meanings

import ./columns { Counting, Item, Token, as_items, is_item, is_left_to_right }
import ./doubts { agree_or_are_flagged, differ_only_in_doubt, doubt_differences }
import ./first_meanings { first_trials, is_read_as, link_first }
import ./fits { Fit }
import ./links { Grid }
import ./notes { Alignment }
import ./outline { Outline, Stack }
import ./placement { Placement, is_made_of, share_of }
import ./rulers { Ruler, Trial }
import ./stacking { WrittenStack }
import ./survey { Survey }
import ./typesetting { is_well_formed }
import ./verdicts { Verdict, is_still_possible }
import ./words { Word }

// What a whole file shows about the rulers of each language.
pub data Surveys { first: Survey, second: Survey }

pub fn Surveys.of(outline: Outline, first_rulers: [Ruler], second_rulers: [Ruler]) -> Surveys {
  claim result.first.rulers == first_rulers and result.second.rulers == second_rulers

  first = Survey.of(outline, first_rulers)
  var second = Survey.new(second_rulers)
  for story in outline.stories {
    for sentence in story.sentences {
      for stack in sentence.stacks {
        if stack.second_meanings is none { continue }
        verdict = Verdict.of(first_trials(stack, first_rulers), first, hint: none)
        grid = verdict.chosen.grid
        second.add(second_rulers.map(ruler => second_grid(stack, grid, ruler).fit()))
      }
    }
  }

  Surveys { first, second }
}

// The rulers that are tried for each language.
pub spec data Rulers { first: List<Ruler>, second: List<Ruler> }

pub spec fn Surveys.rulers(self) -> Rulers {
  Rulers { first: @first.rulers, second: @second.rulers }
}

// The words have the stack's second meanings, in the countings that the alignment reports. If the
// stack has none, nor do they, and they have no second flags.
pub spec fn has_second_meanings_of(
  stack: WrittenStack,
  words: [Word],
  alignment: Alignment,
  rulers: Rulers,
) -> Bool {
  opaque

  if stack.second_meanings is none {
    return alignment.second_counting is none and every word in words { word.has_one_language() }
  }

  any first in rulers.first {
    first.counting == alignment.counting and any second in rulers.second {
      alignment.second_counting == second.counting
        and are_seconds_by(
          stack,
          words.map(word => word.in_second_language()),
          first,
          second,
          rulers.second,
        )
    }
  }
}

// The second meanings are linked by `second`, and flagged by the same rules as first meanings are.
spec fn are_seconds_by(
  stack: WrittenStack,
  words: [Word],
  first: Ruler,
  second: Ruler,
  others: [Ruler],
) -> Bool {
  opaque

  chosen = place_second(stack, first, second)
  chosen.is_linked_as(words, :first)
    and (every word in words { word.is_flagged_by_meanings() })
    and every other in others {
      if is_still_possible(place_second(stack, first, other), chosen) {
        agree_or_are_flagged(words, place_second(stack, first, other))
      }
    }
}

// Where the parts and second meanings are by `second`, with the words among the parts as by
// `first`.
spec fn place_second(stack: WrittenStack, first: Ruler, second: Ruler) -> Placement {
  opaque

  parts = second.items(stack.parts)
  Placement {
    words: if parts.size == 0 {
      second.items(stack.words)
    } else {
      carried_words(first.items(stack.words), first.items(stack.parts), parts)
    },
    parts,
    meanings: second.items(stack.second_meanings),
  }
}

spec fn carried_words(words: [Item], before: [Item], after: [Item]) -> [Item] {
  words.map(word => Item {
    text: word.text,
    start: carried(word.start, before, after),
    end: carried(word.start, before, after),
  })
}

spec fn carried(column: Int, before: [Item], after: [Item]) -> Int {
  if not 0 < before.size == after.size { return column }
  last = before.size - 1
  next = before.find_where(part => part.start >= column)
    else return max(after[last].end + column - before[last].end, after[last].start + 1)
  moved = after[next].start - (before[next].start - column)
  if next == 0 { moved } else { max(moved, after[next - 1].start + 1) }
}

// Links a stack in both languages.
pub fn Surveys.link(self, stack: Stack) -> (List<Word>, Alignment) {
  claim every word in result.0 { word.is_flagged_by_meanings() and is_well_formed(word) }
  claim is_read_as(stack.written(), result.0, result.1.counting, @first.rulers)
  claim has_second_meanings_of(stack.written(), result.0, result.1, @rulers())

  var (words, verdict) = link_first(stack, @first)
  proof linked_words_are_well_formed(verdict.chosen.ruler.place(stack.written()), words)
  var alignment = Alignment { line: stack.words.number, counting: verdict.chosen.ruler.counting }

  if stack.second_meanings is not none {
    (seconds, ruler) = @link_second(stack, verdict)
    spec firsts = words
    add_second_meanings(edit words, seconds)
    proof first_reading_stays(stack.written(), firsts, words, alignment.counting, @first.rulers)
    alignment.second_counting = ruler.counting
  }

  (words, alignment)
}

fn add_second_meanings(edit words: List<Word>, seconds: [Word]) {
  require words.size == seconds.size
  proved require every word in words { is_well_formed(word) }
  proved require every word in seconds { is_well_formed(word) and word.has_one_language() }
  claim words.map(word => word.in_second_language()) == seconds
  claim words.size == seconds.size and every at, word in words {
    word.is_alike_in_first_language((old words)[at]) and is_well_formed(word)
  }

  for at, second in seconds { words[at].set_second_meanings(second) }
}

// Links a stack as if its second meanings were its only ones, and says by which ruler. `first` is
// the verdict on the rest of it.
fn Surveys.link_second(self, stack: Stack, first: Verdict) -> (List<Word>, Ruler) {
  proved require first.chosen.grid.placement() == first.chosen.ruler.place(stack.written())
  claim @second.rulers.has(result.1)
  claim every word in result.0 { is_well_formed(word) and word.has_one_language() }
  claim are_seconds_by(stack.written(), result.0, first.chosen.ruler, result.1, @second.rulers)

  trials = @second.rulers.map(ruler => Trial(ruler, second_grid(stack, first.chosen.grid, ruler)))
  prove every at, trial in trials {
    trial.ruler == @second.rulers[at]
      and trial.grid.placement() == place_second(stack.written(), first.chosen.ruler, trial.ruler)
  }

  second = Verdict.of(trials, @second, first.hint())
  var words = second.link(stack.in_second_language())
  @doubt_owners(edit words, stack, first, second.chosen.fit)
  proof linked_words_are_well_formed(second.chosen.grid.placement(), words)
  (words, second.chosen.ruler)
}

// If a part may be another word's, so may its second meaning. `fit` is how well those fit as
// linked.
fn Surveys.doubt_owners(self, edit words: List<Word>, stack: Stack, first: Verdict, fit: Fit) {
  claim differ_only_in_doubt(words, old words)

  for rival in first.rivals {
    if rival.grid == first.chosen.grid { continue }
    for ruler in @second.rulers {
      grid = second_grid(stack, rival.grid, ruler)
      if not fit.rules_out(grid.fit(), is_favored: true) { doubt_differences(edit words, grid) }
    }
  }
}

// The parts and second meanings by this ruler, with the words standing among the parts as they do
// in `first`. With no parts to go under, the second meanings were typed under the words.
fn second_grid(stack: Stack, first: Grid, ruler: Ruler) -> Grid {
  proved require first.is_left_to_right()
  claim result.is_left_to_right()
  claim every other: Ruler {
    if first.placement() == other.place(stack.written()) {
      result.placement() == place_second(stack.written(), other, ruler)
    }
  }

  var grid = ruler.grid(stack.in_second_language())
  if not grid.parts.is_empty() {
    grid.words = carry_words(first.words, first.parts, grid.parts)
  }

  grid
}

fn carry_words(words: [Token], before: [Token], after: [Token]) -> List<Token> {
  proved require is_left_to_right(words), is_left_to_right(before), is_left_to_right(after)
  claim as_items(result) == carried_words(as_items(words), as_items(before), as_items(after))
  claim is_left_to_right(result)

  proof carried_words_keep_order(words, before, after)
  words.map(word => {
    column = carry(word.start, before, after)
    Token { text: word.text, start: column, end: column }
  })
}

// Converts a column from one ruler to another, given the same parts by each. It stays as far before
// the next part, or else after the last, but never passes the start of the one on its left.
fn carry(column: Int, before: [Token], after: [Token]) -> Int {
  require 0 < before.size == after.size
  proved require is_left_to_right(before)
  claim result == carried(column, as_items(before), as_items(after))

  next = before.partition_point(part => part.start < column)
  shift = if next < before.size {
    after[next].start - before[next].start
  } else {
    after[next - 1].end - before[next - 1].end
  }

  if next == 0 { column + shift } else { max(column + shift, after[next - 1].start + 1) }
}
