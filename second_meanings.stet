// Adds second meanings to words that have been linked without them.
//
// Their line may have been typed years later, under the parts as a screen showed them. So it gets a
// ruler of its own, which measures both it and the parts. The words needn't line up by that one.

import ./columns { Counting, Token }
import ./links { Grid }
import ./notes { Alignment }
import ./outline { Outline, Stack }
import ./rulers { Ruler, Survey, Verdict, doubt_differences, rules_out }
import ./words { Word }

// What a whole file shows about the rulers of each language.
pub data Surveys { first: Survey, second: Survey }

pub fn Surveys.of(outline: Outline, first_rulers: [Ruler], second_rulers: [Ruler]) -> Surveys {
  first = Survey.of(outline, first_rulers)
  var second = Survey.new(second_rulers)
  for story in outline.stories {
    for sentence in story.sentences {
      for stack in sentence.stacks {
        if stack.second_meanings is none { continue }
        verdict = first.judge(stack)
        second.add(ruler => second_grid(stack, verdict.grids[verdict.chosen], ruler).fit())
      }
    }
  }

  Surveys { first, second }
}

// Links a stack in both languages.
pub fn Surveys.link(self, stack: Stack) -> (List<Word>, Alignment) {
  var (words, verdict) = @first.link(stack)
  var alignment = Alignment {
    line: stack.words.number,
    counting: @first.rulers[verdict.chosen].counting,
  }

  if stack.second_meanings is not none {
    alignment.second_counting = @link_second(edit words, stack, verdict)
  }

  (words, alignment)
}

// Gives `words`, which were linked as `first` says, the stack's second meanings and second flags.
// Returns the counting that those are linked by.
fn Surveys.link_second(self, edit words: List<Word>, stack: Stack, first: Verdict) -> Counting {
  grids = @second.rulers.map(ruler => second_grid(stack, first.grids[first.chosen], ruler))
  second = Verdict.of(grids, @second_favor(first))
  var linked = second.link(stack.in_second_language())

  // If a part may be another word's, so may its second meaning.
  for at, rival in first.grids {
    if not first.is_rival(at) { continue }
    for ruler in @second.rulers {
      grid = second_grid(stack, rival, ruler)
      if rules_out(second.fits[second.chosen], grid.fit(), is_favored: true) { continue }
      doubt_differences(edit linked, grid)
    }
  }

  for at, word in linked { words[at].set_second_meanings(word) }
  @second.rulers[second.chosen].counting
}

// A ruler is favored for its wins on second meanings, and the stack's own counting breaks a tie.
fn Surveys.second_favor(self, first: Verdict) -> List<Int> {
  own = @first.rulers[first.chosen].counting

  // No screen counts bytes, so they never outrank the counting of a stack that rules them out.
  var least_own_wins = 0
  if not @may_count_bytes(first) {
    for at, ruler in @second.rulers {
      if ruler.counting is :bytes { least_own_wins = max(least_own_wins, @second.wins[at]) }
    }
  }

  List.filled_by(@second.rulers.size, at => {
    wins = @second.wins[at]
    if @second.rulers[at].counting == own { 2 * max(wins, least_own_wins) + 1 } else { 2 * wins }
  })
}

fn Surveys.may_count_bytes(self, first: Verdict) -> Bool {
  for at, ruler in @first.rulers {
    if ruler.counting is :bytes and not first.are_ruled_out[at] { return true }
  }

  false
}

// The parts and second meanings by this ruler, with the words standing among the parts as they do
// in `first`. With no parts to go under, the second meanings were typed under the words.
fn second_grid(stack: Stack, first: Grid, ruler: Ruler) -> Grid {
  var grid = ruler.grid(stack.in_second_language())
  if grid.parts.is_empty() { return grid }

  grid.words = first.words.map(word => {
    column = carry(word.start, first.parts, grid.parts)
    Token { text: word.text, start: column, end: column }
  })

  grid
}

// Converts a column from one ruler to another, given the same parts by each. It stays as far before
// the next part, or else after the last, but never passes the start of the one on its left.
fn carry(column: Int, before: [Token], after: [Token]) -> Int {
  require 0 < before.size == after.size

  next = before.partition_point(part => part.start < column)
  shift = if next < before.size {
    after[next].start - before[next].start
  } else {
    after[next - 1].end - before[next - 1].end
  }

  if next == 0 { column + shift } else { max(column + shift, after[next - 1].start + 1) }
}
