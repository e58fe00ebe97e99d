// Links a stack's words, parts and first meanings.

import ./columns { Counting }
import ./doubts { agree_or_are_flagged }
import ./outline { Stack }
import ./rulers { Ruler, Trial }
import ./stacking { WrittenStack }
import ./survey { Survey }
import ./verdicts { Verdict, is_still_possible }
import ./words { Word }

// These are the stack's words, linked by their columns in this counting. The stack may really have
// been aligned by any ruler that it lines up in, so a word has that one's links too, or a flag.
// Unless it lines up in this counting, the same goes for any ruler that it's merely in columns by,
// and if it isn't even in columns in this one, for every ruler.
pub spec fn is_read_as(
  stack: WrittenStack,
  words: [Word],
  counting: Counting,
  rulers: [Ruler],
) -> Bool {
  (any ruler in rulers {
    ruler.counting == counting
      and ruler.place(stack).is_linked_as(words, :first)
      and (ruler.place(stack).is_lined_up() or every other in rulers {
        if other.place(stack).is_in_columns() or not ruler.place(stack).is_in_columns() {
          agree_or_are_flagged(words, other.place(stack))
        }
      })
  })
    and every ruler in rulers {
      if ruler.place(stack).is_lined_up() { agree_or_are_flagged(words, ruler.place(stack)) }
    }
}

spec fn lines_up_in(counting: Counting, stack: WrittenStack, rulers: [Ruler]) -> Bool {
  any ruler in rulers {
    ruler.counting == counting and ruler.place(stack).is_lined_up()
  }
}

// Links a stack's first meanings by the likeliest ruler, and gives the verdict on the rulers.
pub fn link_first(stack: Stack, survey: Survey) -> (List<Word>, Verdict) {
  claim every word in result.0 { word.is_flagged_by_meanings() and word.has_one_language() }
  claim survey.rulers.has(result.1.chosen.ruler)
  claim result.1.chosen.grid.placement() == result.1.chosen.ruler.place(stack.written())
  claim result.1.chosen.ruler.place(stack.written()).is_linked_as(result.0, :first)
  claim is_read_as(stack.written(), result.0, result.1.chosen.ruler.counting, survey.rulers)

  // A tie is flagged even if the stack lines up badly.
  spec misfit_counts = survey.rulers.map(ruler => ruler.grid(stack).fit().misfit_count)
  claim every at, ruler in survey.rulers {
    if misfit_counts.all(count => misfit_counts[at] <= count) {
      agree_or_are_flagged(result.0, ruler.place(stack.written()))
    }
  }

  // A counting by which the stack just has extra meanings is only dismissed for a favored one.
  claim every ruler in survey.rulers {
    if ruler.place(stack.written()).is_in_columns()
        and not lines_up_in(ruler.counting, stack.written(), survey.rulers)
        and survey.count(result.1.chosen.ruler.counting) <= survey.count(ruler.counting) {
      agree_or_are_flagged(result.0, ruler.place(stack.written()))
    }
  }

  verdict = Verdict.of(first_trials(stack, survey.rulers), survey, hint: none)
  words = verdict.link(stack)

  // This is all that `is_read_as` needs of the rivals, and stating it keeps the proof quick.
  prove every ruler in survey.rulers {
    if is_still_possible(ruler.place(stack.written()), verdict.chosen.grid.placement()) {
      agree_or_are_flagged(words, ruler.place(stack.written()))
    }
  }

  (words, verdict)
}

pub fn first_trials(stack: Stack, rulers: [Ruler]) -> List<Trial> {
  claim result.size == rulers.size and every at, trial in result {
    trial.ruler == rulers[at]
      and trial.grid.placement() == rulers[at].place(stack.written())
      and trial.fit == rulers[at].grid(stack).fit()
  }

  rulers.map(ruler => Trial(ruler, ruler.grid(stack)))
}
