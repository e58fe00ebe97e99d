// Links a stack's words, parts and first meanings.

import ./columns { Counting }
import ./doubts { agree_or_are_flagged }
import ./outline { Stack }
import ./rulers { Ruler }
import ./stacking { WrittenStack }
import ./survey { Survey }
import ./verdicts { Verdict }
import ./words { Word }

// These are the stack's words, linked by their columns in this counting. The stack may really have
// been aligned by any ruler that it lines up in, so a word has that one's links too, or a flag.
// Unless it lines up in this counting, the same goes for any ruler that it's merely in columns by,
// and if it isn't even in columns in this one, for every ruler.
pub spec fn is_read_as(
  stack: WrittenStack,
  words: [Word],
  counting: Counting,
  rulers: [Ruler],
) -> Bool {
  (any ruler in rulers {
    ruler.counting == counting
      and ruler.place(stack).is_linked_as(words, :first)
      and (ruler.place(stack).is_lined_up() or every other in rulers {
        if other.place(stack).is_in_columns() or not ruler.place(stack).is_in_columns() {
          agree_or_are_flagged(words, other.place(stack))
        }
      })
  })
    and every ruler in rulers {
      if ruler.place(stack).is_lined_up() { agree_or_are_flagged(words, ruler.place(stack)) }
    }
}

spec fn lines_up_in(counting: Counting, stack: WrittenStack, rulers: [Ruler]) -> Bool {
  any ruler in rulers {
    ruler.counting == counting and ruler.place(stack).is_lined_up()
  }
}

// Links a stack's first meanings by the ruler that fits them best, and says which that is.
pub fn link_first(stack: Stack, survey: Survey) -> (List<Word>, Verdict) {
  claim every word in result.0 { word.is_flagged_by_meanings() and word.has_one_language() }
  claim result.1.is_about(stack.written(), survey.rulers)
  claim survey.rulers[result.1.chosen].place(stack.written()).is_linked_as(result.0, :first)
  claim is_read_as(
    stack.written(),
    result.0,
    survey.rulers[result.1.chosen].counting,
    survey.rulers,
  )

  // A tie is flagged even if the stack lines up badly.
  spec misfit_counts = survey.rulers.map(ruler => ruler.grid(stack).fit().misfit_count)
  claim every at, ruler in survey.rulers {
    if misfit_counts.all(count => misfit_counts[at] <= count) {
      agree_or_are_flagged(result.0, ruler.place(stack.written()))
    }
  }

  // A counting by which the stack just has extra meanings is only dismissed for a favored one.
  claim every ruler in survey.rulers {
    if ruler.place(stack.written()).is_in_columns()
        and not lines_up_in(ruler.counting, stack.written(), survey.rulers)
        and survey.count(survey.rulers[result.1.chosen].counting) <= survey.count(ruler.counting) {
      agree_or_are_flagged(result.0, ruler.place(stack.written()))
    }
  }

  verdict = judge_first(stack, survey)
  words = verdict.link(stack)
  (words, verdict)
}

pub fn judge_first(stack: Stack, survey: Survey) -> Verdict {
  claim result.is_sound() and result.is_about(stack.written(), survey.rulers)
  claim result.fits == survey.rulers.map(ruler => ruler.grid(stack).fit())
  claim result.heeds(survey, none)

  Verdict.of(survey.rulers.map(ruler => ruler.grid(stack)), survey, hint: none)
}
