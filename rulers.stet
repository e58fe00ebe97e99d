// Works out how the columns of each stack were counted.
//
// A file may have been aligned by several programs over the years, so each stack is judged by
// itself. In a tie the rest of the file picks the likelier reading, but it can't vouch for that, so
// the words that depend on it are flagged. So are those of a stack that fits no ruler well.

import ./columns { Counting, Item, Token, items_on, measure }
import ./doubts { agree_or_are_flagged, doubt_differences, doubt_unknown_columns }
import ./favor { Handicap, Hint, is_favored }
import ./fits { Fit }
import ./labels { Labels }
import ./lines { Line, WrittenLine }
import ./links { Grid }
import ./outline { Stack }
import ./placement { Placement }
import ./stacking { WrittenStack }
import ./survey { Survey }
import ./words { Language, Word }

// One way of numbering columns. Toolbox counts from the end of a line's label, and a person counts
// from the edge of the screen.
pub data Ruler { counting: Counting, counts_label: Bool }

// Lists the rulers to try. Of two that the file favors equally, the earlier is preferred.
pub fn candidate_rulers(labels: Labels, counting: Counting?, language: Language) -> List<Ruler> {
  claim every ruler: Ruler {
    result.has(ruler)
      == ((counting is none or counting == ruler.counting)
        and (ruler.counts_label or are_uneven(labels, ruler.counting, language)))
  }

  var rulers = List<Ruler>()
  for candidate in Counting.all {
    if counting is some(given) and given != candidate { continue }
    rulers.push(Ruler { counting: candidate, counts_label: true })
    if are_uneven(labels, candidate, language) {
      rulers.push(Ruler { counting: candidate, counts_label: false })
    }
  }

  rulers
}

// Labels of one length move every line alike.
fn are_uneven(labels: Labels, counting: Counting, language: Language) -> Bool {
  spec third = if language is :first { labels.meanings } else { labels.second_meanings }
  claim result
    == not (counting.columns_of(labels.words.bytes)
      == counting.columns_of(labels.parts.bytes)
      == counting.columns_of(third.bytes))

  meanings = if language is :first { labels.meanings } else { labels.second_meanings }
  width = counting.width(labels.words)
  counting.width(labels.parts) != width or counting.width(meanings) != width
}

// Where the stack's items are, by this ruler.
pub spec fn Ruler.place(self, stack: WrittenStack) -> Placement {
  Placement {
    words: @items(stack.words),
    parts: @items(stack.parts),
    meanings: @items(stack.meanings),
  }
}

pub spec fn Ruler.items(self, line: WrittenLine?) -> [Item] {
  present = line else return []
  items_on(present.rest, @first_column(present), @counting)
}

pub spec fn Ruler.first_column(self, line: WrittenLine) -> Int {
  if @counts_label { items_on(line.prefix, 0, @counting).last()?.end else 0 } else { 0 }
}

pub fn Ruler.grid(self, stack: Stack) -> Grid {
  claim result.is_left_to_right()
  claim result.placement() == @place(stack.written())

  Grid {
    words: @tokens(stack.words),
    parts: stack.parts.map(line => @tokens(line)) else [],
    meanings: stack.meanings.map(line => @tokens(line)) else [],
  }
}

fn Ruler.tokens(self, line: Line) -> List<Token> {
  label_end = measure(line.prefix, 0, @counting).last()?.end else 0
  measure(line.rest, if @counts_label { label_end } else { 0 }, @counting)
}

// These are the stack's words, linked by their columns in this counting. The stack may really have
// been aligned by any ruler that it lines up in, so a word has that one's links too, or a flag.
// Unless it lines up in this counting, the same goes for any ruler that it's merely in columns by,
// and if it isn't even in columns in this one, for every ruler.
pub spec fn is_read_as(
  stack: WrittenStack,
  words: [Word],
  counting: Counting,
  rulers: [Ruler],
) -> Bool {
  (any ruler in rulers {
    ruler.counting == counting
      and ruler.place(stack).is_linked_as(words, :first)
      and (ruler.place(stack).is_lined_up() or every other in rulers {
        if other.place(stack).is_in_columns() or not ruler.place(stack).is_in_columns() {
          agree_or_are_flagged(words, other.place(stack))
        }
      })
  })
    and every ruler in rulers {
      if ruler.place(stack).is_lined_up() { agree_or_are_flagged(words, ruler.place(stack)) }
    }
}

// As in `is_read_as`, the stack may really stand as `other` says, though it was linked by `chosen`.
pub spec fn is_still_possible(other: Placement, chosen: Placement) -> Bool {
  other.is_lined_up()
    or (not chosen.is_lined_up() and (other.is_in_columns() or not chosen.is_in_columns()))
}

spec fn lines_up_in(counting: Counting, stack: WrittenStack, rulers: [Ruler]) -> Bool {
  any ruler in rulers {
    ruler.counting == counting and ruler.place(stack).is_lined_up()
  }
}

// Links a stack's first meanings by the ruler that fits them best, and says which that is.
pub fn link_first(stack: Stack, survey: Survey) -> (List<Word>, Verdict) {
  claim every word in result.0 { word.is_flagged_by_meanings() and word.has_one_language() }
  claim result.1.is_about(stack.written(), survey.rulers)
  claim survey.rulers[result.1.chosen].place(stack.written()).is_linked_as(result.0, :first)
  claim is_read_as(
    stack.written(),
    result.0,
    survey.rulers[result.1.chosen].counting,
    survey.rulers,
  )

  // A tie is flagged even if the stack lines up badly.
  spec misfit_counts = survey.rulers.map(ruler => ruler.grid(stack).fit().misfit_count)
  claim every at, ruler in survey.rulers {
    if misfit_counts.all(count => misfit_counts[at] <= count) {
      agree_or_are_flagged(result.0, ruler.place(stack.written()))
    }
  }

  // A counting by which the stack just has extra meanings is only dismissed for a favored one.
  claim every ruler in survey.rulers {
    if ruler.place(stack.written()).is_in_columns()
        and not lines_up_in(ruler.counting, stack.written(), survey.rulers)
        and survey.count(survey.rulers[result.1.chosen].counting) <= survey.count(ruler.counting) {
      agree_or_are_flagged(result.0, ruler.place(stack.written()))
    }
  }

  verdict = judge_first(stack, survey)
  words = verdict.link(stack)
  (words, verdict)
}

pub fn judge_first(stack: Stack, survey: Survey) -> Verdict {
  claim result.is_sound() and result.is_about(stack.written(), survey.rulers)
  claim result.fits == survey.rulers.map(ruler => ruler.grid(stack).fit())
  claim result.heeds(survey, none)

  Verdict.of(survey.rulers.map(ruler => ruler.grid(stack)), survey, hint: none)
}

// How each ruler does on one stack, and the index of the one that it's linked by.
pub data Verdict { grids: List<Grid>, fits: List<Fit>, are_ruled_out: List<Bool>, chosen: Int }

// Only a ruler that fits worse than the chosen one, and isn't still possible, is ruled out.
pub spec fn Verdict.is_sound(self) -> Bool {
  0 <= @chosen < @grids.size
    and @grids.size == @are_ruled_out.size == @fits.size
    and every at, grid in @grids {
      grid.is_left_to_right()
        and (not @are_ruled_out[at]
          or (@fits[@chosen].misfit_count < @fits[at].misfit_count
            and not is_still_possible(grid.placement(), @grids[@chosen].placement())))
    }
}

// A ruler by which the stack is in columns is only ruled out for a favored counting, or if its own
// counting lines up by another ruler.
spec fn Verdict.heeds(self, survey: Survey, hint: Hint?) -> Bool {
  rulers = survey.rulers
  0 <= @chosen < rulers.size
    and rulers.size == @grids.size == @are_ruled_out.size
    and every at, ruler in rulers {
      if @are_ruled_out[at] and @grids[at].placement().is_in_columns() {
        is_favored(rulers[@chosen].counting, ruler.counting, survey, hint)
          or any other, grid in @grids {
            rulers[other].counting == ruler.counting and grid.placement().is_lined_up()
          }
      }
    }
}

pub spec fn Verdict.is_about(self, stack: WrittenStack, rulers: [Ruler]) -> Bool {
  0 <= @chosen < @grids.size == rulers.size and every at, grid in @grids {
    grid.is_left_to_right() and grid.placement() == rulers[at].place(stack)
  }
}

// Judges a stack from its grid by each of the rulers.
pub fn Verdict.of(take grids: List<Grid>, survey: Survey, hint: Hint?) -> Verdict {
  require grids.size == survey.rulers.size
  proved require every grid in grids { grid.is_left_to_right() }
  claim result.is_sound() and result.grids == old grids
  claim result.fits == result.grids.map(grid => grid.fit())
  claim result.heeds(survey, hint)

  fits = grids.map(grid => grid.fit())
  contenders = contenders_of(fits)
  rulers = contenders.map(at => survey.rulers[at])
  chosen = contenders.min_by(at => Handicap.of(survey.rulers[at], rulers, survey, hint))
    else panic("there's always a ruler to try")
  are_ruled_out = List.filled_by(grids.size, at => {
    // If the rival's counting fits too, by its other ruler, then only the labels are in question.
    counting = survey.rulers[at].counting
    is_likelier = if contenders.any(other => survey.rulers[other].counting == counting) {
      survey.ruler_count(survey.rulers[chosen]) >= survey.ruler_count(survey.rulers[at])
    } else {
      is_favored(survey.rulers[chosen].counting, counting, survey, hint)
    }

    fits[chosen].rules_out(fits[at], is_likelier)
  })

  Verdict { grids, fits, are_ruled_out, chosen }
}

// The indexes of the fits with the lowest rough rank.
fn contenders_of(fits: [Fit]) -> List<Int> {
  lowest = fits.map(fit => fit.rough_rank()).min()
  List.filled_by(fits.size, at => at).filter(at => fits[at].rough_rank() == lowest)
}

// Links the stack by the chosen ruler, and flags the words that this leaves in doubt.
pub fn Verdict.link(self, stack: Stack) -> List<Word> {
  proved require @is_sound()
  claim every word in result { word.is_flagged_by_meanings() and word.has_one_language() }
  claim @grids[@chosen].placement().is_linked_as(result, :first)
  claim every at, grid in @grids {
    @are_ruled_out[at] or agree_or_are_flagged(result, grid.placement())
  }

  var words = @grids[@chosen].link()
  for rival, grid in @grids {
    invariant every at in 0..rival {
      @are_ruled_out[at] or agree_or_are_flagged(words, @grids[at].placement())
    }

    if @is_rival(rival) { doubt_differences(edit words, grid) }
  }

  if @grids[@chosen].is_glossed() { doubt_unknown_columns(edit words, stack) }
  words
}

// Returns true if the ruler with this index may be the right one, and gives other columns.
pub fn Verdict.is_rival(self, at: Int) -> Bool {
  not @are_ruled_out[at] and @grids[at] != @grids[@chosen]
}
