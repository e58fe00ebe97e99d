// Judges which ruler a stack was aligned by, and which others can't be ruled out.
//
// A file may have been aligned by several programs over the years, so each stack is judged by
// itself. In a tie the rest of the file picks the likelier reading, but it can't vouch for that, so
// the words that depend on it are flagged. So are those of a stack that fits no ruler well.

import ./doubts { agree_or_are_flagged, doubt_differences, doubt_unknown_columns }
import ./favor { Handicap, Hint, is_favored }
import ./fits { Fit }
import ./links { Grid }
import ./outline { Stack }
import ./placement { Placement }
import ./rulers { Ruler }
import ./stacking { WrittenStack }
import ./survey { Survey }
import ./words { Word }

// How each ruler does on one stack, and the index of the one that it's linked by.
pub data Verdict { grids: List<Grid>, fits: List<Fit>, are_ruled_out: List<Bool>, chosen: Int }

// Only a ruler that fits worse than the chosen one, and isn't still possible, is ruled out.
pub spec fn Verdict.is_sound(self) -> Bool {
  0 <= @chosen < @grids.size
    and @grids.size == @are_ruled_out.size == @fits.size
    and every at, grid in @grids {
      grid.is_left_to_right()
        and (not @are_ruled_out[at]
          or (@fits[@chosen].misfit_count < @fits[at].misfit_count
            and not is_still_possible(grid.placement(), @grids[@chosen].placement())))
    }
}

// A ruler by which the stack is in columns is only ruled out for a favored counting, or if its own
// counting lines up by another ruler.
pub spec fn Verdict.heeds(self, survey: Survey, hint: Hint?) -> Bool {
  rulers = survey.rulers
  0 <= @chosen < rulers.size
    and rulers.size == @grids.size == @are_ruled_out.size
    and every at, ruler in rulers {
      if @are_ruled_out[at] and @grids[at].placement().is_in_columns() {
        is_favored(rulers[@chosen].counting, ruler.counting, survey, hint)
          or any other, grid in @grids {
            rulers[other].counting == ruler.counting and grid.placement().is_lined_up()
          }
      }
    }
}

pub spec fn Verdict.is_about(self, stack: WrittenStack, rulers: [Ruler]) -> Bool {
  0 <= @chosen < @grids.size == rulers.size and every at, grid in @grids {
    grid.is_left_to_right() and grid.placement() == rulers[at].place(stack)
  }
}

// Judges a stack from its grid by each of the rulers.
pub fn Verdict.of(take grids: List<Grid>, survey: Survey, hint: Hint?) -> Verdict {
  require grids.size == survey.rulers.size
  proved require every grid in grids { grid.is_left_to_right() }
  claim result.is_sound() and result.grids == old grids
  claim result.fits == result.grids.map(grid => grid.fit())
  claim result.heeds(survey, hint)

  fits = grids.map(grid => grid.fit())
  contenders = contenders_of(fits)
  rulers = contenders.map(at => survey.rulers[at])
  chosen = contenders.min_by(at => Handicap.of(survey.rulers[at], rulers, survey, hint))
    else panic("there's always a ruler to try")
  are_ruled_out = List.filled_by(grids.size, at => {
    // If the rival's counting fits too, by its other ruler, then only the labels are in question.
    counting = survey.rulers[at].counting
    is_likelier = if contenders.any(other => survey.rulers[other].counting == counting) {
      survey.ruler_count(survey.rulers[chosen]) >= survey.ruler_count(survey.rulers[at])
    } else {
      is_favored(survey.rulers[chosen].counting, counting, survey, hint)
    }

    fits[chosen].rules_out(fits[at], is_likelier)
  })

  Verdict { grids, fits, are_ruled_out, chosen }
}

// The indexes of the fits with the lowest rough rank.
fn contenders_of(fits: [Fit]) -> List<Int> {
  lowest = fits.map(fit => fit.rough_rank()).min()
  List.filled_by(fits.size, at => at).filter(at => fits[at].rough_rank() == lowest)
}

// Links the stack by the chosen ruler, and flags the words that this leaves in doubt.
pub fn Verdict.link(self, stack: Stack) -> List<Word> {
  proved require @is_sound()
  claim every word in result { word.is_flagged_by_meanings() and word.has_one_language() }
  claim @grids[@chosen].placement().is_linked_as(result, :first)
  claim every at, grid in @grids {
    @are_ruled_out[at] or agree_or_are_flagged(result, grid.placement())
  }

  var words = @grids[@chosen].link()
  for rival, grid in @grids {
    invariant every at in 0..rival {
      @are_ruled_out[at] or agree_or_are_flagged(words, @grids[at].placement())
    }

    if @is_rival(rival) { doubt_differences(edit words, grid) }
  }

  if @grids[@chosen].is_glossed() { doubt_unknown_columns(edit words, stack) }
  words
}

// Returns true if the ruler with this index may be the right one, and gives other columns.
pub fn Verdict.is_rival(self, at: Int) -> Bool {
  not @are_ruled_out[at] and @grids[at] != @grids[@chosen]
}

// As in `is_read_as`, the stack may really stand as `other` says, though it was linked by `chosen`.
pub spec fn is_still_possible(other: Placement, chosen: Placement) -> Bool {
  other.is_lined_up()
    or (not chosen.is_lined_up() and (other.is_in_columns() or not chosen.is_in_columns()))
}
