// Judges which ruler a stack was aligned by, and which others can't be ruled out.
//
// A file may have been aligned by several programs over the years, so each stack is judged by
// itself. In a tie the rest of the file picks the likelier reading, but it can't vouch for that, so
// the words that depend on it are flagged. So are those of a stack that fits no ruler well.

import ./doubts { agree_or_are_flagged, doubt_differences, doubt_unknown_columns }
import ./favor { Handicap, Hint, favors, favors_ruler }
import ./outline { Stack }
import ./placement { Placement }
import ./rulers { Ruler, Trial }
import ./survey { Survey }
import ./words { Word }

// The trial that a stack is linked by, and the others that aren't ruled out.
pub data Verdict { chosen: Trial, rivals: List<Trial> }

// Of two trials that nothing tells apart, the earlier is chosen.
pub fn Verdict.of(take trials: List<Trial>, survey: Survey, hint: Hint?) -> Verdict {
  claim result.is_sound(old trials)
  claim result.heeds_favor(old trials, survey, hint)

  contenders = contenders_of(trials)
  at = trials.find_min_by(trial => {
    (trial.fit.rough_rank(), Handicap.of(trial.ruler, contenders, survey, hint))
  }) else panic("there's always a ruler to try")

  chosen = trials.remove(at)

  // The chosen trial is a contender, so every contender has its rough rank.
  prove every other in old trials { chosen.fit.rough_rank() <= other.fit.rough_rank() }
  trials.retain(rival => {
    is_favored = favors_ruler(chosen.ruler, rival.ruler, contenders, survey, hint)
    not chosen.fit.rules_out(rival.fit, is_favored)
  })

  Verdict { chosen, rivals: trials }
}

fn contenders_of(trials: [Trial]) -> List<Ruler> {
  claim every ruler in result {
    any trial in trials {
      trial.ruler == ruler
        and every other in trials { trial.fit.rough_rank() <= other.fit.rough_rank() }
    }
  }

  lowest = trials.min_by(trial => trial.fit.rough_rank())?.fit.rough_rank()
  trials.filter_map(trial => if trial.fit.rough_rank() == lowest { trial.ruler } else { none })
}

// Links the stack by the chosen ruler, and flags the words that this leaves in doubt.
pub fn Verdict.link(self, stack: Stack) -> List<Word> {
  claim every word in result { word.is_flagged_by_meanings() and word.has_one_language() }
  claim @chosen.grid.placement().is_linked_as(result, :first)
  claim every rival in @rivals { agree_or_are_flagged(result, rival.grid.placement()) }

  var words = @chosen.grid.link()
  for at, rival in @rivals {
    invariant every done in @rivals[..at] { agree_or_are_flagged(words, done.grid.placement()) }

    if rival.grid != @chosen.grid { doubt_differences(edit words, rival.grid) }
  }

  if @chosen.grid.is_glossed() { doubt_unknown_columns(edit words, stack) }
  words
}

// What this verdict on a stack suggests about its second meanings.
pub fn Verdict.hint(self) -> Hint {
  counting = @chosen.ruler.counting
  may_be_bytes = counting is :bytes or @rivals.any(rival => rival.ruler.counting is :bytes)
  Hint { counting, rules_out_bytes: not may_be_bytes }
}

spec fn Verdict.rules_out(self, trial: Trial) -> Bool {
  trial != @chosen and not @rivals.has(trial)
}

// Only a trial with more misfits than the chosen one, and that isn't still possible, is ruled out.
pub spec fn Verdict.is_sound(self, trials: [Trial]) -> Bool {
  trials.has(@chosen) and every trial in trials {
    if @rules_out(trial) {
      @chosen.fit.misfit_count < trial.fit.misfit_count
        and not is_still_possible(trial.grid.placement(), @chosen.grid.placement())
    }
  }
}

// A ruler by which the stack is in columns is only ruled out for a favored counting, or if its own
// counting lines up by another ruler.
pub spec fn Verdict.heeds_favor(self, trials: [Trial], survey: Survey, hint: Hint?) -> Bool {
  every trial in trials {
    if @rules_out(trial) and trial.grid.placement().is_in_columns() {
      favors(@chosen.ruler.counting, trial.ruler.counting, survey, hint) or any other in trials {
        other.ruler.counting == trial.ruler.counting and other.grid.placement().is_lined_up()
      }
    }
  }
}

// As in `is_read_as`, the stack may really stand as `other` says, though it was linked by `chosen`.
pub spec fn is_still_possible(other: Placement, chosen: Placement) -> Bool {
  other.is_lined_up()
    or (not chosen.is_lined_up() and (other.is_in_columns() or not chosen.is_in_columns()))
}
