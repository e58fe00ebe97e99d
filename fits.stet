// Compares how well a stack fits different rulers.
//
// The rulers with the lowest rough rank are the stack's *contenders*, and it's linked by one of
// them. Those with the lowest fine rank *fit it best*, and only they count in the file's survey.
// The two differ only if the stack has slipped by every ruler. Its misfits are then too weak a sign
// to overrule the rest of the file, but they're all there is to go by in a file by itself.

// How well a stack fits one way of numbering its columns.
pub data Fit {
  // Counts against the items that stand where no aligner would have put them. A missing meaning or
  // a skipped word isn't counted, since it says nothing about how the columns were numbered.
  misfit_count: Int,
  // Whether an aligner could have left the stack so, from notes with items missing or extra.
  is_in_columns: Bool,
  // Whether it has more meanings than parts, so that some are extra however it's counted.
  has_extra_meanings: Bool,
  // How many words have no parts, or more items on one line under them than on the other.
  unpaired_words: Int,
}

// After a slip every item is a misfit by the right ruler, so what tells then is whether the words
// still get a meaning for each part.
pub fn Fit.rough_rank(self) -> (Bool, Int) {
  has_slipped = not @is_in_columns
  (has_slipped, if has_slipped { @unpaired_words } else { @misfit_count })
}

pub fn Fit.fine_rank(self) -> ((Bool, Int), Int) { (@rough_rank(), @misfit_count) }

// Returns true if this fit is so much better that the rival's links needn't be compared.
// `is_favored` says whether the file favors this ruler over the rival.
pub fn Fit.rules_out(self, rival: Fit, is_favored: Bool) -> Bool {
  // A tie is flagged, whatever the file favors.
  if rival.misfit_count <= @misfit_count { return false }

  // The stack may really have extra meanings, even if this ruler makes it look flawless.
  is_lined_up = @misfit_count == 0
  if rival.is_in_columns { return is_lined_up and is_favored }

  // The stack may really have slipped, since one stray space can leave it in columns by a wrong
  // ruler. But no slip gives it more meanings than parts.
  is_lined_up or (@is_in_columns and @has_extra_meanings)
}
