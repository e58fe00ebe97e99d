// The ways of numbering columns, and where a stack's items stand by each.

import ./columns { Counting, Item, Token, items_on, measure }
import ./fits { Fit }
import ./labels { Labels }
import ./lines { Line, WrittenLine }
import ./links { Grid }
import ./outline { Stack }
import ./placement { Placement }
import ./stacking { WrittenStack }
import ./words { Language }

// One way of numbering columns. Toolbox counts from the end of a line's label, and a person counts
// from the edge of the screen.
pub data Ruler { counting: Counting, counts_label: Bool }

// Lists the rulers to try. Of two that the file favors equally, the earlier is preferred.
pub fn candidate_rulers(labels: Labels, counting: Counting?, language: Language) -> List<Ruler> {
  claim every ruler: Ruler {
    result.has(ruler)
      == ((counting is none or counting == ruler.counting)
        and (ruler.counts_label or are_uneven(labels, ruler.counting, language)))
  }

  var rulers = List<Ruler>()
  for candidate in Counting.all {
    if counting is some(given) and given != candidate { continue }
    rulers.push(Ruler { counting: candidate, counts_label: true })
    if are_uneven(labels, candidate, language) {
      rulers.push(Ruler { counting: candidate, counts_label: false })
    }
  }

  rulers
}

// Labels of one length move every line alike.
fn are_uneven(labels: Labels, counting: Counting, language: Language) -> Bool {
  spec third = if language is :first { labels.meanings } else { labels.second_meanings }
  claim result
    == not (counting.columns_of(labels.words.bytes)
      == counting.columns_of(labels.parts.bytes)
      == counting.columns_of(third.bytes))

  meanings = if language is :first { labels.meanings } else { labels.second_meanings }
  width = counting.width(labels.words)
  counting.width(labels.parts) != width or counting.width(meanings) != width
}

// Where the stack's items are, by this ruler.
pub spec fn Ruler.place(self, stack: WrittenStack) -> Placement {
  Placement {
    words: @items(stack.words),
    parts: @items(stack.parts),
    meanings: @items(stack.meanings),
  }
}

pub spec fn Ruler.items(self, line: WrittenLine?) -> [Item] {
  present = line else return []
  items_on(present.rest, @first_column(present), @counting)
}

pub spec fn Ruler.first_column(self, line: WrittenLine) -> Int {
  if @counts_label { items_on(line.prefix, 0, @counting).last()?.end else 0 } else { 0 }
}

pub fn Ruler.grid(self, stack: Stack) -> Grid {
  claim result.is_left_to_right()
  claim result.placement() == @place(stack.written())

  Grid {
    words: @tokens(stack.words),
    parts: stack.parts.map(line => @tokens(line)) else [],
    meanings: stack.meanings.map(line => @tokens(line)) else [],
  }
}

fn Ruler.tokens(self, line: Line) -> List<Token> {
  label_end = measure(line.prefix, 0, @counting).last()?.end else 0
  measure(line.rest, if @counts_label { label_end } else { 0 }, @counting)
}

// A stack as one ruler measures it, and how well it then fits.
pub type Trial { pub readonly ruler: Ruler, pub readonly grid: Grid, pub readonly fit: Fit }
  claim @grid.is_left_to_right() and @fit.misfit_count >= 0
  claim (@fit.misfit_count == 0) == @grid.placement().is_lined_up()
  claim @fit.is_in_columns == @grid.placement().is_in_columns()

pub fn Trial.new(ruler: Ruler, take grid: Grid) -> Trial {
  proved require grid.is_left_to_right()

  fit = grid.fit()
  Trial { ruler, grid, fit }
}
