// Works out how the columns of each stack were counted.
//
// A file may have been aligned by several programs over the years, so each stack is judged by
// itself. In a tie the rest of the file picks the likelier reading, but it can't vouch for that, so
// the words that depend on it are flagged.

import ./columns { Counting, Token, blanks, is_left_to_right, measure, without_blanks }
import ./lines { Line }
import ./links { Grid }
import ./outline { Labels, Outline, Stack }
import ./words { Word }

// One way of numbering columns. Toolbox counts from the end of a line's label, and a person counts
// from the edge of the screen.
pub data Ruler { counting: Counting, counts_label: Bool }

// Lists the rulers to try. Of two that the file favors equally, the earlier is preferred.
pub fn candidate_rulers(labels: Labels, counting: Counting?) -> List<Ruler> {
  var rulers = List<Ruler>()
  for candidate in Counting.all {
    if counting is some(given) and given != candidate { continue }
    rulers.push(Ruler { counting: candidate, counts_label: true })
    if are_uneven(labels, candidate) {
      rulers.push(Ruler { counting: candidate, counts_label: false })
    }
  }

  rulers
}

// Labels of one length move every line alike.
fn are_uneven(labels: Labels, counting: Counting) -> Bool {
  width = counting.width(labels.words)
  counting.width(labels.parts) != width or counting.width(labels.meanings) != width
}

fn Ruler.grid(self, stack: Stack) -> Grid {
  claim result.is_left_to_right()
  claim result.words.flat_map(token => token.text.bytes) == without_blanks(stack.words.rest.bytes)

  Grid {
    words: @tokens(stack.words),
    parts: stack.parts.map(line => @tokens(line)) else [],
    meanings: stack.meanings.map(line => @tokens(line)) else [],
  }
}

fn Ruler.tokens(self, line: Line) -> List<Token> {
  measure(line.rest, if @counts_label { @counting.width(line.prefix) } else { 0 }, @counting)
}

// What a whole file shows about its rulers.
pub type Survey {
  rulers: List<Ruler>,
  // How often each ruler fits a stack better than another ruler does.
  wins: List<Int>,
}

pub fn Survey.of(outline: Outline, rulers: [Ruler]) -> Survey {
  var survey = Survey { rulers, wins: List.filled(rulers.size, 0) }
  for story in outline.stories {
    for sentence in story.sentences {
      for stack in sentence.stacks { survey.add(stack) }
    }
  }

  survey
}

fn Survey.add(edit self, stack: Stack) {
  misfits = @rulers.map(ruler => ruler.grid(stack).misfit_count())
  for at, own in misfits { @wins[at] += misfits.count(other => own < other) }
}

// Links a stack by the ruler that fits it best, and says what that one counts.
pub fn Survey.link(self, stack: Stack) -> (List<Word>, Counting) {
  claim result.0.flat_map(word => word.text.bytes) == without_blanks(stack.words.rest.bytes)
  claim every word in result.0 { word.is_flagged_by_count() }
  claim any ruler in @rulers {
    ruler.counting == result.1 and ruler.grid(stack).placement().is_linked_as(result.0)
  }

  grids = @rulers.map(ruler => ruler.grid(stack))
  misfits = grids.map(grid => grid.misfit_count())
  ranks = List.filled_by(grids.size, at => (misfits[at], -@wins[at]))
  chosen = ranks.find_min_by(rank => rank) else panic("there's always a ruler to try")

  var words = grids[chosen].link()
  spec linked = words
  for rival, grid in grids {
    invariant differ_only_in_doubt(words, linked)

    if misfits[rival] > misfits[chosen] or grid == grids[chosen] { continue }
    for at, other in grid.link() {
      invariant differ_only_in_doubt(words, linked)

      if not words[at].has_same_links(other) { words[at].doubt_columns() }
    }
  }

  // Nothing says how wide a tab was.
  if grids[chosen].is_glossed() and depends_on_tabs(stack) {
    for at in 0..words.size {
      invariant differ_only_in_doubt(words, linked)

      words[at].doubt_columns()
    }
  }

  prove grids[chosen] == @rulers[chosen].grid(stack)
  prove grids[chosen].placement().is_linked_as(words)
  proof same_texts(words, grids[chosen].words)

  (words, @rulers[chosen].counting)
}

// A tab does no harm at the end of a line, or if every line begins with the same blanks.
fn depends_on_tabs(stack: Stack) -> Bool {
  present = [some(stack.words), stack.parts, stack.meanings].filter_map(line => line)
  margins = present.map(line => line.rest.bytes[..line.rest.bytes.skip(0, blanks)])
  if present.any(line => line.content().has('\t')) { return true }
  margins.any(margin => margin.has('\t')) and margins.any(margin => margin != margins[0])
}

spec fn differ_only_in_doubt(words: [Word], linked: [Word]) -> Bool {
  words.size == linked.size and every at, word in words {
    word.text == linked[at].text
      and word.parts == linked[at].parts
      and word.unlinked_meanings == linked[at].unlinked_meanings
      and (word.flag == :counts_differ) == (linked[at].flag == :counts_differ)
  }
}

proof fn same_texts(words: [Word], tokens: [Token]) {
  require words.size == tokens.size, every at, word in words { word.text == tokens[at].text }
  claim words.flat_map(word => word.text.bytes) == tokens.flat_map(token => token.text.bytes)

  if words.size > 0 {
    same_texts(words[..words.size - 1], tokens[..tokens.size - 1])
  }
}
