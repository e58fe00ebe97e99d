// Works out how the columns of each stack were counted.

import ./columns { Counting, Token, measure }
import ./lines { Line }
import ./links { Grid }
import ./outline { Stack }
import ./words { Word }

// One way of numbering columns.
pub data Ruler { counting: Counting }

fn Ruler.grid(self, stack: Stack) -> Grid {
  Grid {
    words: @tokens(stack.words),
    parts: stack.parts.map(line => @tokens(line)) else [],
    meanings: stack.meanings.map(line => @tokens(line)) else [],
  }
}

fn Ruler.tokens(self, line: Line) -> List<Token> { measure(line.rest, 0, @counting) }

pub fn Ruler.link(self, stack: Stack) -> List<Word> { @grid(stack).link() }
