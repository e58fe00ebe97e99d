// Decides where a row of things breaks, from their widths alone.

// The room on a page, in the columns of a fixed-width font.
pub type PageWidth = Int where 1 <= it

// The things from index `from` up to but not including `to`, which share a line.
pub data Run { from: Size, to: Size }

// Puts as many things on each line as fit, with `gap` columns between them. One that's wider than
// the page gets a line to itself.
pub fn break_into_runs(widths: [Size], gap: u8, page: PageWidth) -> List<Run> {
  claim covers(result, widths.size)
  claim every run in result { is_full(run, widths, gap, page) }

  var runs = List<Run>(), from = 0
  while from < widths.size {
    var to = from + 1, room = page - widths[from]
    while to < widths.size and gap + widths[to] <= room {
      invariant room == page - line_width(widths[from..to], gap)
      invariant to == from + 1 or room >= 0

      room -= gap + widths[to]
      to += 1
    }

    runs.push(Run { from, to })
    from = to
  }

  runs
}

// The runs follow one another from 0 to `count`, and none is empty.
pub spec fn covers(runs: [Run], count: Int) -> Bool {
  if runs.size == 0 { return count == 0 }
  runs[0].from == 0
    and runs[runs.size - 1].to == count
    and (every run in runs { run.from < run.to <= count })
    and every at in 1..runs.size { runs[at - 1].to == runs[at].from }
}

// The run fits on the page, unless it's a single thing, and the next thing wouldn't have.
spec fn is_full(run: Run, widths: [Size], gap: Int, page: Int) -> Bool {
  if not run.from < run.to <= widths.size { return false }
  width = line_width(widths[run.from..run.to], gap)
  (width <= page or run.to == run.from + 1)
    and (run.to == widths.size or width + gap + widths[run.to] > page)
}

spec fn line_width(widths: [Size], gap: Int) -> Int { widths.sum() + gap * (widths.size - 1) }
