// Decides where a row of things breaks, from their widths alone.

// The room on a page, in the columns of a fixed-width font.
pub type PageWidth = Int where 1 <= it

// The things from index `from` up to but not including `to`, which share a line.
pub data Run { from: Size, to: Size }

// Puts as many things on each line as fit, with `gap` columns between them. One that's wider than
// the page gets a line to itself.
pub fn break_into_runs(widths: [Size], gap: u8, page: PageWidth) -> List<Run> {
  var runs = List<Run>(), from = 0
  while from < widths.size {
    var to = from + 1, room = page - widths[from]
    while to < widths.size and gap + widths[to] <= room {
      room -= gap + widths[to]
      to += 1
    }

    runs.push(Run { from, to })
    from = to
  }

  runs
}
