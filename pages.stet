// Divides a long text into numbered pages.

import ./wrapping { Run }

// The number of lines on a page, counting its number and the blank line above that.
pub type PageHeight = Int where 8 <= it <= 1000

// Whether a page ends just before some line.
pub type PageBreak = allowed | forbidden | required

pub fn room_for_text(height: PageHeight) -> Int { height - 2 }

// Each line of `text` ends with a line feed, and has one of the `breaks`. Lines that can't be
// parted have to fit on one page.
pub fn paginate(text: Str, breaks: [PageBreak], height: PageHeight) -> Text {
  lines = text.split('\n').list()
  var paged = ""
  for at, page in break_into_pages(lines[..lines.size - 1], breaks, height) {
    add_page(edit paged, lines[page.from..page.to], at + 1, height)
  }

  paged
}

// Puts as many lines on each page as it may have, and drops a blank one that would begin it.
fn break_into_pages(lines: [Str], breaks: [PageBreak], height: PageHeight) -> List<Run> {
  require breaks.size == lines.size

  var pages = List<Run>(), from = 0
  while from < lines.size {
    if lines[from].is_empty() {
      from += 1
    } else {
      to = end_of_page(breaks, from, height)
      pages.push(Run { from, to })
      from = to
    }
  }

  pages
}

fn end_of_page(breaks: [PageBreak], from: Size, height: PageHeight) -> Size {
  var latest: Size? = none
  for to in from + 1..from + 1 + room_for_text(height) {
    if to == breaks.size or breaks[to] is :required { return to }
    if breaks[to] is :allowed { latest = to }
  }

  latest else panic("lines that can't be parted fit on one page")
}

fn add_page(edit paged: Text, lines: [Str], number: Int, height: PageHeight) {
  for at in 0..height - 1 {
    if at < lines.size { paged.add(lines[at]) }
    paged.add("\n")
  }

  paged.add("[{number}]\n")
}
