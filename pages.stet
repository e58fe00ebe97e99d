// Divides a long text into numbered pages.

part proofs/pages

import ./wrapping { Run }

// The number of lines on a page, counting its number and the blank line above that.
pub type PageHeight = Int where 8 <= it <= 1000

// Whether a page ends just before some line.
pub type PageBreak = allowed | forbidden | required

pub fn room_for_text(height: PageHeight) -> Int { height - 2 }

// Each line of `text` ends with a line feed, and has one of the `breaks`. Lines that can't be
// parted have to fit on one page.
pub fn paginate(text: Str, breaks: [PageBreak], height: PageHeight) -> Text {
  require text.is_empty() or text.ends_with("\n"), breaks.size == text.count("\n")
  claim is_paged_as(text.bytes, result.bytes, height)

  parts = text.split('\n').list()
  lines = parts[..parts.size - 1]
  pages = break_into_pages(lines, breaks, height)
  var paged = ""
  for at, page in pages {
    invariant has_whole_lines(paged.bytes) and lines_of(paged.bytes).size == at * height
    invariant are_pages(lines_of(paged.bytes), height)
    invariant text_on_pages(lines_of(paged.bytes), height)
      == text_in_runs(bytes_of(lines), pages[..at])

    proof one_more_page(lines_of(paged.bytes), bytes_of(lines[page.from..page.to]), at + 1, height)
    prove bytes_of(lines[page.from..page.to]) == bytes_of(lines)[page.from..page.to]
    add_page(edit paged, lines[page.from..page.to], at + 1, height)
  }

  paged
}

// `paged` is made of whole pages, which have just the lines of `text`, but for blank ones.
pub spec fn is_paged_as(text: [u8], paged: [u8], height: PageHeight) -> Bool {
  has_whole_lines(paged)
    and are_pages(lines_of(paged), height)
    and text_on_pages(lines_of(paged), height) == without_blank_lines(text.parts('\n'))
}

// Each page begins with text, and ends with a blank line and its number.
spec fn are_pages(lines: [[u8]], height: PageHeight) -> Bool {
  if lines.size < height { return lines.size == 0 }
  top = lines.size - height
  are_pages(lines[..top], height)
    and lines[top].size > 0
    and lines[lines.size - 2].size == 0
    and lines[lines.size - 1] == page_number(lines.size / height)
}

spec fn page_number(number: Int) -> [u8] { "[".bytes + signed_decimal(number) + "]".bytes }

spec fn text_on_pages(lines: [[u8]], height: PageHeight) -> [[u8]] {
  if lines.size < height { return [] }
  top = lines.size - height
  text_on_pages(lines[..top], height) + without_blank_lines(lines[top..lines.size - 1])
}

spec fn without_blank_lines(lines: [[u8]]) -> [[u8]] { lines.filter(line => line.size > 0) }

// The lines that end with a line feed.
spec fn lines_of(text: [u8]) -> [[u8]] {
  parts = text.parts('\n')
  parts[..parts.size - 1]
}

spec fn has_whole_lines(text: [u8]) -> Bool { text.size == 0 or text[text.size - 1] == '\n' }

// Puts as many lines on each page as it may have, and drops a blank one that would begin it.
fn break_into_pages(lines: [Str], breaks: [PageBreak], height: PageHeight) -> List<Run> {
  require breaks.size == lines.size
  claim text_in_runs(bytes_of(lines), result) == without_blank_lines(bytes_of(lines))
  claim every page in result {
    is_full(page.from, page.to, breaks, height) and lines[page.from].size > 0
  }

  var pages = List<Run>(), from = 0
  while from < lines.size {
    invariant 0 <= from <= lines.size
    invariant text_in_runs(bytes_of(lines), pages) == without_blank_lines(bytes_of(lines[..from]))
    invariant every page in pages {
      is_full(page.from, page.to, breaks, height) and lines[page.from].size > 0
    }

    if lines[from].is_empty() {
      from += 1
    } else {
      to = end_of_page(breaks, from, height)
      pages.push(Run { from, to })
      from = to
    }
  }

  pages
}

// These lines may make a page, and no more could be added to it.
spec fn is_full(from: Int, to: Int, breaks: [PageBreak], height: Int) -> Bool {
  may_be_page(from, to, breaks, height)
    and every later in to + 1..breaks.size + 1 { not may_be_page(from, later, breaks, height) }
}

spec fn may_be_page(from: Int, to: Int, breaks: [PageBreak], height: Int) -> Bool {
  0 <= from < to <= breaks.size
    and to - from + 2 <= height
    and (to == breaks.size or breaks[to] is not :forbidden)
    and every at in from + 1..to { breaks[at] is not :required }
}

fn end_of_page(breaks: [PageBreak], from: Size, height: PageHeight) -> Size {
  claim is_full(from, result, breaks, height)

  var latest: Size? = none
  for to in from + 1..from + 1 + room_for_text(height) {
    // No later place to end the page has been passed.
    invariant every at in (latest else from) + 1..to { breaks[at] is :forbidden }

    if to == breaks.size or breaks[to] is :required { return to }
    if breaks[to] is :allowed { latest = to }
  }

  latest else panic("lines that can't be parted fit on one page")
}

fn add_page(edit paged: Text, lines: [Str], number: Int, height: PageHeight) {
  proved require has_whole_lines(paged.bytes),
    lines.size < height,
    every line in lines { not line.has('\n') }
  claim has_whole_lines(paged.bytes)
  claim lines_of(paged.bytes)
    == lines_of((old paged).bytes) + whole_page(bytes_of(lines), number, height)

  for at, line in lines {
    invariant lines_of(paged.bytes) == lines_of((old paged).bytes) + bytes_of(lines[..at])

    add_line(edit paged, line)
  }

  for at in lines.size..height - 1 {
    invariant lines_of(paged.bytes)
      == lines_of((old paged).bytes) + bytes_of(lines) + blank_lines(at - lines.size)

    add_line(edit paged, "")
  }

  add_line(edit paged, "[{number}]")
}

fn add_line(edit paged: Text, line: Str) {
  proved require has_whole_lines(paged.bytes), not line.has('\n')
  claim has_whole_lines(paged.bytes)
  claim lines_of(paged.bytes) == lines_of((old paged).bytes) + [line.bytes]

  proof one_more_line(paged.bytes, line.bytes)
  paged.add(line)
  paged.add("\n")
}
