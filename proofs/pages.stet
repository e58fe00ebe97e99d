part of pages

spec fn bytes_of(lines: [Str]) -> [[u8]] { lines.map(line => line.bytes) }

spec fn blank_lines(count: Int) -> [[u8]] { range_list(0, count).map(_ => "".bytes) }

spec fn text_in_runs(lines: [[u8]], runs: [Run]) -> [[u8]] {
  runs.flat_map(run => text_in_run(lines, run))
}

spec fn text_in_run(lines: [[u8]], run: Run) -> [[u8]] {
  if run.from <= run.to <= lines.size { without_blank_lines(lines[run.from..run.to]) } else { [] }
}

spec fn whole_page(lines: [[u8]], number: Int, height: Int) -> [[u8]] {
  lines + blank_lines(height - 1 - lines.size) + [page_number(number)]
}

proof fn one_more_page(earlier: [[u8]], lines: [[u8]], number: Int, height: PageHeight) {
  require earlier.size == (number - 1) * height, are_pages(earlier, height)
  require 1 <= lines.size <= height - 2, lines[0].size > 0

  spec all = earlier + whole_page(lines, number, height)
  claim all.size == number * height and are_pages(all, height)
  claim text_on_pages(all, height) == text_on_pages(earlier, height) + without_blank_lines(lines)

  spec filling = blank_lines(height - 1 - lines.size)
  prove all[all.size - height..all.size - 1] == lines + filling
}

proof fn one_more_line(text: [u8], line: [u8]) {
  require has_whole_lines(text), not line.has('\n')
  claim lines_of(text + line + "\n") == lines_of(text) + [line]
}
