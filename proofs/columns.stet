part of columns

// However the columns are counted, the items are what lies between the blanks.
pub proof fn items_are_pieces(line: [u8], column: Int, counting: Counting) {
  claim items_on(line, column, counting).map(item => item.text) == pieces(line, blanks)
  decreases line.size

  spec size = line.find_in_or_end(blanks)
  at_most_one_piece(line[..size], blanks)
  at_most_one_piece([], blanks)
  if size < line.size { pieces_around(line[size..], 0, blanks) }

  if size > 0 {
    items_are_pieces(line[size..], column + counting.columns_of(line[..size]), counting)
  } else if line.size > 0 {
    items_are_pieces(line[1..], column + 1, counting)
    items_are_pieces(line[1..], (column / 8 + 1) * 8, counting)
  }
}

// The column in which a line ends.
pub spec fn end_column(line: [u8], column: Int, counting: Counting) -> Int {
  decreases line.size

  if line.size == 0 { return column }
  if line[0] == ' ' { return end_column(line[1..], column + 1, counting) }
  if line[0] == '\t' { return end_column(line[1..], (column / 8 + 1) * 8, counting) }

  size = line.find_in_or_end(blanks)
  end_column(line[size..], column + counting.columns_of(line[..size]), counting)
}

// An item that's added after some spaces leaves the others as they were.
pub proof fn one_more_item(line: [u8], spaces: [u8], text: [u8], counting: Counting) {
  require is_item(text), line.size == 0 or spaces.size > 0, every byte in spaces { byte == ' ' }

  spec start = end_column(line, 0, counting) + spaces.size
  spec end = start + counting.columns_of(text)
  claim items_on(line + spaces + text, 0, counting)
    == items_on(line, 0, counting) + [Item { text, start, end }]
  claim end_column(line + spaces + text, 0, counting) == end

  indented_item(spaces, text, end_column(line, 0, counting), counting)
  if spaces.size > 0 { lines_join(line, spaces + text, 0, counting) }
}

proof fn indented_item(spaces: [u8], text: [u8], column: Int, counting: Counting) {
  require is_item(text), every byte in spaces { byte == ' ' }

  spec start = column + spaces.size
  spec end = start + counting.columns_of(text)
  claim items_on(spaces + text, column, counting) == [Item { text, start, end }]
  claim end_column(spaces + text, column, counting) == end

  decreases spaces.size

  if spaces.size > 0 { indented_item(spaces[1..], text, column + 1, counting) }
}

proof fn lines_join(line: [u8], more: [u8], column: Int, counting: Counting) {
  require more.size > 0, more[0] == ' '

  spec end = end_column(line, column, counting)
  claim items_on(line + more, column, counting)
    == items_on(line, column, counting) + items_on(more, end, counting)
  claim end_column(line + more, column, counting) == end_column(more, end, counting)

  decreases line.size

  spec size = line.find_in_or_end(blanks)
  if size > 0 {
    prove (line + more).find_in_or_end(blanks) == size
    lines_join(line[size..], more, column + counting.columns_of(line[..size]), counting)
  } else if line.size > 0 {
    lines_join(line[1..], more, column + 1, counting)
    lines_join(line[1..], more, (column / 8 + 1) * 8, counting)
  }
}
