part of blocks

spec fn Row.items(self) -> [Item] { visible_items(@text.bytes) }

// A row that's shown gets this ink, and any other stays as it was.
spec fn Row.gains(self, earlier: Row, ink: [u8], is_shown: Bool) -> Bool {
  if is_shown { @ink() == earlier.ink() + ink } else { self == earlier }
}

// An item can be put in this column, and won't touch the one before it.
spec fn Row.is_clear_at(self, column: Int) -> Bool {
  if @text.size == 0 { return @width == 0 and column >= 0 }
  @width < column and @width == end_column(@text.bytes, 0, :visible_characters)
}

spec fn MeaningRows.row(self, language: Language) -> Row {
  if language is :first { @first } else { @second }
}

spec fn MeaningRows.items(self, language: Language) -> [Item] { @row(language).items() }

spec fn MeaningRows.is_clear_at(self, column: Int) -> Bool {
  @first.is_clear_at(column) and @second.is_clear_at(column)
}

spec fn Lines.is_clear_at(self, column: Int) -> Bool {
  @words.is_clear_at(column) and @parts.is_clear_at(column) and @meanings.is_clear_at(column)
}

spec fn Lines.placement(self, language: Language) -> Placement {
  Placement { words: @words.items(), parts: @parts.items(), meanings: @meanings.items(language) }
}

proof fn room_is_sum_of_widths(words: [Word], widths: [Size], shown: ShownRows) {
  require words.size == widths.size,
    every at, word in words { widths[at] == full_width(word, shown) }
  claim room_for_words(words, shown) == widths.sum() + 2 * widths.size

  if words.size > 0 {
    room_is_sum_of_widths(words[..words.size - 1], widths[..widths.size - 1], shown)
  }
}
