part of blocks

spec fn Row.items(self) -> [Item] { visible_items(@text.bytes) }

// An item can be put in this column, and won't touch the one before it.
spec fn Row.is_clear_at(self, column: Int) -> Bool {
  if @text.size == 0 { return @width == 0 and column >= 0 }
  @width < column and @width == end_column(@text.bytes, 0, :visible_characters)
}

spec fn Lines.is_clear_at(self, column: Int) -> Bool {
  @words.is_clear_at(column)
    and @parts.is_clear_at(column)
    and @meanings.is_clear_at(column)
    and @second_meanings.is_clear_at(column)
}

spec fn Lines.placement(self, language: Language) -> Placement {
  meanings = if language is :first { @meanings.items() } else { @second_meanings.items() }
  Placement { words: @words.items(), parts: @parts.items(), meanings }
}

proof fn room_is_sum_of_widths(words: [Word], widths: [Size]) {
  require words.size == widths.size, every at, word in words { widths[at] == full_width(word) }
  claim room_for_words(words) == widths.sum() + 2 * widths.size

  if words.size > 0 {
    room_is_sum_of_widths(words[..words.size - 1], widths[..widths.size - 1])
  }
}
