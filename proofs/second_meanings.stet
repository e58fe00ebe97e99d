part of second_meanings

proof fn carried_words_keep_order(words: [Token], before: [Token], after: [Token]) {
  require is_left_to_right(words), is_left_to_right(after)
  claim every a in 0..words.size {
    every b in a..words.size {
      carried(words[a].start, as_items(before), as_items(after))
        <= carried(words[b].start, as_items(before), as_items(after))
    }
  }
}

proof fn first_reading_stays(
  stack: WrittenStack,
  firsts: [Word],
  words: [Word],
  counting: Counting,
  rulers: [Ruler],
) {
  require words.size == firsts.size, is_read_as(stack, firsts, counting, rulers)
  require every at, word in words { word.is_alike_in_first_language(firsts[at]) }
  require every word in firsts { word.is_flagged_by_meanings() }
  claim is_read_as(stack, words, counting, rulers)
  claim every word in words { word.is_flagged_by_meanings() }

  prove every at, word in words { word.is_flagged_by_meanings() } by {
    first_flag_stays(firsts[at], word)
  }

  prove every ruler in rulers {
    ruler.place(stack).is_linked_as(words, :first)
        == ruler.place(stack).is_linked_as(firsts, :first)
      and agree_or_are_flagged(words, ruler.place(stack))
        == agree_or_are_flagged(firsts, ruler.place(stack))
  } by {
    first_links_stay(ruler.place(stack), firsts, words)
  }
}

proof fn first_links_stay(placed: Placement, firsts: [Word], words: [Word]) {
  require words.size == firsts.size
  require every at, word in words { word.is_alike_in_first_language(firsts[at]) }
  claim placed.is_linked_as(words, :first) == placed.is_linked_as(firsts, :first)
  claim agree_or_are_flagged(words, placed) == agree_or_are_flagged(firsts, placed)
}

proof fn first_flag_stays(first: Word, word: Word) {
  require word.is_alike_in_first_language(first), first.is_flagged_by_meanings()
  claim word.is_flagged_by_meanings()
}

proof fn linked_words_are_well_formed(placed: Placement, words: [Word]) {
  require placed.is_linked_as(words, :first), every word in words { word.has_one_language() }
  require every word in placed.words { is_item(word.text) }
  require every part in placed.parts { is_item(part.text) }
  require every meaning in placed.meanings { is_item(meaning.text) }
  claim every word in words { is_well_formed(word) }

  prove every at, word in words { is_well_formed(word) } by {
    word_is_well_formed(
      word,
      share_of(placed.parts, placed.words, at),
      share_of(placed.meanings, placed.words, at),
    )
  }
}

proof fn word_is_well_formed(word: Word, parts: [Item], meanings: [Item]) {
  require is_item(word.text.bytes),
    is_made_of(word, parts, meanings, :first),
    word.has_one_language()
  require every part in parts { is_item(part.text) }
  require every meaning in meanings { is_item(meaning.text) }
  claim is_well_formed(word)
}
