part of typesetting

// A head that's added to the right gets the items added with it, and the others keep theirs.
proof fn one_more_head(items: [Item], heads: [Item], more: [Item], head: Item) {
  require every item in items { item.start < head.start }
  require every other in heads { other.start < head.start }
  require every item in more { head.start <= item.start }
  require heads.size > 0 or items.size == 0

  spec all_items = items + more
  spec all_heads = heads + [head]
  claim every at in 0..heads.size { under(all_items, all_heads, at) == under(items, heads, at) }

  claim every at in 0..heads.size {
    share_of(all_items, all_heads, at) == share_of(items, heads, at)
  }

  claim under(all_items, all_heads, heads.size) == more
  claim share_of(all_items, all_heads, heads.size) == more
}

proof fn parts_read_back(parts: [Part], column: Int, language: Language, shown: ShownRows) {
  require shown.parts, shown.has_meanings_in(language)
  claim every at, part in parts {
    are_texts_of(
      part.meanings_in(language),
      under(meanings_at(parts, column, language, shown), parts_at(parts, column, shown), at),
    )
  }

  if parts.last() is some(last) {
    spec earlier = parts[..parts.size - 1]
    spec start = column + room_for_parts(earlier, shown)
    parts_read_back(earlier, column, language, shown)
    one_more_head(
      meanings_at(earlier, column, language, shown),
      parts_at(earlier, column, shown),
      texts_at(last.meanings_in(language), start),
      item_at(last.text.bytes, start),
    )
  }
}

proof fn word_reads_back(word: Word, column: Int, language: Language, shown: ShownRows) {
  require shown.parts, shown.has_meanings_in(language)
  claim is_made_of(
    word,
    parts_of_word(word, column, shown),
    meanings_of_word(word, column, language, shown),
    language,
  )

  spec start = column + room_for_unlinked(word, shown)
  spec parts = parts_at(word.parts, start, shown)
  spec unlinked = texts_at(word.unlinked_in(language), column)
  spec linked = meanings_at(word.parts, start, language, shown)
  parts_read_back(word.parts, start, language, shown)
  prove before_all(unlinked, parts) == unlinked and before_all(linked, parts) == []
  prove every at in 0..parts.size {
    under(unlinked + linked, parts, at) == under(linked, parts, at)
  } by {
    prove under(unlinked, parts, at) == []
  }
}
