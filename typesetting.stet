// What the claims mean by a block that's lined up, and why such a block is read rightly.

part proofs/typesetting

import ./choices { ShownRows }
import ./columns { Counting, Item, is_item }
import ./placement { Placement, are_texts_of, before_all, is_made_of, share_of, under }
import ./words { Language, Part, Word }

// None of the word's texts is empty or has a blank. That's so of every word that the reader gives.
pub spec fn is_well_formed(word: Word) -> Bool {
  is_item(word.text.bytes)
    and are_items(word.unlinked_meanings)
    and are_items(word.unlinked_second_meanings)
    and every part in word.parts {
      is_item(part.text.bytes) and are_items(part.meanings) and are_items(part.second_meanings)
    }
}

pub spec fn are_items(texts: [Text]) -> Bool {
  every text in texts { is_item(text.bytes) }
}

// Each word starts two columns after all that belongs to the one before. Its parts start with it,
// unless it has unlinked meanings, which come first. The third line is that of `language`. A line
// that isn't shown is empty, and takes no room.
pub spec fn typeset(words: [Word], language: Language, shown: ShownRows) -> Placement {
  claim result.words.size == words.size and fits(result, room_for_words(words, shown) - 2)

  word = words.last() else return Placement { words: [], parts: [], meanings: [] }
  earlier = typeset(words[..words.size - 1], language, shown)
  column = room_for_words(words[..words.size - 1], shown)
  Placement {
    words: earlier.words + [item_at(word.text.bytes, column)],
    parts: if shown.parts { earlier.parts + parts_of_word(word, column, shown) } else { [] },
    meanings: if shown.has_meanings_in(language) {
      earlier.meanings + meanings_of_word(word, column, language, shown)
    } else {
      []
    },
  }
}

pub spec fn parts_of_word(word: Word, column: Int, shown: ShownRows) -> [Item] {
  parts_at(word.parts, column + room_for_unlinked(word, shown), shown)
}

pub spec fn meanings_of_word(
  word: Word,
  column: Int,
  language: Language,
  shown: ShownRows,
) -> [Item] {
  texts_at(word.unlinked_in(language), column)
    + meanings_at(word.parts, column + room_for_unlinked(word, shown), language, shown)
}

pub spec fn parts_at(parts: [Part], column: Int, shown: ShownRows) -> [Item] {
  claim result.size == parts.size
  claim if shown.parts {
    lie_within(result, column, column + room_for_parts(parts, shown))
  }

  claim every at, part in parts { part.text.bytes == result[at].text }
  claim parts.size == 0 or result[0].start == column

  part = parts.last() else return []
  earlier = parts[..parts.size - 1]
  parts_at(earlier, column, shown)
    + [item_at(part.text.bytes, column + room_for_parts(earlier, shown))]
}

// A part's meanings start in the same column as it does, in either language.
pub spec fn meanings_at(
  parts: [Part],
  column: Int,
  language: Language,
  shown: ShownRows,
) -> [Item] {
  claim if shown.has_meanings_in(language) {
    lie_within(result, column, column + room_for_parts(parts, shown))
  }

  part = parts.last() else return []
  earlier = parts[..parts.size - 1]
  meanings_at(earlier, column, language, shown)
    + texts_at(part.meanings_in(language), column + room_for_parts(earlier, shown))
}

pub spec fn texts_at(texts: [Text], column: Int) -> [Item] {
  claim are_texts_of(texts, result) and lie_within(result, column, column + room_for_texts(texts))

  text = texts.last() else return []
  earlier = texts[..texts.size - 1]
  texts_at(earlier, column) + [item_at(text.bytes, column + room_for_texts(earlier))]
}

pub spec fn item_at(text: [u8], column: Int) -> Item {
  Item { text, start: column, end: column + visible_width(text) }
}

pub spec fn visible_width(text: [u8]) -> Int {
  claim result >= 0

  Counting.visible_characters.columns_of(text)
}

// The room for a list of things includes the gap after each.
pub spec fn room_for_texts(texts: [Text]) -> Int {
  claim result >= 0

  texts.sum(text => visible_width(text.bytes) + 1)
}

pub spec fn room_for_parts(parts: [Part], shown: ShownRows) -> Int {
  claim result >= 0

  parts.sum(part => room_for_part(part, shown))
}

pub spec fn room_for_part(part: Part, shown: ShownRows) -> Int {
  max(
    if shown.parts { visible_width(part.text.bytes) + 1 } else { 0 },
    room_for_meanings(part.meanings, part.second_meanings, shown),
  )
}

pub spec fn room_for_unlinked(word: Word, shown: ShownRows) -> Int {
  room_for_meanings(word.unlinked_meanings, word.unlinked_second_meanings, shown)
}

pub spec fn room_for_meanings(firsts: [Text], seconds: [Text], shown: ShownRows) -> Int {
  max(
    room_for_texts(if shown.meanings { firsts } else { [] }),
    room_for_texts(if shown.second_meanings { seconds } else { [] }),
  )
}

pub spec fn room_for_words(words: [Word], shown: ShownRows) -> Int {
  claim result >= 0

  words.sum(word => full_width(word, shown) + 2)
}

// The width of a word together with its parts and meanings. Even an invisible one gets a column.
pub spec fn full_width(word: Word, shown: ShownRows) -> Int {
  max(
    max(1, visible_width(word.text.bytes)),
    room_for_unlinked(word, shown) + room_for_parts(word.parts, shown) - 1,
  )
}

pub spec fn lie_within(items: [Item], from: Int, to: Int) -> Bool {
  every item in items { from <= item.start <= item.end < to }
}

pub spec fn fits(placement: Placement, width: Int) -> Bool {
  lie_within(placement.words, 0, width + 1)
    and lie_within(placement.parts, 0, width + 1)
    and lie_within(placement.meanings, 0, width + 1)
}

// Someone who reads such a block by its columns finds each part under its own word, and each
// meaning under its own part.
pub proof fn typeset_reads_back(words: [Word], language: Language, shown: ShownRows) {
  require shown.parts, shown.has_meanings_in(language)
  claim typeset(words, language, shown).is_linked_as(words, language)

  if words.last() is some(word) {
    spec earlier = typeset(words[..words.size - 1], language, shown)
    spec column = room_for_words(words[..words.size - 1], shown)
    spec head = item_at(word.text.bytes, column)
    typeset_reads_back(words[..words.size - 1], language, shown)
    word_reads_back(word, column, language, shown)
    one_more_head(earlier.parts, earlier.words, parts_of_word(word, column, shown), head)
    one_more_head(
      earlier.meanings,
      earlier.words,
      meanings_of_word(word, column, language, shown),
      head,
    )
  }
}
