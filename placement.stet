// What the claims mean by a part standing under a word, and a meaning under a part.

import ./columns { Item }
import ./words { Language, Word }

// What's written on three stacked lines, and where.
pub spec data Placement { words: List<Item>, parts: List<Item>, meanings: List<Item> }

// These are its words, and each has just the parts and meanings in its own columns, whatever is in
// the others. The third line holds the meanings in `language`.
pub spec fn Placement.is_linked_as(self, words: [Word], language: Language) -> Bool {
  words.size == @words.size and every at, word in words { @has_word(at, word, language) }
}

pub spec fn Placement.has_word(self, at: Int, word: Word, language: Language) -> Bool {
  0 <= at < @words.size
    and word.text.bytes == @words[at].text
    and is_made_of(word, share_of(@parts, @words, at), share_of(@meanings, @words, at), language)
}

// This is how an aligner leaves a stack, even if some of its meanings or words were skipped.
pub spec fn Placement.is_lined_up(self) -> Bool {
  every at, word in @words {
    lines_up(
      word,
      share_of(@parts, @words, at),
      share_of(@meanings, @words, at),
      @words.get(at + 1)?.start,
    )
  }
}

// Such stacks exist, so a claim about them isn't empty. Here "-b" still lacks its meaning.
claim Placement {
  words: [Item { text: "ab", start: 0, end: 2 }, Item { text: "c", start: 5, end: 6 }],
  parts: [
    Item { text: "a", start: 0, end: 1 },
    Item { text: "-b", start: 2, end: 4 },
    Item { text: "c", start: 5, end: 6 },
  ],
  meanings: [Item { text: "A", start: 0, end: 1 }, Item { text: "C", start: 5, end: 6 }],
}.is_lined_up()

// The first part starts where the word does, each meaning starts where a part does, and they all
// end before the next word.
pub spec fn lines_up(word: Item, parts: [Item], meanings: [Item], next: Int?) -> Bool {
  (parts.size == 0 or parts[0].start == word.start)
    and (every meaning in meanings {
      any part in parts { part.start == meaning.start }
    })
    and end_before(parts, next)
    and end_before(meanings, next)
}

// This is how an aligner leaves a stack even if it also has extra meanings, or lacks some parts.
pub spec fn Placement.is_in_columns(self) -> Bool {
  every at, word in @words {
    keeps_columns(
      word,
      share_of(@parts, @words, at),
      share_of(@meanings, @words, at),
      @words.get(at + 1)?.start,
    )
  }
}

// Here "go" has two meanings, and "-PST" has no part.
claim Placement {
  words: [Item { text: "goim", start: 0, end: 4 }],
  parts: [Item { text: "go", start: 0, end: 2 }],
  meanings: [
    Item { text: "A", start: 0, end: 1 },
    Item { text: "B", start: 2, end: 3 },
    Item { text: "-PST", start: 4, end: 8 },
  ],
}.is_in_columns()

// What's under the word starts where it does and ends before the next, and a part that any meaning
// touches has one that starts where it does.
pub spec fn keeps_columns(word: Item, parts: [Item], meanings: [Item], next: Int?) -> Bool {
  first_part = parts.first()?.start else meanings.first()?.start else word.start
  min(first_part, meanings.first()?.start else first_part) == word.start
    and (every part in parts {
      (any meaning in meanings { meaning.start == part.start })
        or every meaning in meanings { meaning.end < part.start or part.end < meaning.start }
    })
    and end_before(parts, next)
    and end_before(meanings, next)
}

spec fn end_before(items: [Item], next: Int?) -> Bool {
  column = next else return true
  every item in items { item.end < column }
}

// The word has these parts, and each part has just the meanings in its own columns.
pub spec fn is_made_of(word: Word, parts: [Item], meanings: [Item], language: Language) -> Bool {
  word.parts.size == parts.size
    and are_texts_of(word.unlinked_in(language), before_all(meanings, parts))
    and every at, part in word.parts {
      part.text.bytes == parts[at].text
        and are_texts_of(part.meanings_in(language), under(meanings, parts, at))
    }
}

pub spec fn are_texts_of(texts: [Text], items: [Item]) -> Bool {
  texts.size == items.size and every at, text in texts { text.bytes == items[at].text }
}

// The items that start before the first head.
pub spec fn before_all(items: [Item], heads: [Item]) -> [Item] {
  items.filter(item => is_before(item, heads, 0))
}

// The items that start from `heads[at]` up to the next head.
pub spec fn under(items: [Item], heads: [Item], at: Int) -> [Item] {
  items.filter(item => not is_before(item, heads, at) and is_before(item, heads, at + 1))
}

// The same, except that the first head also has the items before it.
pub spec fn share_of(items: [Item], heads: [Item], at: Int) -> [Item] {
  items.filter(
    item => (at == 0 or not is_before(item, heads, at)) and is_before(item, heads, at + 1)
  )
}

// Every item is before a head that's past the end of the line.
pub spec fn is_before(item: Item, heads: [Item], at: Int) -> Bool {
  not 0 <= at < heads.size or item.start < heads[at].start
}

// The two agree once the items before the first head are taken off.
pub proof fn under_is_share_of_rest(items: [Item], from: Int, heads: [Item], at: Int) {
  require 0 <= from <= items.size, 0 <= at < heads.size, heads[0].start <= heads[at].start
  require every i, item in items { (i < from) == is_before(item, heads, 0) }
  claim under(items, heads, at) == share_of(items[from..], heads, at)
}
