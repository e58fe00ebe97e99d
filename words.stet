// A word of a story, with its parts and their meanings.

import unicode
import ./lines { is_all_invisible }
import ./pieces { count_with_next_byte, pieces, pieces_of_trimmed }

// Which of the two languages a meaning or a translation is in.
pub type Language = first | second

// One part of a word, with the meanings that were written under it. It should have exactly one in
// each language.
pub data Part { text: Text, meanings: List<Text>, second_meanings: List<Text> = [] }

pub fn Part.meanings_in(self, language: Language) -> [Text] {
  if language is :first { @meanings } else { @second_meanings }
}

// Why a word needs to be looked at. A word gets the first of these that applies, except that doubt
// about the counting doesn't replace `out_of_line`.
pub type Flag =
  // Its parts and meanings differ in number.
  | counts_differ
  // Its columns can't be known for sure, because of a tab or a broken line, or because a way of
  // counting that can't be ruled out reads it differently.
  | unclear_columns
  // It has neither parts nor meanings, though the lines under it aren't empty.
  | not_glossed
  // A part or a meaning doesn't start where it should, or runs under the next word.
  | out_of_line
  // One of its meanings is a placeholder, such as "***", "?" or a no-break space, and it isn't all
  // punctuation.
  | unknown_meaning

pub data Word {
  // Exactly as it was written, with its punctuation.
  text: Text,
  parts: List<Part> = [],
  // Meanings that were written under this word, but before any of its parts.
  unlinked_meanings: List<Text> = [],
  flag: Flag? = none,
  unlinked_second_meanings: List<Text> = [],
  // The flag for its second meanings. It's none if its stack has no line of those.
  second_flag: Flag? = none,
}

pub fn Word.unlinked_in(self, language: Language) -> [Text] {
  if language is :first { @unlinked_meanings } else { @unlinked_second_meanings }
}

pub fn Word.flag_in(self, language: Language) -> Flag? {
  if language is :first { @flag } else { @second_flag }
}

// The word as it would be if its second meanings were its only ones.
pub spec fn Word.in_second_language(self) -> Word {
  Word {
    text: @text,
    parts: @parts.map(part => Part { text: part.text, meanings: part.second_meanings }),
    unlinked_meanings: @unlinked_second_meanings,
    flag: @second_flag,
  }
}

pub spec fn Word.has_one_language(self) -> Bool {
  @second_flag is none
    and @unlinked_second_meanings.size == 0
    and every part in @parts { part.second_meanings.size == 0 }
}

pub spec fn Word.is_alike_in_first_language(self, other: Word) -> Bool {
  @text == other.text
    and @flag == other.flag
    and @unlinked_meanings == other.unlinked_meanings
    and @parts.size == other.parts.size
    and every at, part in @parts {
      part.text == other.parts[at].text and part.meanings == other.parts[at].meanings
    }
}

// `linked` is the same word, linked to the line of second meanings as if that were its only one.
pub fn Word.set_second_meanings(edit self, linked: Word) {
  require linked.text == @text, linked.parts.size == @parts.size
  require every at, part in @parts { linked.parts[at].text == part.text }
  claim @is_alike_in_first_language(old self)
  claim if linked.has_one_language() { @in_second_language() == linked }

  for at in 0..@parts.size { @parts[at].second_meanings = linked.parts[at].meanings }
  @unlinked_second_meanings = linked.unlinked_meanings
  @second_flag = linked.flag
}

// How many parts the word has, where "mi-pela" counts as two.
export fn Word.part_count(self) -> Int {
  claim result == pieces_of_parts(@parts)

  @parts.sum(part => piece_count(part.text))
}

// How many meanings the word has, where "1-PL" counts as two.
export fn Word.meaning_count(self) -> Int {
  claim result == pieces_of_texts(@unlinked_meanings) + pieces_under_parts(@parts)

  @meaning_count_in(:first)
}

// How many second meanings the word has, counted in the same way.
export fn Word.second_meaning_count(self) -> Int { @meaning_count_in(:second) }

pub fn Word.meaning_count_in(self, language: Language) -> Int {
  @unlinked_in(language).sum(piece_count)
    + @parts.sum(part => part.meanings_in(language).sum(piece_count))
}

pub spec fn Word.is_flagged_by_meanings(self) -> Bool {
  opaque

  @is_flagged_by_count() and @is_flagged_by_placeholder()
}

// The word is flagged for its counts exactly when they differ.
spec fn Word.is_flagged_by_count(self) -> Bool {
  (@flag == :counts_differ)
    == (pieces_of_parts(@parts) != pieces_of_texts(@unlinked_meanings) + pieces_under_parts(@parts))
}

spec fn pieces_of_item(item: [u8]) -> Int { max(1, pieces(item, joiners).size) }
spec fn pieces_of_texts(texts: [Text]) -> Int { texts.sum(text => pieces_of_item(text.bytes)) }

spec fn pieces_of_parts(parts: [Part]) -> Int { parts.sum(part => pieces_of_item(part.text.bytes)) }

spec fn pieces_under_parts(parts: [Part]) -> Int {
  parts.sum(part => pieces_of_texts(part.meanings))
}

// A word with a placeholder has some flag, unless it's all punctuation, and only such a word has
// the flag for that.
spec fn Word.is_flagged_by_placeholder(self) -> Bool {
  is_unknown = (any meaning in @unlinked_meanings { holds_placeholder(meaning) })
    or any part in @parts {
      any meaning in part.meanings { holds_placeholder(meaning) }
    }

  if is_unknown and not is_punctuation(@text) {
    @flag is not none
  } else {
    @flag != :unknown_meaning
  }
}

// A meaning that's made only of joiners has no pieces.
spec fn holds_placeholder(meaning: Str) -> Bool {
  joined = pieces(meaning.bytes, joiners)
  is_all_invisible(meaning) or joined.size == 0 or any piece in joined {
    every byte in piece { byte == '*' or byte == '?' }
  }
}

// Punctuation may well be glossed as itself, so its "?" is no placeholder.
pub fn Word.has_unknown_meaning(self) -> Bool {
  (@unlinked_meanings.any(has_placeholder)
      or @parts.any(part => part.meanings.any(has_placeholder)))
    and not is_punctuation(@text)
}

pub fn is_punctuation(text: Str) -> Bool { text.chars.all(unicode.is_punctuation_or_symbol) }

// Flags the word as having unclear columns, unless it has the more important flag.
pub fn Word.doubt_columns(edit self) {
  if @flag is not some(:counts_differ) { @flag = :unclear_columns }
}

// As in the Leipzig glossing rules, these mark an affix, a clitic and reduplication.
const joiners = ascii_set("-=~")

const placeholder_marks = ascii_set("*?")

// Returns true if the meaning, or one of those that it joins, is yet to be found, as in "1-***". A
// guess such as "go?" is a meaning.
fn has_placeholder(meaning: Str) -> Bool {
  claim result == holds_placeholder(meaning)

  if is_all_invisible(meaning) { return true }
  joined = meaning.bytes.split_where(byte => joiners.has(byte))
  joined.all(piece => piece.is_empty())
    or joined.any(piece => not piece.is_empty() and piece.all(byte => placeholder_marks.has(byte)))
}

// Counts the parts or meanings that are joined in one item. A joiner at either end, as in "-pela",
// only marks an affix.
pub fn piece_count(item: Str) -> Int {
  claim result == max(1, pieces(item.bytes, joiners).size)

  var count = 1
  inner = item.bytes.trim_chars(joiners)
  proof pieces_of_trimmed(item.bytes, joiners)
  for at in 1..inner.size {
    // A piece is counted early, at the joiner that comes before it.
    invariant if inner.size == 0 {
      count == 1
    } else {
      count == pieces(inner[..at], joiners).size + Int(joiners.has(inner[at - 1]))
    }

    proof count_with_next_byte(inner, at, joiners)
    if joiners.has(inner[at]) and not joiners.has(inner[at - 1]) { count += 1 }
  }

  count
}
