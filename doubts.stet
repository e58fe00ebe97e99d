// Flags the words whose links can't be trusted.

import ./columns { blanks }
import ./links { Grid }
import ./outline { Stack }
import ./placement { Placement }
import ./words { Word }

// Flags the words that `rival` would link differently, or would flag.
pub fn doubt_differences(edit words: List<Word>, rival: Grid) {
  proved require rival.is_left_to_right()
  require words.size == rival.words.size
  claim differ_only_in_doubt(words, old words)
  claim agree_or_are_flagged(words, rival.placement())

  for at, other in rival.link() {
    // "Out of line" says what to mend, so that flag stays.
    if words[at].flag == :out_of_line { continue }
    if words[at] != other { words[at].doubt_columns() }
  }
}

// Nothing says how wide a tab was, or where a word's parts end if a line is broken there.
pub fn doubt_unknown_columns(edit words: List<Word>, stack: Stack) {
  claim differ_only_in_doubt(words, old words)

  has_tabs = depends_on_tabs(stack)
  last_glossed = words.find_last_where(word => not word.parts.is_empty())
  for at in 0..words.size {
    if has_tabs or (stack.is_broken and last_glossed == at) { words[at].doubt_columns() }
  }
}

// A tab does no harm at the end of a line, or if every label has the same blanks around it.
fn depends_on_tabs(stack: Stack) -> Bool {
  present = [some(stack.words), stack.parts, stack.meanings].filter_map(line => line)
  if present.any(line => line.content().has('\t')) { return true }
  present.any(line => {
    is_indented_alike =
      present.all(other => leading_blanks(other.prefix) == leading_blanks(line.prefix))
    is_spaced_alike = present.all(other => leading_blanks(other.rest) == leading_blanks(line.rest))
    (line.prefix.has('\t') and not is_indented_alike)
      or (leading_blanks(line.rest).has('\t') and not (is_indented_alike and is_spaced_alike))
  })
}

fn leading_blanks(text: Str) -> [u8] { text.bytes[..text.bytes.skip(0, blanks)] }

pub spec fn differ_only_in_doubt(words: [Word], linked: [Word]) -> Bool {
  words.size == linked.size and every at, word in words {
    word.text == linked[at].text
      and word.parts == linked[at].parts
      and word.unlinked_meanings == linked[at].unlinked_meanings
      and word.unlinked_second_meanings == linked[at].unlinked_second_meanings
      and word.second_flag == linked[at].second_flag
      and (word.flag == :counts_differ) == (linked[at].flag == :counts_differ)
      and (word.flag != :unknown_meaning or linked[at].flag == :unknown_meaning)
      and (word.flag is not none or linked[at].flag is none)
  }
}

pub spec fn agree_or_are_flagged(words: [Word], placement: Placement) -> Bool {
  every at, word in words {
    placement.has_word(at, word, :first) or word.flag is not none
  }
}
