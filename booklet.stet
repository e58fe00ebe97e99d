// Writes stories out for printing.

part proofs/booklet

import unicode
import ./blocks { Block, wrap_words }
import ./choices { LineChoice, LineKind, shown_lines }
import ./incomplete { IncompleteSentence, find_incomplete, lists_what_is_lacking }
import ./notes { Sentence, Story, all_sentences, has_well_formed_words }
import ./pages { PageBreak, PageHeight, is_paged_as, paginate, room_for_text }
import ./prose { reference_lines, title_lines, translation_lines }
import ./typesetting { is_well_formed, visible_width }
import ./wrapping { PageWidth }

pub data Layout {
  width: PageWidth = 72,
  // Puts carets under each word that has either flag, for proofreading.
  marks_flags: Bool = false,
  // The lines to show. If it's none, they all are.
  choice: LineChoice? = none,
  // The lines on each numbered page, from 8 to 1000. If it's none, the booklet is one long text.
  height: PageHeight? = none,
}

pub data Booklet {
  // Each line ends with a line feed.
  text: Text,
  // The lines of `text` that are wider than the page, because one word or a page number is. The
  // first line is 1.
  long_lines: List<Int>,
  // The sentences that lack a chosen line, in order. It's empty if no lines were chosen.
  incomplete_sentences: List<IncompleteSentence> = [],
}

// Writes each story's title, and then each sentence's reference, blocks and translations. Fields
// are the linguist's own, and are left out.
export fn write_booklet(stories: [Story], layout: Layout = Layout {}) -> Booklet {
  spec are_well_formed = stories.all(story => has_well_formed_words(story))

  // Nothing is left out, added or moved. `wrap_words` and `wrap_prose` claim what their lines hold.
  spec unpaged = set_apart(stories.map(story => printed_story(story, layout)))
  claim if are_well_formed {
    if layout.height is some(height) {
      is_paged_as(unpaged, result.text.bytes, height)
    } else {
      result.text.bytes == unpaged
    }
  }

  claim result.long_lines == long_lines_of(result.text.bytes.parts('\n'), layout.width)
  claim if layout.choice is some(chosen) {
    lists_what_is_lacking(result.incomplete_sentences, all_sentences(stories), chosen)
  } else {
    result.incomplete_sentences.size == 0
  }

  var galley = Galley { layout }
  spec printed = stories.map(story => printed_story(story, layout))
  for at, story in stories {
    invariant if are_well_formed { galley.text.bytes == set_apart(printed[..at]) }

    galley.add_story(story)
  }

  text = if layout.height is some(height) {
    paginate(galley.text, galley.breaks, height)
  } else {
    take galley.text
  }

  long_lines = find_long_lines(text, layout.width)
  incomplete_sentences = layout.choice.map(chosen => find_incomplete(stories, chosen)) else []
  Booklet { text, long_lines, incomplete_sentences }
}

// Puts a blank line between those that aren't empty.
spec fn set_apart(sections: [[u8]]) -> [u8] {
  opaque

  sections.filter(text => text.size > 0).join("\n")
}

spec fn printed_story(story: Story, layout: Layout) -> [u8] {
  set_apart(sections_of(story, layout))
}

spec fn sections_of(story: Story, layout: Layout) -> [[u8]] {
  [printed_lines(title_lines(story.title, layout.width))]
    + story.sentences.map(sentence => printed_sentence(sentence, layout))
}

spec fn printed_sentence(sentence: Sentence, layout: Layout) -> [u8] {
  printed_lines(reference_lines(sentence, layout.width))
    + set_apart(
      wrap_words(sentence.words, layout.width, layout.choice)
        .map(block => printed_block(block, layout))
    )
    + printed_translations(sentence, shown_lines(layout.choice), layout.width)
}

spec fn printed_translations(sentence: Sentence, kinds: [LineKind], page: PageWidth) -> [u8] {
  kinds.flat_map(kind => match kind {
    :translation => printed_lines(translation_lines(sentence.translation, page))
    :second_translation => printed_lines(translation_lines(sentence.second_translation, page))
    else => []
  })
}

spec fn printed_block(block: Block, layout: Layout) -> [u8] {
  printed_line(block.words.bytes)
    + printed_line(block.parts.bytes)
    + printed_meanings(block, shown_lines(layout.choice))
    + if layout.marks_flags { printed_line(block.marks.bytes) } else { [] }
}

spec fn printed_meanings(block: Block, kinds: [LineKind]) -> [u8] {
  kinds.flat_map(kind => match kind {
    :meanings => printed_line(block.meanings.bytes)
    :second_meanings => printed_line(block.second_meanings.bytes)
    else => []
  })
}

spec fn printed_lines(lines: [Text]) -> [u8] { lines.flat_map(line => printed_line(line.bytes)) }

spec fn printed_line(line: [u8]) -> [u8] {
  if line.size == 0 { [] } else { line + "\n" }
}

spec fn long_lines_of(lines: [[u8]], page: Int) -> [Int] {
  range_list(1, lines.size + 1)
    .filter(number => visible_width(lines.get(number - 1) else []) > page)
}

fn find_long_lines(text: Str, page: PageWidth) -> List<Int> {
  spec lines = text.bytes.parts('\n')
  claim result == long_lines_of(lines, page)

  var numbers = List<Int>(), number = 0
  for line in text.split('\n') {
    invariant 0 <= number <= lines.size and _rest.remaining() == lines[number..]
    invariant numbers
      == range_list(1, number + 1).filter(done => visible_width(lines.get(done - 1) else []) > page)

    number += 1
    if unicode.display_width(line) > page { numbers.push(number) }
  }

  numbers
}

// The booklet as one long text.
type Galley {
  layout: Layout,
  text: Text = "",
  // Whether a blank line has to come before the next one that's added.
  needs_gap: Bool = false,
  // One for each line of `text`, if the layout has a height.
  breaks: List<PageBreak> = [],
}

fn Galley.add_story(edit self, story: Story) {
  proved require @is_between_sections()
  claim @layout == old @layout and @needs_gap
  claim if has_well_formed_words(story) { @adds(old self, printed_story(story, @layout)) }

  spec sections = sections_of(story, @layout)
  first_line = @next_line()
  @add_lines(title_lines(story.title, @layout.width))
  @begin_page_with(first_line)
  @needs_gap = true
  for at, sentence in story.sentences {
    invariant if has_well_formed_words(story) { @adds(old self, set_apart(sections[..at + 1])) }

    @add_sentence(sentence)
    @needs_gap = true
  }
}

fn Galley.add_sentence(edit self, sentence: Sentence) {
  claim @layout == old @layout
  claim if sentence.words.all(word => is_well_formed(word)) {
    @continues(old self, printed_sentence(sentence, @layout))
  }

  first_line = @next_line()
  @add_lines(reference_lines(sentence, @layout.width))
  @add_blocks(wrap_words(sentence.words, @layout.width, @layout.choice), first_line)
  @add_translations(sentence)
}

fn Galley.add_translations(edit self, sentence: Sentence) {
  spec kinds = shown_lines(old @layout.choice)
  claim @continues(old self, printed_translations(sentence, kinds, @layout.width))

  for at, kind in copy shown_lines(@layout.choice) {
    invariant @continues(old self, printed_translations(sentence, kinds[..at], @layout.width))

    match kind {
      :translation => @add_lines(translation_lines(sentence.translation, @layout.width))
      :second_translation =>
        @add_lines(translation_lines(sentence.second_translation, @layout.width))
      else => {}
    }
  }
}

// The first block is kept with the reference above it, which begins at `reference_line`.
fn Galley.add_blocks(edit self, blocks: [Block], reference_line: Int) {
  spec have_words = blocks.all(block => block.words.size > 0)
  spec printed = blocks.map(block => printed_block(block, old @layout))
  claim @layout == old @layout
  claim if have_words { @continues(old self, set_apart(printed)) }

  for at, block in blocks {
    invariant if have_words {
      @continues(old self, set_apart(printed[..at]))
        and (set_apart(printed[..at]).size > 0) == (at > 0)
    }

    if at > 0 { @needs_gap = true }
    @add_block(block)
    if at == 0 { @keep_together_from(reference_line) }
  }
}

fn Galley.add_block(edit self, block: Block) {
  claim @continues(old self, printed_block(block, @layout))

  first_line = @next_line()
  @add_line(block.words)
  @add_line(block.parts)
  @add_meanings(block)
  if @layout.marks_flags { @add_line(block.marks) }
  @keep_together_from(first_line)
}

fn Galley.add_meanings(edit self, block: Block) {
  spec kinds = shown_lines(old @layout.choice)
  claim @continues(old self, printed_meanings(block, kinds))

  for at, kind in copy shown_lines(@layout.choice) {
    invariant @continues(old self, printed_meanings(block, kinds[..at]))

    match kind {
      :meanings => @add_line(block.meanings)
      :second_meanings => @add_line(block.second_meanings)
      else => {}
    }
  }
}

fn Galley.add_lines(edit self, lines: [Text]) {
  claim @continues(old self, printed_lines(lines))

  for at, line in lines {
    invariant @continues(old self, printed_lines(lines[..at]))

    @add_line(line)
  }
}

// An empty line is left out, so that only the gaps between blocks are blank.
fn Galley.add_line(edit self, line: Str) {
  claim @continues(old self, printed_line(line.bytes))

  if line.is_empty() { return }
  start = @text.size
  if @is_gap_due() { @text.add("\n") }
  @needs_gap = false
  @text.add(line)
  @text.add("\n")

  // A caller's own records may have line feeds in them.
  if @layout.height is not none { @breaks.grow_by(@text[start..].count("\n"), :allowed) }
}

fn Galley.is_gap_due(self) -> Bool { @needs_gap and not @text.is_empty() }

// The index in `breaks` of the next line that's added.
fn Galley.next_line(self) -> Int { @breaks.size + Int(@is_gap_due()) }

// Does nothing if the line was never added, as for an empty title.
fn Galley.begin_page_with(edit self, line: Int) {
  if line < @breaks.size { @breaks[line] = :required }
}

// Keeps this line and those after it on one page, if a page can hold them.
fn Galley.keep_together_from(edit self, first_line: Int) {
  height = @layout.height else return
  if @breaks.size - first_line > room_for_text(height) { return }
  for line in first_line + 1..@breaks.size { @breaks[line] = :forbidden }
}
