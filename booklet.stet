// Writes stories out for printing.

import unicode
import ./blocks { wrap_words }
import ./columns { measure }
import ./notes { Sentence, Story }
import ./wrapping { PageWidth, break_into_runs }

pub data Layout {
  width: PageWidth = 72,
  // Puts carets under each flagged word, for proofreading.
  marks_flags: Bool = false,
}

pub data Booklet {
  // Each line ends with a line feed.
  text: Text,
  // The lines of `text` that are wider than the page, because one word is. The first line is 1.
  long_lines: List<Int>,
}

// Writes each story's title, and then each sentence's reference, blocks and translation. Fields are
// the linguist's own, and are left out.
export fn write_booklet(stories: [Story], layout: Layout = Layout {}) -> Booklet {
  var page = Page { layout }
  for story in stories {
    page.add_title(story.title)
    for sentence in story.sentences { page.add_sentence(sentence) }
  }

  long_lines = find_long_lines(page.text, layout.width)
  Booklet { text: take page.text, long_lines }
}

fn find_long_lines(text: Str, page: PageWidth) -> List<Int> {
  var numbers = List<Int>(), number = 0
  for line in text.split('\n') {
    number += 1
    if unicode.display_width(line) > page { numbers.push(number) }
  }

  numbers
}

type Page {
  layout: Layout,
  text: Text = "",
  // Whether a blank line has to come before the next one that's added.
  needs_gap: Bool = false,
}

fn Page.add_title(edit self, title: Str) {
  lines = wrap_prose(title, @layout.width)
  for line in lines { @add_line(line) }
  if lines.map(line => unicode.display_width(line)).max() is some(widest) {
    @add_line("=".repeat(min(widest, @layout.width)))
  }

  @needs_gap = true
}

fn Page.add_sentence(edit self, sentence: Sentence) {
  if not sentence.reference.is_empty() { @add_prose("({sentence.reference})") }

  for at, block in wrap_words(sentence.words, @layout.width) {
    if at > 0 { @needs_gap = true }
    @add_line(block.words)
    @add_line(block.parts)
    @add_line(block.meanings)
    if @layout.marks_flags { @add_line(block.marks) }
  }

  if not sentence.translation.is_empty() { @add_prose("‘{sentence.translation}’") }
  @needs_gap = true
}

fn Page.add_prose(edit self, text: Str) {
  for line in wrap_prose(text, @layout.width) { @add_line(line) }
}

// An empty line is left out, so that only the gaps between blocks are blank.
fn Page.add_line(edit self, line: Str) {
  if line.is_empty() { return }
  if @needs_gap and not @text.is_empty() { @text.add("\n") }
  @needs_gap = false
  @text.add(line)
  @text.add("\n")
}

fn wrap_prose(text: Str, page: PageWidth) -> List<Text> {
  tokens = measure(text, 0, :visible_characters)
  widths: List<Size> = tokens.map(token => token.end - token.start)
  break_into_runs(widths, 1, page)
    .map(run => tokens[run.from..run.to].map(token => token.text).join(" "))
}
