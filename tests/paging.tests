// Takes notes to a booklet on numbered pages.

import unicode
import /blocks { wrap_words }
import /booklet { Booklet, Layout, write_booklet }
import /choices { parse_choice }
import /helpers { booklet_of, two_languages }
import /notes { Sentence, Story }
import /pages { PageHeight }
import /prose { reference_lines, title_lines, translation_lines }
import /reading { read_notes }
import /words { Word }
import ./samples { SampleWord, aligned_twice }

// Checks each page's height and number, and returns its text without the blank lines after it.
fn pages_in(booklet: Booklet, height: PageHeight) -> List<Text> {
  lines = booklet.text.split('\n').list()
  expect lines.last() == "" and lines.size % height == 1

  var pages = List<Text>()
  for page in lines[..lines.size - 1].chunks(height) {
    expect page[0] != "" and page[height - 2] == "" and page[height - 1] == "[{pages.size + 1}]"
    pages.push(page[..height - 2].join("\n").trim_chars("\n"))
  }

  pages
}

fn pages_of(text: Str, height: PageHeight, layout: Layout = Layout {}) -> List<Text> {
  pages_in(booklet_of(text, Layout { ..layout, height }), height)
}

fn walks(count: Size) -> Text {
  List
    .filled_by(count, at => "\\ref {at + 1}\n\\tx Kapa amnak.\n\\ft The cassowary walked.\n")
    .join("")
}

const walk = "Kapa  amnak.\n‘The cassowary walked.’"

test "a short booklet is filled out to one numbered page" {
  expect booklet_of(walks(1), Layout { height: 8 })
    == Booklet { text: "(1)\n{walk}\n\n\n\n\n[1]\n", long_lines: [] }
  expect pages_of(walks(1), 1000) == ["(1)\n{walk}"]
}

expect booklet_of(each("", "\\id\n\\nt private"), Layout { height: 8 }).text == ""

test "a blank line that would begin a page is dropped" {
  expect pages_of(walks(3), 9) == ["(1)\n{walk}\n\n(2)\n{walk}", "(3)\n{walk}"]
}

test "a sentence runs on to the next page" {
  expect pages_of(walks(3), 8)
    == ["(1)\n{walk}\n\n(2)\nKapa  amnak.", "‘The cassowary walked.’\n\n(3)\n{walk}"]
  expect pages_of("\\tx aa bb cc\n\\ft one two", 8, Layout { width: 4 })
    == ["aa\n\nbb\n\ncc\n‘one", "two’"]
}

test "a line that isn't shown takes no room on a page" {
  expect pages_of(walks(3), 10, Layout { choice: parse_choice("tx") })
    == ["(1)\nKapa  amnak.\n\n(2)\nKapa  amnak.\n\n(3)\nKapa  amnak."]
}

test "a word is on the same page as its parts and its meanings in both languages" {
  expect pages_of(two_languages, each(8, 9, 10, 11), Layout {
    width: 15,
    choice: parse_choice("mb,ge,gn"),
  })
    == [
      "(1)\nKapa\nkapa\ncassowary\nmuruk",
      "amnak.\nam       -nak\nwalk     -PST\nwokabaut -pinis",
    ]
}

test "carets are on the same page as their word" {
  notes = "\\tx aa\n\\ft one\n\\tx bb\n\\mb bb\n\\ge ??"
  expect pages_of(notes, 8) == ["aa\n‘one’\n\nbb\nbb\n??"]
  expect pages_of(notes, 8, Layout { marks_flags: true }) == ["aa\n‘one’", "bb\nbb\n??\n^^"]
}

test "a page number that's too wide is reported" {
  expect booklet_of("\\tx a", Layout { width: 2, height: 8 }).long_lines == [8]
  expect booklet_of("\\tx" + " a".repeat(30), Layout { width: 3, height: 8 }).long_lines == [80]
}

test "line feeds in a caller's own words count toward a page's height" {
  sentence = Sentence { line: 1, words: [Word { text: "a\nb\nc\nd\ne\nf\n\ng\n" }] }
  booklet = write_booklet([Story { sentences: [sentence] }], Layout { height: 8 })
  expect pages_in(booklet, 8) == ["a\nb\nc\nd\ne\nf", "g"]
}

const two_stories = "\\id One\n\\tx aa\n\\id Two\n\\tx cassowary"

test "a title begins a page" {
  booklet = booklet_of(two_stories, Layout { height: 20 })
  expect pages_in(booklet, 20) == ["One\n===\n\naa", "Two\n===\n\ncassowary"]
  expect booklet.long_lines == []
}

test "a line that's too wide is reported by its place in the paged text" {
  booklet = booklet_of(two_stories, Layout { width: 5, height: 8 })
  expect pages_in(booklet, 8) == ["One\n===\n\naa", "Two\n===\n\ncassowary"]
  expect booklet.long_lines == [12]
}

test "a story needs a title to begin a page, but no sentences" {
  expect pages_of("\\tx aa\n\\id\n\\tx bb\n\\id One\n\\id\n\\id Two", 20)
    == ["aa\n\nbb", "One\n===", "Two\n==="]
}

test "a title that's taller than a page runs on" {
  expect pages_of("\\id a b c d e f g\n\\tx h", 8, Layout { width: 1 })
    == ["a\nb\nc\nd\ne\nf", "g\n=\n\nh"]
}

test "a reference goes to the next page with its first words" {
  expect pages_of(walks(3), 11) == ["(1)\n{walk}\n\n(2)\n{walk}", "(3)\n{walk}"]
  expect pages_of("\\id One\n\\ref 1\n\\tx aa\n\\mb aa\n\\ge A", 8)
    == ["One\n===", "(1)\naa\naa\nA"]
}

fn with_reference(reference: Str) -> List<Text> {
  pages_of("\\tx aa\n\\ref {reference}\n\\tx bb\n\\mb bb\n\\ge B", 8, Layout { width: 2 })
}

test "a long reference is only kept with its first words if one page can hold both" {
  expect with_reference("1 2 3") == ["aa", "(1\n2\n3)\nbb\nbb\nB"]
  expect with_reference("1 2 3 4") == ["aa\n\n(1\n2\n3\n4)", "bb\nbb\nB"]
  expect with_reference("1 2 3 4 5") == ["aa\n\n(1\n2\n3\n4", "5)\nbb\nbb\nB"]
}

test "a reference with no words may end a page" {
  expect pages_of(walks(1) + "\\ref 2\n\\ft Lost.", 8, Layout { width: 15 })
    == ["(1)\nKapa  amnak.\n‘The cassowary\nwalked.’\n\n(2)", "‘Lost.’"]
}

// Prose is drawn as its number of words.
type WordCount = Int where 0 <= it <= 8
type PagedWords = List<SampleWord> where it.size <= 4
data PagedSentence { reference: WordCount, words: PagedWords, translation: WordCount }
type PagedSentences = List<PagedSentence> where it.size <= 5
data PagedStory { title: WordCount, sentences: PagedSentences }
type PagedCollection = List<PagedStory> where it.size <= 3
type SmallWidth = Int where 1 <= it <= 30
type SmallHeight = Int where 8 <= it <= 16

fn prose(count: WordCount) -> Text { " tok".repeat(count) }

fn stories_of(collection: PagedCollection) -> List<Story> {
  var text = ""
  for story in collection {
    text.add("\\id{prose(story.title)}\n")
    for sentence in story.sentences {
      text.add("\\ref{prose(sentence.reference)}\n")
      text.add(aligned_twice(sentence.words, :characters, sentence.words, :characters))
      text.add("\\ft{prose(sentence.translation)}\n")
    }
  }

  read_notes(text).stories
}

// A plain model of the rules, which puts each group of lines on the last page if there's room.
type Model { room: Int, pages: List<List<Text>> = [], needs_gap: Bool = false }

fn Model.place(edit self, group: [Text]) {
  gap: List<Text> = if @needs_gap { [""] } else { [] }
  @needs_gap = false
  if edit @pages.last() is some(page) and page.size + gap.size + group.size <= @room {
    page.extend(gap + group)
  } else {
    @pages.push(copy group)
  }
}

fn Model.place_each(edit self, lines: [Text]) {
  for line in lines { @place([line]) }
}

fn Model.add_story(edit self, story: Story, layout: Layout) {
  for at, line in title_lines(story.title, layout.width) {
    @needs_gap = false
    if at == 0 { @pages.push([line]) } else { @place([line]) }
  }

  for sentence in story.sentences { @add_sentence(sentence, layout) }
}

fn Model.add_sentence(edit self, sentence: Sentence, layout: Layout) {
  reference = reference_lines(sentence, layout.width)
  var groups = wrap_words(sentence.words, layout.width, layout.choice).map(block => {
    marks = if layout.marks_flags { block.marks } else { "" }
    [block.words, block.parts, block.meanings, block.second_meanings, marks].filter(
      line => line != ""
    )
  })

  @needs_gap = true
  if not groups.is_empty() and reference.size + groups[0].size <= @room {
    groups[0] = reference + groups[0]
  } else {
    @place_each(reference)
  }

  for at, group in groups {
    if at > 0 { @needs_gap = true }
    @place(group)
  }

  @place_each(translation_lines(sentence.translation, layout.width))
}

test "pages end where the model ends them, and hold the lines of the unpaged booklet" (
  collection: PagedCollection,
  width: SmallWidth,
  height: SmallHeight,
  marks_flags: Bool,
  shows_all: Bool,
) {
  stories = stories_of(collection)
  layout = Layout {
    width,
    marks_flags,
    choice: if shows_all { none } else { parse_choice("gn,ft") },
  }

  paged = write_booklet(stories, Layout { ..layout, height })
  pages = pages_in(paged, height)

  var model = Model { room: height - 2 }
  for story in stories { model.add_story(story, layout) }
  expect pages == model.pages.map(page => page.join("\n"))

  unpaged = write_booklet(stories, layout)
  expect without_blank_lines(pages.join("\n")) == without_blank_lines(unpaged.text)
  expect paged.incomplete_sentences == unpaged.incomplete_sentences
  for at, line in paged.text.lines() {
    expect (unicode.display_width(line) > width) == paged.long_lines.has(at + 1)
  }
}

fn without_blank_lines(text: Str) -> Text { text.split('\n').filter(line => line != "").join("\n") }

type OwnPiece = letter | space | line_feed

fn own_text(pieces: [OwnPiece]) -> Text {
  pieces.map(piece => ["a", " ", "\n"][Int(piece)]).join("")
}

test "a caller's own records give whole pages with the same lines, whatever blanks are in them" (
  title: [OwnPiece],
  reference: [OwnPiece],
  words: [List<OwnPiece>],
  width: SmallWidth,
  height: SmallHeight,
) {
  sentence = Sentence {
    line: 1,
    reference: own_text(reference),
    words: words.map(word => Word { text: own_text(word) }),
  }

  stories = List.filled(2, Story { title: own_text(title), sentences: [sentence, sentence] })
  pages = pages_in(write_booklet(stories, Layout { width, height }), height)
  unpaged = write_booklet(stories, Layout { width })
  expect without_blank_lines(pages.join("\n")) == without_blank_lines(unpaged.text)
}
