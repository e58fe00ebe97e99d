// Sorts labeled lines into stories, sentences and stacks, without looking at their columns.

part proofs/outline_reader

import ./labels { LabelKind, Labels }
import ./line_checks { LineChecker, Treatment, reports_lines_after_blanks }
import ./lines { Line, as_written, is_blank }
import ./mismatches { Mismatch, Problem }
import ./outline {
  Field, Outline, SentenceOutline, Stack, StoryOutline, TranslationLine, stacks_of_sentences,
  stacks_of_stories,
}
import ./stacking { Stacking, WrittenStack, ends_in_words }
import ./unknown_labels { is_known_or_reported }
import ./words { Language }

pub fn read_outline(lines: [Line], labels: Labels) -> Outline {
  proved require labels.are_usable()
  claim stacks_of_stories(result.stories) == Stacking.of(as_written(lines), labels).stacks
  claim every line in lines {
    is_known_or_reported(line.written(), labels, result.mismatches)
  }

  claim reports_lines_after_blanks(lines, result.mismatches)

  var reader = Reader { outline: Outline { header: [], stories: [], mismatches: [] } }
  var checker = LineChecker.new()
  spec written = as_written(lines)
  for at, line in lines {
    // An open stack is always one of the last sentence's.
    invariant reader.is_valid()
    invariant reader.stacking() == Stacking.of(written[..at], labels)
    invariant (reader.previous == :words) == ends_in_words(written[..at], labels)
    invariant every done in lines[..at] { checker.has_noted_label(done, labels) }
    invariant every done in 1..at {
      if lines[done].label() is none and lines[done].number > lines[done - 1].number + 1 {
        checker.has_reported_label(lines[done].number)
      }
    }

    prove written[..at + 1][..at] == written[..at] and written[..at + 1].last() == line.written()
    treatment: Treatment = if line.label() is some(label) {
      reader.add(line, label, labels)
      :labeled
    } else {
      reader.add_unlabeled(line, follows_blank: at > 0 and lines[at - 1].number < line.number - 1)
    }

    checker.check(line, treatment, labels)
  }

  proof all_stacks(reader.outline.stories)
  reader.outline.mismatches.append(checker.finish())
  reader.report_faulty_sentences(lines)
  take reader.outline
}

type Reader {
  outline: Outline,
  // The kind of the last line that had a label, unless that was a stray line of second meanings.
  previous: LabelKind? = none,
  // Which stack of the last sentence can still take parts and meanings.
  open_stack: Int? = none,
  // Whether a translation has followed the last sentence's words, so that more words begin another.
  is_translated: Bool = false,
}

fn Reader.add(edit self, line: Line, label: Str, labels: Labels) {
  from line
  proved require @is_valid(), labels.are_usable()
  claim @is_valid() and (@previous == :words) == (label == labels.words)
  claim @stacking() == (old self).stacking().with_labeled(line.written(), label.bytes, labels)
  claim (old @outline.mismatches).is_prefix_of(@outline.mismatches)

  kind = labels.kind_of(label)
  @previous = kind
  match kind {
    :story => {
      proof all_stacks(@outline.stories)
      @outline.stories.push(StoryOutline { title: line.content() })
      @open_stack = none
    }
    :reference => {
      @begin_sentence(line)
      @last_sentence().reference = line.content()
    }
    :words => @open_stack = @add_words(line)
    :parts | :meanings(_) => @add_under_words(line, label, kind)
    :translation(language) => {
      if not @is_in_sentence() {
        @begin_sentence(line)
        @last_sentence().begins_with_translation = true
      }

      add_translation(edit @last_sentence(), line, language)
      @is_translated = not @last_sentence().stacks.is_empty()
    }
    :other => @add_field(line, label)
  }
}

// An editor may have broken a long line in two. That does no harm unless the line has columns.
fn Reader.add_unlabeled(edit self, line: Line, follows_blank: Bool) -> Treatment {
  from line
  proved require @is_valid()
  spec earlier = (old self).stacking()
  claim @is_valid() and @previous == old @previous
  claim @stacking()
    == if @previous == :words { earlier.with_words(line.written()) } else { earlier }
  claim (old @outline.mismatches).is_prefix_of(@outline.mismatches)
  claim if follows_blank { result is :joined_after_blank | :unjoined }

  @note_break()
  if edit @text_that_runs_on() is some(text) {
    append(edit text, line.content())
    return if follows_blank { :joined_after_blank } else { :joined }
  }

  if @previous == :words { _ = @add_words(line) } else { @add_field(line, "") }
  :unjoined
}

// The title, translation or field that a line with no label would be joined to.
fn Reader.text_that_runs_on(self) -> edit Text? {
  match @previous {
    some(:story) => @last_story().title
    some(:translation(language)) => @last_sentence().translation_in(language)
    some(:other) => @last_field().text
    some(:reference | :words | :parts | :meanings(_)) | none => none
  }
}

fn Reader.note_break(edit self) {
  proved require @is_valid()
  claim @stacks_like(old self)

  index = @open_stack else return
  kind = @previous else return
  edit stack = @last_sentence().stacks[index]
  if kind is :words | :parts | :meanings(:first) { stack.is_broken = true }
  if kind is :words | :parts | :meanings(:second) { stack.is_second_broken = true }
}

fn add_translation(edit sentence: SentenceOutline, line: Line, language: Language) {
  append(edit sentence.translation_in(language), line.content())
  came_early = sentence.early_translations.any(early => early.language == language)
  if sentence.stacks.is_empty() and not came_early {
    sentence.early_translations.push(TranslationLine { line: line.number, language })
  } else if not sentence.stacks.is_empty()
      and came_early
      and sentence.repeated_translation is none {
    sentence.repeated_translation = line.number
  }
}

fn append(edit text: Text, more: Str) {
  if not text.is_empty() and not more.is_empty() { text.add(" ") }
  text.add(more)
}

// Begins a stack, and returns its index in the last sentence, unless the line is empty.
fn Reader.add_words(edit self, line: Line) -> Int? {
  from line
  spec earlier = (old self).stacking()
  claim @stacking().stacks == earlier.with_words(line.written()).stacks
  claim @previous == old @previous
  claim (result is none) == is_blank(line.rest.bytes)
  claim if result is some(index) {
    0 <= index == last_stacks(@outline.stories).size - 1 and not @is_translated
  }

  claim if (old self).is_valid() and @previous == :words {
    @is_valid() and @stacking().open == earlier.open
  }

  if line.content().is_empty() { return none }
  if not @is_in_sentence() or @is_translated { @begin_sentence(line) }
  edit stacks = @last_sentence().stacks
  stacks.push(Stack { words: line })
  stacks.size - 1
}

fn Reader.add_under_words(edit self, line: Line, label: Str, kind: LabelKind) {
  from line
  proved require @is_valid(), @previous != :words
  spec earlier = (old self).stacking()
  claim @is_valid() and @previous != :words
  claim @stacking()
    == if kind is :meanings(:second) {
      earlier.with_second_meanings(line.written())
    } else {
      earlier.with_line_under(line.written(), kind is :parts)
    }

  if line.content().is_empty() { return }
  if @open_stack is some(index) {
    edit stack = @last_sentence().stacks[index]
    edit place = match kind {
      :parts => stack.parts
      :meanings(:second) => stack.second_meanings
      else => stack.meanings
    }

    if place is none {
      place = line
      return
    }
  }

  if kind is :meanings(:second) {
    // The stack stays open, or this line would take away the parts and first meanings that follow
    // it. So forget the line, or else a break in it would pass for one in the stack's own line of
    // second meanings.
    @previous = none
  } else {
    // The words that this line was under are missing, so the lines after it aren't the stack's
    // either.
    @open_stack = none
  }

  @add_field(line, label)
  @report(line.number, :stray_line)
}

fn Reader.add_field(edit self, line: Line, label: Str) {
  claim @stacks_like(old self)

  @fields().push(Field { line: line.number, label, text: line.content() })
}

fn Reader.begin_sentence(edit self, line: Line) {
  claim @stacking() == (old self).stacking().closed()
  claim @previous == old @previous and not @is_translated

  if @outline.stories.is_empty() { @outline.stories.push(StoryOutline {}) }
  @last_story().sentences.push(SentenceOutline { line: line.number })
  (@open_stack, @is_translated) = (none, false)
}

fn Reader.is_in_sentence(self) -> Bool {
  @outline.stories.last() is some(story) and not story.sentences.is_empty()
}

fn Reader.last_story(self) -> edit StoryOutline {
  @outline.stories.last() else panic("a story has begun")
}

fn Reader.last_sentence(self) -> edit SentenceOutline {
  @last_story().sentences.last() else panic("a sentence has begun")
}

fn Reader.last_field(self) -> edit Field {
  @fields().last() else panic("the line before was a field")
}

// The fields of the innermost record that has begun.
fn Reader.fields(self) -> edit List<Field> {
  if @is_in_sentence() { return @last_sentence().fields }
  if @outline.stories.is_empty() { @outline.header } else { @last_story().fields }
}

fn Reader.report(edit self, line: Int, problem: Problem) {
  @outline.mismatches.push(Mismatch { line, problem })
}

fn Reader.report_faulty_sentences(edit self, lines: [Line]) {
  claim (old @outline.mismatches).is_prefix_of(@outline.mismatches)

  if lines.first() is some(first) and @outline.stories.all(story => story.sentences.is_empty()) {
    @report(first.number, :no_words)
  }

  for story in @outline.stories {
    for sentence in story.sentences {
      if sentence.stacks.is_empty() {
        @outline.mismatches.push(Mismatch { line: sentence.line, problem: :no_words })
      } else if sentence.begins_with_translation {
        for early in sentence.early_translations {
          @outline.mismatches.push(Mismatch { line: early.line, problem: :early_translation })
        }
      } else if sentence.repeated_translation is some(line) {
        @outline.mismatches.push(Mismatch { line, problem: :repeated_translation })
      }
    }
  }
}
