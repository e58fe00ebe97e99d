part of booklet

// The galley is `earlier` with this text added, after any blank line that was due.
spec fn Galley.adds(self, earlier: Galley, text: [u8]) -> Bool {
  gap: [u8] = if earlier.needs_gap and earlier.text.size > 0 and text.size > 0 { "\n" } else { "" }
  @layout == earlier.layout and @text.bytes == earlier.text.bytes + gap + text
}

// The same, and the next line will follow with no blank one.
spec fn Galley.continues(self, earlier: Galley, text: [u8]) -> Bool {
  @adds(earlier, text) and @needs_gap == (earlier.needs_gap and text.size == 0)
}

spec fn Galley.is_between_sections(self) -> Bool { @needs_gap or @text.size == 0 }
