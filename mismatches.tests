test "a flagged word is described with its counts" {
  word = FlaggedWord {
    text: "kisim",
    position: 3,
    flag: :counts_differ,
    part_count: 2,
    meaning_count: 1,
  }

  mismatch = Mismatch { line: 7, problem: :flagged_word(word) }
  expect mismatch.describe() == "word 3, \"kisim\", has 2 parts but 1 meaning"
}
