test "a flagged word is described with its counts" {
  word = FlaggedWord {
    text: "kisim",
    position: 3,
    flag: :counts_differ,
    part_count: 2,
    meaning_count: 1,
  }

  mismatch = Mismatch { line: 7, problem: :flagged_word(word) }
  expect mismatch.describe() == "word 3, \"kisim\", has 2 parts but 1 meaning"
}

fn complaint_of(flag: Flag) -> Text {
  FlaggedWord { text: "go", position: 1, flag, part_count: 1, meaning_count: 1 }.complaint()
}

test complaint_of {
  :unclear_columns => "has columns that can be read in more than one way"
  :not_glossed     => "has no parts or meanings"
  :out_of_line     => "isn't lined up with its parts and meanings"
}
