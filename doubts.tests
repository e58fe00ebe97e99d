import ./helpers { links_of }

test "tabs between items make the columns unclear" {
  expect links_of("\\tx a\tb\n\\mb a\tb\n\\ge A\tB")
    == ["a: a=A !unclear_columns", "b: b=B !unclear_columns"]
  expect links_of("\\tx\ta b\t\n\\mb\ta b\n\\ge\tA B") == ["a: a=A", "b: b=B"]
  expect links_of("\\tx a\tb") == ["a:", "b:"]
}

test "a tab after only one of the labels makes the columns unclear" {
  expect links_of("\\tx\taaa bbb\n\\mb aaa bbb ccc\n\\ge AAA BBB CCC")[1]
    == "bbb: ccc=CCC !unclear_columns"
}

test "a tab before a label is a tab like any other" {
  expect links_of("\\tx wanpela dok\n\t\\mb dok\n\t\\ge dog")
    == ["wanpela: !unclear_columns", "dok: dok=dog !unclear_columns"]
  expect links_of("\t\\tx a b\n\t\\mb a b\n\t\\ge A B") == ["a: a=A", "b: b=B"]
}

test "the last word before a break in its line doesn't take the later words' parts unflagged" {
  expect links_of("\\tx Mi go\nhaus\n\\mb mi go haus\n\\ge 1  go house")
    == ["Mi: mi=1", "go: go=go haus=house !unclear_columns", "haus:"]
}

test "the last word before a break in its line doesn't lose its own parts unflagged" {
  expect links_of("\\tx Mipela   go\n\\mb mi\n-pela go\n\\ge 1\n-PL   go")
    == ["Mipela: mi=1 !unclear_columns", "go: !not_glossed"]
}
