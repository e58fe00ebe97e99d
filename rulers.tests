import ./helpers { links_of }
import ./reading { ReadOptions }

test "labels of different lengths may or may not have been counted" {
  options = ReadOptions { labels: Labels { words: "t", meanings: "gloss" } }
  text = each("\\t a b\n\\mb a b\n\\gloss A B", "\\t     a b\n\\mb    a b\n\\gloss A B")
  expect links_of(text, options) == ["a: a=A", "b: b=B"]
}

test "labels may differ in length by one counting alone" {
  options = ReadOptions { labels: Labels { meanings: "ŋ" } }
  expect links_of("\\tx ŋ b\n\\mb ŋ b\n\\ŋ A B", options) == ["ŋ: ŋ=A", "b: b=B"]
}
