import random
import ./fixtures { any_text }
import ./words { find_words }

fn expect_plain_numbers(text: Str) {
  spans = find_words(text)
  var lexicon = Lexicon(), plain = Map<Text, WordId>()
  for index, spelled in lexicon.number_all(text, spans) {
    spelling = text[spans[index].start..spans[index].end]
    unused = WordId(plain.size)
    expect spelled.word == plain.get_or_insert(normal_form(spelling), unused)
    expect spelled.is_normal == (spelling == normal_form(spelling))
  }

  expect lexicon.forms == plain.keys() and plain.all((form, word) => lexicon.find(form) == word)
  expect ["", "un known", "a\u{0}"].all(form => lexicon.find(form) is none)
}

test "words are numbered as by a plain map of their forms" (text: Text, seed: Int) {
  expect_plain_numbers(any_text(seed) + text)
}

test "words that differ in one byte or in size stay apart, as the table grows" {
  var rng = random.new(1), text = ""
  for _ in 0..2000 {
    middle = ["B", "b", "1", "é", "ſ", "s"][rng.below(6)]
    text.add(" {"a".repeat(rng.below(19))}{middle}{"a".repeat(rng.below(3))}")
  }

  expect_plain_numbers(text)
}
