fn kept(sentence: Str, wanted: Size, limit: WordLimit) -> Text {
  span = excerpt_of(sentence, wanted, limit)
  sentence[span.start..span.end]
}

test "a sentence that's short enough is kept whole" {
  expect kept("“Cats eat fish!”", each(0..3), each(3, 4, Int.max_value())) == "“Cats eat fish!”"
}

test "the first words keep what opens the sentence, and nothing that follows them" {
  expect kept("(“A b, c,” d e.)", each(0..3), 3) == "(“A b, c"
  expect kept("— Dogs' tails", 0, 1) == "— Dogs"
}

test "words are counted as they are for the totals" {
  expect kept("Well-fed cats don't eat", 0, 4) == "Well-fed cats don't"
  expect kept("Well-fed cats", 0, 1) == "Well"
  expect kept("Cafe\u{301} cre\u{ad}me\u{ad} 3.14", 0, 2) == "Cafe\u{301} cre\u{ad}me"
}

test "a word that's beyond the first ones is kept with those around it" {
  sentence = "“a b (c) d, e f g h.”"
  expect kept(sentence, 2, 1) == "c"
  expect kept(sentence, 2, 2) == "b (c"
  expect kept(sentence, 3, 3) == "c) d, e"
  expect kept(sentence, 5, 4) == "d, e f g"
  expect kept(sentence, each(5..8), 5) == "d, e f g h"
}
