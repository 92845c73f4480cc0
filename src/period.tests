import ./fixtures { Animal, period_of, prose }

test "spellings of one word are counted together" {
  period = period_of("The cat, THE Café; the cafe\u{301}’s cafe\u{301}.")
  expect ["the", "café", "café's", "cat", "dog"].map(word => period.count(word)) == [3, 2, 1, 1, 0]
}

test "counts are exact over several documents" (texts: List<List<List<Animal>>>, layout: Layout) {
  period = Period(texts.map(text => Document { name: "text", text: prose(text) }), layout)
  written = texts.flatten().flatten()
  expect period.stream.tokens.size == written.size
  for word in Animal.all {
    expect period.count(word.name) == written.count(each => each == word)
  }
}

test "neither a word nor a sentence runs on into the next document" {
  documents = ["One.\n\nTwo\nthree. Fo", "ur five"].map(text => Document { name: "text", text })
  period = Period(documents, :prose)
  expect period.count("four") == 0
  expect period.sentences.map(s => (s.document, s.line, s.first_token, s.word_count))
    == [(0, 1, 0, 1), (0, 3, 1, 2), (0, 4, 3, 1), (1, 1, 4, 2)]
  expect period.stream.tokens.map(token => token.starts_sentence())
    == [true, true, false, true, true, false]
}
