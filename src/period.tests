import ./fixtures { Animal, period_of, period_of_files, prose, variants_of }

test "spellings of one word are counted together" {
  period = period_of("The cat, THE Café; the cafe\u{301}’s cafe\u{301}.")
  expect ["the", "café", "café's", "cat", "dog"].map(word => period.count(word)) == [3, 2, 1, 1, 0]
}

test "counts are exact over several documents" (texts: List<List<List<Animal>>>, layout: Layout) {
  period = period_of_files(texts.map(text => prose(text)), layout)
  written = texts.flatten().flatten()
  expect period.size() == written.size
  for word in Animal.all {
    expect period.count(word.name) == written.count(each => each == word)
  }
}

test "neither a word nor a sentence runs on into the next document" {
  period = period_of_files(["One.\n\nTwo\nthree. Fo", "ur five", "", "\n six"])
  expect period.count("four") == 0
  expect period.pages.map(page => page.sizes) == [[1, 2, 1], [2], [1]]
  expect period.starts == [0, 4, 6, 7]
  expect period.places.map(place => (place.file, place.offset, place.line))
    == [(0, 0, 1), (1, 0, 1), (3, 2, 2)]
}

test "words are numbered commonest first, over all the volumes" {
  period = period_of_files(["a b", "c", "d c D", "c"])
  expect period.heads == ["c", "d", "a", "b"] and period.debuts == [2, 3, 0, 1]
  expect period.pages.map(page => page.words()) == [[2, 3], [0], [1, 0, 1], [0]]
  expect [1, 2, 3, 4].map(min_count => period.common_count(min_count)) == [4, 2, 1, 0]
}

test "a long file is divided into pages" {
  period = period_of("Go on.\n".repeat(2 * page_sentences + 1))
  expect period.places.map(place => (place.offset, place.line)) == [(0, 1), (448, 65), (896, 129)]
}

test "a variant is counted and numbered as its head, which the text may lack" {
  variants = variants_of("love loue loved\nhave haue hath")
  period = period_of_files(["Loue a", "haue", "love HATH loved"], variants: variants)
  expect ["love", "have", "a", "loue"].map(word => period.count(word)) == [3, 2, 1, 0]
  expect period.pages.map(page => page.words()) == [[0, 2], [1], [0, 1, 0]]
  expect period.debuts == [0, 2, 1] and period.common_count(1) == 3
}
