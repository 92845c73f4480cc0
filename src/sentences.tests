fn split(text: Str, layout: Layout = :prose) -> List<Text> {
  var found = List<Text>()
  each_sentence(text, layout, (span, _) => found.push(text[span.start..span.end]))
  found
}

test "a sentence keeps its own punctuation and quotes" {
  expect split("\u{feff} “Go home!” (He went.)  Why? No idea\n")
    == ["“Go home!”", "(He went.)", "Why?", "No idea"]
  expect split("") == [] and split("?!") == []
}

test "titles, initials and decimals don't end a sentence" {
  expect split("Mr. J. Smith paid 3.50, e.g. for tea, etc., today. So did I. Good.")
    == ["Mr. J. Smith paid 3.50, e.g. for tea, etc., today.", "So did I.", "Good."]
}

test "in prose, a blank line ends a sentence and a line break doesn't" {
  expect split("Title\r\n \r\nOne long\r\nline.") == ["Title", "One long\r\nline."]
}

test "a corpus may have a sentence on each line" {
  expect split("one two\nthree\r\nfour", :lines) == ["one two", "three", "four"]
}

test "text without punctuation is cut into pieces" {
  expect split("la ".repeat(450)).map(piece => piece.words().count()) == [200, 200, 50]
}

test "every word is inside exactly one sentence" (text: Text, layout: Layout) {
  var at: Size = 0, previous_end: Size = 0
  each_sentence(text, layout, (sentence, spans) => {
    expect previous_end <= sentence.start and not spans.is_empty()
    previous_end = sentence.end
    for word in spans {
      expect next_word(text, at) == word
      expect sentence.start <= word.start and word.end <= sentence.end
      at = word.end
    }
  })

  expect next_word(text, at) is none
}
