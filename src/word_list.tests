import ./fixtures { any_text, line_endings, period_of }
import ./words { find_words }

const breaks: List<Text> = line_endings + ["\u{2029}"]

test "a list's entries are normalized, and what isn't one is skipped" {
  lines = ["\u{feff}# to-day", "", " \t\u{c}", " Loue\tLOVE  ﬁrſt ", "#", "o’er ٢ e\u{301}"]
  expect parse("a", lines.join(each(breaks))) == [["loue", "love", "first"], ["o'er", "٢", "é"]]
  expect parse("a", "").is_empty() and parse("a", "\u{feff}").is_empty()
}

test "an entry that isn't exactly one word is refused, with its place" {
  entry =
    each("to-day", "Mr.", "'tis", "boys'", "#", "*", "a\u{a0}b", "\u{feff}a", "\u{301}", "a\u{0}")
  text = ["# spellings", "", "good {entry}", "to-morrow"].join(each(breaks))
  expect parse("list.txt", text) fails BadEntry { file: "list.txt", line: 3, entry }
}

test "in a list that has an LF, other breaks end a line but aren't counted" {
  expect parse("a", "a\rb\u{2028}c\r\nd") == [["a"], ["b"], ["c"], ["d"]]
  expect parse("a", "a\rb\u{2028}c\r\nd!") fails BadEntry { line: 2, .. }
}

test "any word of a corpus can be listed as it's written, on one line" (text: Text, seed: Int) {
  corpus = any_text(seed) + text
  period = period_of(corpus)
  for span in find_words(corpus) {
    entry = corpus[span.start..span.end].replace("\u{2028}", "").words().list().join("")
    expect parse("a", entry) is [[form]] and period.count(form) > 0
  }
}

test "an entry doesn't go on to the next line after a soft hyphen" {
  expect parse("a", "mou\u{ad}{each(breaks)}se") fails BadEntry {
    file: "a",
    line: 1,
    entry: "mou\u{ad}",
  }
}
