import random
import ./fixtures { any_text, each_sentence, line_endings }

fn split(text: Str, layout: Layout = :prose) -> List<Text> {
  var found = List<Text>()
  each_sentence(text, layout, (span, _) => found.push(text[span.start..span.end]))
  found
}

test "a sentence keeps its own punctuation and quotes" {
  expect split("\u{feff} “Go home!” (He went.)  Why? No idea\n")
    == ["“Go home!”", "(He went.)", "Why?", "No idea"]
  expect split("") == [] and split("?!") == []
}

test "titles, initials and decimals don't end a sentence" {
  expect split("Mr. J. Smith paid 3.50, e.g. for tea, etc., today. So did I. Good.")
    == ["Mr. J. Smith paid 3.50, e.g. for tea, etc., today.", "So did I.", "Good."]
}

test "in prose, a blank line ends a sentence and a line break doesn't" {
  expect split("Title\r\n \r\nOne long\r\nline.") == ["Title", "One long\r\nline."]
}

test "a corpus may have a sentence on each line" {
  expect split("one two\nthree\r\nfour", :lines) == ["one two", "three", "four"]
}

test "text without punctuation is cut into pieces" {
  expect split("la ".repeat(450)).map(piece => piece.words().count()) == [200, 200, 50]
}

const samples: List<Text> = ["Go.", "“Go home!”", "— Été?", "¿Y tú?", "(1) Mr. Li, 3.5…", "* Item."]

const blanks: List<Text> = [
  " ",
  "\n",
  "\r\n",
  "\t",
  "\u{b}",
  "\u{85}",
  "\u{a0}",
  "\u{2029}",
  "\u{3000}",
]

// These have no words, and each ends as a sentence would.
const asides: List<Text> = [
  "* * *\n\n",
  ". ",
  "?!” ",
  "\u{1a}\r\n \r\n",
  "*\r\u{2028}",
  "§\u{2029}",
  "\u{feff}",
]

test "the sentences are those that were written, whatever is put between them" (
  seed: Int,
  layout: Layout,
) {
  var rng = random.new(seed), text = "", written = List<Text>()
  for _ in 0..rng.below(20) {
    match rng.below(4) {
      0 => text.add(asides[rng.below(asides.size)])
      1 => text.add(if layout is :lines { "---\n" } else { "" })
      else => {
        written.push(samples[rng.below(samples.size)])
        text.add(written[written.size - 1])
      }
    }

    text.add(blanks[rng.below(blanks.size)])
  }

  // The last one needs no stop.
  ending = blanks[rng.below(blanks.size)]
  expect split("{text}The end{ending}", layout) == written + ["The end"]
}

test "every word is inside exactly one sentence" (text: Text, layout: Layout) {
  var at: Size = 0, previous_end: Size = 0
  each_sentence(text, layout, (sentence, spans) => {
    expect previous_end <= sentence.start and not spans.is_empty()
    previous_end = sentence.end
    for word in spans {
      expect next_word(text, at) == word
      expect sentence.start <= word.start and word.end <= sentence.end
      at = word.end
    }
  })

  expect next_word(text, at) is none
}

fn plain_each_sentence(text: Str, layout: Layout, handle: fn(Span, [Span])) {
  var found = List<Span>(), start: Size = 0, next = next_word(text, 0)
  while next is some(word) {
    found.push(word)
    next = next_word(text, word.end)
    gap = text[word.end..(next?.start else text.size)]
    kept = if find_break(text[word.start..word.end], gap, layout) is some(size) {
      size
    } else if next is none or found.size == max_sentence_words {
      gap.size
    } else {
      continue
    }

    words = Span { start: found[0].start, end: word.end }
    handle(trimmed(text, start, words, word.end + kept, layout), found)
    start = word.end + kept
    found.clear()
  }
}

fn expect_plain_sentences(text: Str, layout: Layout) {
  var found = List<(Span, List<Span>)>(), expected = List<(Span, List<Span>)>()
  each_sentence(text, layout, (span, spans) => found.push((span, spans)))
  plain_each_sentence(text, layout, (span, spans) => expected.push((span, spans)))
  expect found == expected
}

test "sentences and words match the plain version" (text: Text, seed: Int, layout: Layout) {
  expect_plain_sentences(text + any_text(seed), layout)
}

test "anything may follow plain words, at any place in a block" {
  for size in 1..70 {
    for next in [" ", "  ", ". ", "'s ", "é ", " é", " \u{301}", "@", "[", "`", "\{", "/", ":"] {
      expect_plain_sentences("A {"z".repeat(size)}{next}{"Z0 9a ".repeat(12)}", :prose)
    }
  }

  expect_plain_sentences("a ".repeat(each(199, 200, 201, 450)), :prose)
}

test "any mix of line breaks ends a sentence by the same rules" (seed: Int, layout: Layout) {
  breaks = line_endings + ["\u{2029}"]
  spaces: List<Text> = [" ", "\t", "\u{b}", "\u{c}", "\u{85}", "\u{a0}"]
  var rng = random.new(seed), gap = "", count = 0
  for _ in 0..=rng.below(4) {
    if rng.chance(0.5) {
      gap.add(spaces[rng.below(spaces.size)])
    } else {
      ending = breaks[rng.below(breaks.size)]
      if not (gap.ends_with("\r") and ending == "\n") { count += 1 }
      gap.add(ending)
    }
  }

  ends = gap.contains("\u{2029}") or count >= if layout is :lines { 1 } else { 2 }
  expected: List<Text> = if ends { ["one", "two"] } else { ["one{gap}two"] }
  expect split("one{gap}two", layout) == expected
}
