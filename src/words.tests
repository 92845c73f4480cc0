import ./fixtures { line_endings }

fn words_of(text: Str) -> List<Text> { find_words(text).map(word => text[word.start..word.end]) }

test "punctuation and spaces separate words" {
  expect words_of("") == [] and words_of(" … ") == []
  expect words_of("A well-known fact—in 1850!") == ["A", "well", "known", "fact", "in", "1850"]
  expect words_of("\u{feff}один\u{a0}два") == ["один", "два"]
}

test "an apostrophe belongs to a word only between its letters" {
  expect words_of("'Don't,' l’été dogs' a''b") == ["Don't", "l’été", "dogs", "a", "b"]
}

test "accents and vowel signs stay with their word" {
  expect words_of("cafe\u{301}s हिन्दी \u{301}x") == ["cafe\u{301}s", "हिन्दी", "x"]
}

test "case and typography don't make a new word" {
  expect normal_form("The") == "the"
  expect normal_form("CAFE\u{301}") == "café"
  expect normal_form("Don’t") == "don't"
  expect normal_form("ﬁrſt") == "first"
  expect normal_form("broad\u{ad}cast") == "broadcast"
  expect normal_form("Maße") != normal_form("Masse")
}

test "no letter is lost or repeated" (text: Text) {
  letters = text.char_list().filter(c => unicode.is_letter(c))
  expect words_of(text).join("").char_list().filter(c => unicode.is_letter(c)) == letters
}

test "a soft hyphen or a zero-width joiner belongs to a word only inside it" {
  joiner = each("\u{ad}", "\u{200c}", "\u{200d}")
  expect words_of("{joiner}a{joiner}b{joiner} c") == ["a{joiner}b", "c"]
}

test "digits of any script make words" { expect words_of("١٨٥٠ a३") == ["١٨٥٠", "a३"] }

// Bengali writes "RAB" with a joiner before its virama. The part after that is "will go".
test "a zero-width joiner before a mark doesn't split a word" {
  expect words_of("র\u{200d}\u{9cd}যাব") == ["র\u{200d}\u{9cd}যাব"]
}

type Visible = letter | accented | digit | mark | apostrophe | curly_apostrophe | space | hyphen
type Invisible = soft_hyphen | non_joiner | joiner

test "invisible characters never split a word, join two, or begin or end one" (
  pieces: List<(Visible, List<Invisible>)>,
) {
  invisibles = ["\u{ad}", "\u{200c}", "\u{200d}"]
  var plain = "", sprinkled = ""
  for (visible, after) in pieces {
    shown = ["a", "é", "7", "\u{301}", "'", "’", " ", "-"][Int(visible)]
    plain.add(shown)
    sprinkled.add(shown + after.map(each => invisibles[Int(each)]).join(""))
  }

  var stripped = words_of(sprinkled)
  for edit word in stripped {
    expect not invisibles.any(each => word.starts_with(each) or word.ends_with(each))
    for each in invisibles { word = word.replace(each, "") }
  }

  expect stripped == words_of(plain)
}

test "every combining mark stays in its word" {
  for code in 0..0x1_0000 {
    c = Char.of(u32(code)) else continue
    if unicode.category(c).label.starts_with("M") { expect words_of("a{c}b") == ["a{c}b"] }
  }
}

test "of all short gaps after a soft hyphen, just one line break and its spaces join a word" {
  parts: List<Text> = ["", " ", "\t", "\n", "\r", "\u{2028}", "\u{2029}", "\u{a0}", "\u{c}", "-"]
  var gaps: List<Text> = [""]
  for _ in 0..4 { gaps = gaps.flat_map(gap => parts.map(part => gap + part)) }

  for gap in gaps[1..] {
    joins = line_endings.has(gap.trim_chars(ascii_set(" \t")))
    expected: List<Text> = if joins { ["mouse"] } else { ["mou", "se"] }
    expect words_of("Mou\u{ad}{gap}se").map(word => normal_form(word)) == expected
    expect words_of("Mou{gap}se") == ["Mou", "se"]
  }
}

test "a word only goes on to the next line if a letter or a digit comes next" {
  expect words_of("o'\u{ad}\nclock 18\u{ad}\n50") == ["o'\u{ad}\nclock", "18\u{ad}\n50"]
  expect words_of("a\u{ad}\n{each("'", "\u{301}", "(", "\u{ad}\n")}b\u{ad}\r\n") == ["a", "b"]
  expect words_of("a{each(" \u{ad}", "-\u{ad}", "\u{200d}")}\nb") == ["a", "b"]
}

test "invisible characters don't split a word where it's broken either" {
  joiner = each("\u{ad}", "\u{200c}", "\u{200d}")
  expect words_of("a{joiner}\u{ad}{joiner}\n{joiner}b").map(word => normal_form(word))
    == [normal_form("a{joiner.repeat(3)}b")]
}
