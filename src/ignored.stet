// Which words are left out of the comparison.
import unicode
import ./variants { Variants }

pub type Ignored { heads: Set<Text>, has_numbers: Bool }

pub fn Ignored.nothing() -> Ignored { Ignored { heads: Set(), has_numbers: false } }

pub fn Ignored.new(listed: [Text], has_numbers: Bool, variants: Variants) -> Ignored {
  // Listing any form of a word ignores that word, and no other.
  claim every word: Text {
    result.has(word)
      == (has_numbers and is_number(word)
        or any form in listed { variants.word_of(form) == word.bytes })
  }

  var heads = Set<Text>()
  for form in listed { heads.add(variants.head(form)) }
  Ignored { heads, has_numbers }
}

fn is_number(word: Str) -> Bool {
  not word.is_empty() and word.chars.all(c => unicode.is_digit(c))
}

// `word` is a head.
pub fn Ignored.has(self, word: Str) -> Bool { @heads.has(word) or @has_numbers and is_number(word) }
