import ./fixtures { any_text, each_sentence }
import ./lexicon { Lexicon }
import ./sentences { Layout }

// Makes one page of the whole text, and checks it before and after its words are renumbered.
fn expect_round_trip(text: Str, layout: Layout, take lexicon: Lexicon) {
  var sentences = List<Span>(), sizes = List<u8>(), spans = List<Span>()
  each_sentence(text, layout, (sentence, found) => {
    sentences.push(sentence)
    sizes.push(u8(found.size))
    spans.extend(found)
  })

  words = lexicon.number_all(text, spans)
  is_head = List.filled(lexicon.forms.size, true)
  var page = Page(text, sentences, sizes, spans, words, is_head, proof_only(Variants()))
  var forms = copy lexicon.forms
  for _ in 0..2 {
    expect page.words().map(word => forms[word])
      == words.map(spelled => lexicon.forms[spelled.word])
    for index, word in page.words() {
      expect page.word_below(index, word) is none and page.word_below(index, word + 1) == word
    }

    for index, sentence in sentences {
      expect page.text_of(index, forms) == text[sentence.start..sentence.end]
      expect page.text_before(index, forms) == text[sentences[0].start..sentence.start]
    }

    page.renumber(List.filled_by(forms.size, word => WordId(forms.size - 1 - word)))
    forms.reverse()
  }
}

test "a page gives back its words, and its text byte for byte" (
  text: Text,
  seed: Int,
  layout: Layout,
) {
  expect_round_trip(any_text(seed) + text, layout, Lexicon())
}

test "so it does when some words' numbers don't fit in a code" {
  var lexicon = Lexicon()
  for word in 0..escape - 3 { _ = lexicon.number("w{word}") }
  expect_round_trip("a b c D e w0 w1. F w2 d, g E a. {any_text(1)}", :prose, lexicon)
}
