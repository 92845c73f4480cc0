// All the texts of one period, as a stream of numbered words.
import ./lexicon { Lexicon }
import ./sentences { Layout, each_sentence }
import ./words { Span }

// Each period numbers its own words, in the order that it meets them.
pub type WordId = u32 where it < 1 << 31

// One use of a word. It's packed so that a window around it is usually in one cache line.
pub type Token { bits: u32 }

fn Token.new(word: WordId, starts_sentence: Bool) -> Token {
  claim result.word() == word and result.starts_sentence() == starts_sentence

  Token { bits: word * 2 + if starts_sentence { 1 } else { 0 } }
}

pub fn Token.word(self) -> WordId { @bits / 2 }
pub fn Token.starts_sentence(self) -> Bool { @bits % 2 == 1 }

pub type Stream { pub readonly tokens: List<Token> = [], pub readonly counts: List<Size> = [] }
  // A word's count is exactly the number of its tokens, and every token has a count.
  claim every word in 0..@counts.size {
    @counts[word] == @tokens.count(token => token.word() == word)
  }
  claim every token in @tokens { token.word() < @counts.size }

// A word that's new has to take the next number.
fn Stream.push(edit self, token: Token) {
  require token.word() <= @counts.size
  claim @tokens == old @tokens + [token]

  if token.word() == @counts.size { @counts.push(0) }
  @counts[token.word()] += 1
  @tokens.push(token)
}

pub data Document { name: Text, text: Text }
pub data Sentence { document: Size, span: Span, line: Size, first_token: Size, word_count: Size }

pub type Period {
  pub readonly documents: List<Document>,
  pub readonly sentences: List<Sentence>,
  pub readonly stream: Stream,
  pub readonly ids: Map<Text, WordId>,  // by normal form
}

pub fn Period.new(take documents: List<Document>, layout: Layout) -> Period {
  claim result.documents == old documents

  var lexicon = Lexicon(), stream = Stream {}, found = List<Sentence>()
  for index, document in documents {
    text = document.text[..]
    var line: Size = 1, counted_to: Size = 0
    each_sentence(text, layout, (span, spans) => {
      line += text[counted_to..span.start].count("\n")
      counted_to = span.start
      first_token = stream.tokens.size
      found.push(Sentence { document: index, span, line, first_token, word_count: spans.size })
      for at, word in lexicon.number_all(text, spans) { stream.push(Token(word.word, at == 0)) }
    })
  }

  Period {
    documents,
    sentences: found,
    stream,
    ids: Map.of_pairs(List.filled_by(lexicon.forms.size, id => (lexicon.forms[id], WordId(id)))),
  }
}

pub fn Period.count(self, word: Str) -> Size {
  claim result == match @ids.get(word) {
    some(id) => @stream.tokens.count(token => token.word() == id)
    none => 0
  }

  if @ids.get(word) is some(id) { @stream.counts[id] } else { 0 }
}

// The index of the sentence that has the token at `position`.
pub fn Period.sentence_at(self, position: Size) -> Size {
  @sentences.partition_point(sentence => sentence.first_token <= position) - 1
}
