// A few dozen sentences, kept as numbered words and what little else it takes to restore their
// text.
import masks
import ./lexicon { Spelled, WordId }
import ./words { Span }

// A word's code is its number, or this if its number is as large or larger.
pub const escape: u16 = u16.max_value()

// The filler is the text, with marks that are never part of UTF-8 in place of most of its words.
const run_mark: u8 = 0xff   // The next byte counts words in normal form, with one space between.
const skip_mark: u8 = 0xfe  // The next word is spelled out in the filler.
const edge_mark: u8 = 0xfd  // A sentence starts or ends.

pub type Page {
  pub readonly sizes: List<u8>,   // the number of words in each sentence
  pub readonly codes: List<u16>,  // one for each word
  escaped: List<WordId>,
  filler: List<u8>,
  pub readonly ids: ProofOnly<List<WordId>>,  // the words that `codes` and `escaped` stand for
}
  claim are_coded(@ids, @codes, @escaped)

spec fn are_coded(ids: [WordId], codes: [u16], escaped: [WordId]) -> Bool {
  codes.size == ids.size
    and (every at, id in ids { codes[at] == min(id, escape) })
    and escaped == ids.filter(id => id >= escape)
}

fn add_filler(edit filler: List<u8>, text: [u8], sentence: Span, spans: [Span], words: [Spelled]) {
  var at = sentence.start, index: Size = 0
  while index < spans.size {
    filler.extend(text[at..spans[index].start])
    first = index
    index += 1
    if not words[first].is_normal {
      filler.push(skip_mark)
      at = spans[first].start
      continue
    }

    at = spans[first].end
    while index < spans.size
        and words[index].is_normal & (spans[index].start == at + 1) & (text[at] == ' ') {
      at = spans[index].end
      index += 1
    }

    filler.push(run_mark)
    filler.push(u8(index - first))
  }

  filler.extend(text[at..sentence.end])
}

// `sizes` says how many of the `spans` and their `words` are in each of the `sentences`.
pub fn Page.new(
  text: Str,
  sentences: [Span],
  sizes: [u8],
  spans: [Span],
  words: [Spelled],
) -> Page {
  require sizes.all(size => size < edge_mark)
  claim result.ids == words.map(spelled => spelled.word)

  var filler = List<u8>(), first: Size = 0
  filler.reserve(spans.size)
  for index, sentence in sentences {
    if index > 0 {
      filler.extend(text.bytes[sentences[index - 1].end..sentence.start])
    }

    end = first + sizes[index]
    filler.push(edge_mark)
    add_filler(edit filler, text, sentence, spans[first..end], words[first..end])
    filler.push(edge_mark)
    first = end
  }

  filler.shrink_to_fit()
  var codes = List.filled(words.size, escape)
  escaped = encode(words.map(spelled => spelled.word), edit codes)
  Page { sizes, codes, escaped, filler, ids: proof_only(words.map(spelled => spelled.word)) }
}

// Returns the words that don't fit in their codes.
fn encode(take words: List<WordId>, edit codes: [u16]) -> List<WordId> {
  proved require codes.size == words.size
  claim are_coded(words, codes, result)

  spec ids = words
  var count: Size = 0
  for index, edit code in codes {
    invariant count <= index and words.size == ids.size
    invariant every at in index..ids.size { words[at] == ids[at] }
    invariant every at in 0..index { codes[at] == min(ids[at], escape) }
    invariant words[..count] == ids[..index].filter(id => id >= escape)

    word = words[index]
    code = u16(min(word, u32(escape)))
    words[count] = word
    count += Int(word >= escape)
  }

  words[..count]
}

spec fn escapes_before(codes: [u16], end: Int) -> Int {
  require 0 <= end <= codes.size

  codes[..end].count(code => code == escape)
}

// The nth escape stands for the nth escaped word.
proof fn finds_escaped(ids: [WordId], codes: [u16], escaped: [WordId], at: Int) {
  require are_coded(ids, codes, escaped), 0 <= at <= ids.size
  decreases at
  claim escapes_before(codes, at) == ids[..at].filter(id => id >= escape).size
  claim if at < ids.size and codes[at] == escape {
    escaped.get(escapes_before(codes, at)) == ids[at]
  }

  if at > 0 { finds_escaped(ids, codes, escaped, at - 1) }
  prove escaped == ids[..at].filter(id => id >= escape) + ids[at..].filter(id => id >= escape) by {
    prove ids == ids[..at] + ids[at..]
  }
}

pub fn Page.words(self) -> List<WordId> {
  claim result == @ids

  var words = @codes.map(code => WordId(code)), at: Size = 0
  for index, word in @escaped {
    invariant words.size == @ids.size and at <= words.size and index == escapes_before(@codes, at)
    invariant every i, id in @ids {
      words[i] == if i < at { id } else { WordId(@codes[i]) }
    }

    spec from = at
    at += @codes[at..].find_unit_or_end(escape) + 1
    prove every i in from..at - 1 { @codes[i] != escape }
    prove escapes_before(@codes, at - 1) == index by { skips_plain_codes(@codes, from, at - 1) }
    proof finds_escaped(@ids, @codes, @escaped, at - 1)
    words[at - 1] = word
  }

  prove every i in at..@ids.size { @codes[i] != escape } by {
    finds_escaped(@ids, @codes, @escaped, i)
    prove escapes_before(@codes, at) <= escapes_before(@codes, i)
  }

  words
}

proof fn skips_plain_codes(codes: [u16], from: Int, to: Int) {
  require 0 <= from <= to <= codes.size, every i in from..to { codes[i] != escape }
  decreases to - from
  claim escapes_before(codes, to) == escapes_before(codes, from)

  if from < to { skips_plain_codes(codes, from, to - 1) }
}

// The word at `index`, if its number is below `limit`.
pub fn Page.word_below(self, index: Size, limit: Size) -> WordId? {
  claim index < @ids.size and result == if @ids[index] < limit { some(@ids[index]) } else { none }

  code = @codes[index]
  if code >= limit { return none }
  if code != escape { return WordId(code) }
  proof finds_escaped(@ids, @codes, @escaped, index)
  word = @escaped[@codes[..index].count(earlier => earlier == escape)]
  if word < limit { word } else { none }
}

pub fn Page.renumber(edit self, numbers: [WordId]) {
  claim @ids.size == (old @ids).size and every at, id in old @ids { numbers.get(id) == @ids[at] }

  words = @words().map(word => numbers[word])
  @ids = proof_only(words)
  @escaped = encode(words, edit @codes)
}

// The text for a piece of the filler, which starts after `skipped` words.
fn Page.restore(self, filler: [u8], skipped: Size, forms: [Text]) -> Text {
  var text = List<u8>(), at: Size = 0, next = skipped
  var escapes = @codes[..skipped].count(code => code == escape)
  while at < filler.size {
    byte = filler[at]
    at += 1
    if byte == run_mark {
      for index, code in @codes[next..next + filler[at]] {
        if index > 0 { text.push(' ') }
        text.extend(forms[if code == escape { @escaped[escapes] } else { WordId(code) }])
        escapes += Int(code == escape)
      }

      next += filler[at]
      at += 1
    } else if byte == skip_mark {
      escapes += Int(@codes[next] == escape)
      next += 1
    } else if byte != edge_mark {
      text.push(byte)
    }
  }

  text.into_text() else panic("a page is made from whole characters")
}

// Where a sentence starts in the filler.
simd fn Page.start_of(self, sentence: Size) -> Size {
  var at: Size = 0
  var marks = 2 * sentence + 1
  while at + 64 <= @filler.size {
    block = @filler[at..at + 64]
    count = masks.bitmask_x64(k => block[k] == edge_mark).count_ones()
    if count >= marks { break }
    (at, marks) = (at + 64, marks - count)
  }

  for _ in 0..marks { at += @filler[at..].find_or_end(edge_mark) + 1 }
  at
}

// `forms` has each word's normal form.
pub fn Page.text_of(self, sentence: Size, forms: [Text]) -> Text {
  (filler, _) = @filler[@start_of(sentence)..].cut(edge_mark)
  @restore(filler, @sizes[..sentence].sum(size => Int(size)), forms)
}

// All the text from the start of the page's first sentence to the start of this one.
pub fn Page.text_before(self, sentence: Size, forms: [Text]) -> Text {
  @restore(@filler[..@start_of(sentence)], 0, forms)
}
