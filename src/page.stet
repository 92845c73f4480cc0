// A few dozen sentences, kept as numbered words and what little else it takes to restore their
// text.
part proofs/filler

import masks
import ./lexicon { Spelled, WordId }
import ./variants { Variants }
import ./words { Span, are_moved, finds_only_words, reads_as, spelling_at, words_from }

// A word's code is its number, or this if its number is as large or larger.
pub const escape: u16 = u16.max_value()

// The filler is the text, with marks that are never part of UTF-8 in place of most of its words.
const run_mark: u8 = 0xff   // The next byte counts heads in normal form, with one space between.
const skip_mark: u8 = 0xfe  // The next word is spelled out in the filler.
const edge_mark: u8 = 0xfd  // A sentence starts or ends.

// What a page was made from: a whole file, some of its sentences, and their words. `sizes` says how
// many of the `spans` are in each of the `sentences`. Only proofs keep it.
pub data Origin {
  text: Text,
  sentences: List<Span>,
  sizes: List<u8>,
  spans: List<Span>,
  variants: Variants,
}

pub spec fn Origin.start(self) -> Int { @sentences.first()?.start else 0 }

pub spec fn words_before(sizes: [u8], sentence: Int) -> Int {
  sizes[..sentence.clamp(0, sizes.size)].sum(size => Int(size))
}

pub spec fn Origin.words_of(self, sentence: Int) -> [Span] {
  @spans.slice(words_before(@sizes, sentence), words_before(@sizes, sentence + 1)) else []
}

// Each sentence has its own words inside it, and they're words of the file. It has no others.
pub spec fn Origin.is_divided(self) -> Bool {
  @sizes.size == @sentences.size
    and @spans.size == words_before(@sizes, @sizes.size)
    and (every span in @spans { words_from(@text, 0).has(span) })
    and (every index, sentence in @sentences { reads_as(@text, sentence, @words_of(index)) })
    and every index, sentence in @sentences {
      every at, span in @spans {
        if words_before(@sizes, index) <= at < words_before(@sizes, index + 1) {
          sentence.has(span)
        }
      }
    }
}

pub type Page {
  pub readonly sizes: List<u8>,   // the number of words in each sentence
  pub readonly codes: List<u16>,  // one for each word
  escaped: List<WordId>,
  filler: List<u8>,
  pub readonly ids: ProofOnly<List<WordId>>,  // the words that `codes` and `escaped` stand for
  pub readonly origin: ProofOnly<Origin>,
}
  claim @sizes == @origin.sizes
    and @sizes.size == @origin.sentences.size
    and @ids.size == @origin.spans.size
  claim @origin.is_divided()
  claim follow(@origin, @filler).is_valid and follow(@origin, @filler).edges == 2 * @sizes.size
  claim are_coded(@ids, @codes, @escaped)

// Each word's number is that of its head in `heads`.
pub spec fn Page.is_numbered_by(self, heads: [Text]) -> Bool {
  every at, span in @origin.spans {
    @ids.get(at) is some(id)
      and id < heads.size
      and heads[id].bytes == @origin.variants.word_at(@origin.text, span)
  }
}

// A word that's in normal form, where `is_head` marks that form, is spelled just as its head.
spec fn are_flagged(
  text: Str,
  spans: [Span],
  words: [Spelled],
  is_head: [Bool],
  variants: Variants,
) -> Bool {
  words.size == spans.size and every at, span in spans {
    span.start < span.end <= text.size
      and if words[at].is_normal and is_head.get(words[at].word) == true {
        variants.word_at(text, span) == spelling_at(text, span)
      }
  }
}

// Only such a word can be restored from its number, since a variant will get its head's.
inline fn is_spelled_as_head(spelled: Spelled, is_head: [Bool]) -> Bool {
  claim result == (spelled.is_normal and is_head.get(spelled.word) == true)

  spelled.is_normal & is_head[spelled.word]
}

spec fn are_coded(ids: [WordId], codes: [u16], escaped: [WordId]) -> Bool {
  codes.size == ids.size
    and (every at, id in ids { codes[at] == min(id, escape) })
    and escaped == ids.filter(id => id >= escape)
}

// Adds a sentence, which has the words from `skipped` on.
fn add_filler(
  edit filler: List<u8>,
  text: [u8],
  sentence: Span,
  skipped: Size,
  spans: [Span],
  words: [Spelled],
  is_head: [Bool],
  origin: ProofOnly<Origin>,
) {
  proved require text == origin.text.bytes
    and spans.is_prefix_of(origin.spans)
    and are_flagged(origin.text, spans, words, is_head, origin.variants)
  proved require skipped <= spans.size < skipped + edge_mark
  proved require follow(origin, filler)
    == cursor_at(sentence.start, skipped, follow(origin, filler).edges)
  claim follow(origin, filler)
    == cursor_at(sentence.end, spans.size, follow(origin, old filler).edges)

  spec edges = follow(origin, filler).edges
  var at = sentence.start, index = skipped
  while index < spans.size {
    invariant skipped <= index <= spans.size
      and follow(origin, filler) == cursor_at(at, index, edges)

    spec before = filler
    filler.extend(text[at..spans[index].start])
    proof adds_text(origin, before, at, spans[index].start, index, edges)
    first = index
    index += 1
    if not is_spelled_as_head(words[first], is_head) {
      filler.push(skip_mark)
      at = spans[first].start
      continue
    }

    at = spans[first].end
    while index < spans.size
        and is_spelled_as_head(words[index], is_head)
          & (spans[index].start == at + 1)
          & (text[at] == ' ') {
      invariant index <= spans.size and is_run(origin, first, index) and at == spans[index - 1].end

      at = spans[index].end
      index += 1
    }

    filler.push(run_mark)
    proof adds_byte(origin, filler, u8(index - first))
    filler.push(u8(index - first))
  }

  spec before = filler
  filler.extend(text[at..sentence.end])
  proof adds_text(origin, before, at, sentence.end, index, edges)
}

// `sizes` says how many of the `spans` and their `words` are in each of the `sentences`. The words
// are still numbered by their own forms, and `is_head` says which of those are heads.
pub fn Page.new(
  text: Str,
  sentences: [Span],
  sizes: [u8],
  spans: [Span],
  words: [Spelled],
  is_head: [Bool],
  variants: ProofOnly<Variants>,
) -> Page {
  require sizes.all(size => size < edge_mark)
  proved require Origin { text, sentences, sizes, spans, variants }.is_divided()
    and are_flagged(text, spans, words, is_head, variants)
  claim result.ids == words.map(spelled => spelled.word)
  claim identical(result.origin, Origin { text, sentences, sizes, spans, variants })

  origin: ProofOnly<Origin> = proof_only(Origin { text, sentences, sizes, spans, variants })
  var filler = List<u8>(), first: Size = 0
  filler.reserve(spans.size)
  for index, sentence in sentences {
    invariant first == words_before(sizes, index)
    invariant follow(origin, filler) == cursor_at(
      if index == 0 { origin.start() } else { sentences[index - 1].end },
      first,
      2 * index,
    )

    if index > 0 {
      spec before = filler
      filler.extend(text.bytes[sentences[index - 1].end..sentence.start])
      proof adds_text(origin, before, sentences[index - 1].end, sentence.start, first, 2 * index)
    }

    end = first + sizes[index]
    filler.push(edge_mark)
    add_filler(edit filler, text, sentence, first, spans[..end], words[..end], is_head, origin)
    filler.push(edge_mark)
    first = end
  }

  filler.shrink_to_fit()
  var codes = List.filled(words.size, escape)
  escaped = encode(words.map(spelled => spelled.word), edit codes)
  Page {
    sizes,
    codes,
    escaped,
    filler,
    ids: proof_only(words.map(spelled => spelled.word)),
    origin,
  }
}

// Returns the words that don't fit in their codes.
fn encode(take words: List<WordId>, edit codes: [u16]) -> List<WordId> {
  proved require codes.size == words.size
  claim are_coded(words, codes, result)

  spec ids = words
  var count: Size = 0
  for index, edit code in codes {
    // The escaped words are gathered at the front, over those that have been read.
    invariant count <= index and words[..count] == ids[..index].filter(id => id >= escape)

    word = words[index]
    code = u16(min(word, u32(escape)))
    words[count] = word
    count += Int(word >= escape)
  }

  words[..count]
}

spec fn escapes_before(codes: [u16], end: Int) -> Int {
  require 0 <= end <= codes.size

  codes[..end].count(code => code == escape)
}

// The nth escape stands for the nth escaped word.
proof fn finds_escaped(ids: [WordId], codes: [u16], escaped: [WordId], at: Int) {
  require are_coded(ids, codes, escaped), 0 <= at <= ids.size
  decreases at
  claim escapes_before(codes, at) == ids[..at].filter(id => id >= escape).size
  claim if at < ids.size and codes[at] == escape {
    escaped.get(escapes_before(codes, at)) == ids[at]
  }

  if at > 0 { finds_escaped(ids, codes, escaped, at - 1) }
}

pub fn Page.words(self) -> List<WordId> {
  claim result == @ids

  var words = @codes.map(code => WordId(code)), at: Size = 0
  for index, word in @escaped {
    invariant words.size == @ids.size and at <= words.size and index == escapes_before(@codes, at)
    invariant every i, id in @ids {
      words[i] == if i < at { id } else { WordId(@codes[i]) }
    }

    at += @codes[at..].find_unit_or_end(escape) + 1
    proof finds_escaped(@ids, @codes, @escaped, at - 1)
    words[at - 1] = word
  }

  prove every i in at..@ids.size { @codes[i] != escape } by {
    finds_escaped(@ids, @codes, @escaped, i)
  }

  words
}

// The word at `index`, if its number is below `limit`.
pub fn Page.word_below(self, index: Size, limit: Size) -> WordId? {
  claim index < @ids.size and result == if @ids[index] < limit { some(@ids[index]) } else { none }

  code = @codes[index]
  if code >= limit { return none }
  if code != escape { return WordId(code) }
  proof finds_escaped(@ids, @codes, @escaped, index)
  word = @escaped[@codes[..index].count(earlier => earlier == escape)]
  if word < limit { word } else { none }
}

pub fn Page.renumber(edit self, numbers: [WordId]) {
  claim identical(@origin, old @origin)
  claim @ids.size == (old @ids).size and every at, id in old @ids { numbers.get(id) == @ids[at] }

  words = @words().map(word => numbers[word])
  @ids = proof_only(words)
  @escaped = encode(words, edit @codes)
}

spec fn Page.cursor(self, at: Int) -> Cursor {
  follow(@origin, @filler[..at.clamp(0, @filler.size)])
}

// `piece` is the part of the file from `from` up to `to`. An empty one may be anywhere.
pub spec fn is_piece(piece: [u8], text: [u8], from: Int, to: Int) -> Bool {
  piece.size == to - from and every at, byte in piece { text.get(from + at) == byte }
}

// Adds the `count` words from `first` on. `escapes` counts the escaped words that have been passed.
inline fn Page.add_run(
  self,
  edit text: List<u8>,
  first: Size,
  count: u8,
  edit escapes: Size,
  heads: [Text],
) {
  proved require @is_numbered_by(heads) and is_run(@origin, first, first + count)
  proved require escapes == escapes_before(@codes, first)
  claim escapes == escapes_before(@codes, first + count)
  claim @origin.spans[first].start < @origin.spans[first + count - 1].end
  claim text
    == old text
      + @origin.text.bytes[@origin.spans[first].start..@origin.spans[first + count - 1].end]

  spec spans = @origin.spans
  for index, code in @codes[first..first + count] {
    invariant escapes == escapes_before(@codes, first + index)
    invariant index == 0 or spans[first].start < spans[first + index - 1].end
    invariant text
      == if index == 0 {
        old text
      } else {
        old text + @origin.text.bytes[spans[first].start..spans[first + index - 1].end]
      }

    proof finds_escaped(@ids, @codes, @escaped, first + index)
    if index > 0 { text.push(' ') }
    word = if code == escape { @escaped[escapes] } else { WordId(code) }
    text.extend(heads[word])
    escapes += Int(code == escape)
  }
}

// The text for the filler from `from` up to `to`, which starts after `skipped` words.
fn Page.restore(self, from: Size, to: Size, skipped: Size, heads: [Text]) -> Text {
  proved require @is_numbered_by(heads)
    and from <= to <= @filler.size
    and @cursor(from).word == skipped
  proved require not @cursor(from).is_after_mark and not @cursor(to).is_after_mark
  claim is_piece(result.bytes, @origin.text, @cursor(from).offset, @cursor(to).offset)

  var text = List<u8>(), at = from, next = skipped
  var escapes: Size = @codes[..skipped].count(code => code == escape)
  while at < to {
    invariant at <= to and not @cursor(at).is_after_mark and next == @cursor(at).word
    invariant is_piece(text, @origin.text, @cursor(from).offset, @cursor(at).offset)

    proof takes_step(@origin, @filler, at)
    byte = @filler[at]
    at += 1
    if byte == run_mark {
      proof takes_step(@origin, @filler, at)
      @add_run(edit text, next, @filler[at], edit escapes, heads)
      next += @filler[at]
      at += 1
    } else if byte == skip_mark {
      escapes += Int(@codes[next] == escape)
      next += 1
    } else if byte != edge_mark {
      text.push(byte)
    }
  }

  text.into_text() else panic("a page is made from whole characters")
}

// Where the edge mark that has `count` others before it is.
simd fn find_edge(filler: [u8], count: Size) -> Size {
  proved require count < count_edges(filler)
  claim result < filler.size
    and filler[result] == edge_mark
    and count_edges(filler[..result]) == count

  var at: Size = 0, left = count
  while at + 64 <= filler.size {
    invariant at <= filler.size and count_edges(filler[..at]) + left == count

    block = filler[at..at + 64]
    mask = masks.bitmask_x64(k => block[k] == edge_mark)
    proof counts_bits(mask, block)
    if mask.count_ones() > left { break }
    (at, left) = (at + 64, left - mask.count_ones())
  }

  for passed in 0..left {
    invariant at <= filler.size and count_edges(filler[..at]) + left - passed == count

    at = next_edge(filler, at) + 1
  }

  next_edge(filler, at)
}

inline fn next_edge(filler: [u8], from: Size) -> Size {
  proved require from <= filler.size and count_edges(filler[..from]) < count_edges(filler)
  claim from <= result < filler.size and filler[result] == edge_mark
  claim count_edges(filler[..result]) == count_edges(filler[..from])

  at = from + filler[from..].find_or_end(edge_mark)
  at
}

// Where a sentence starts in the filler.
fn Page.start_of(self, sentence: Size) -> Size {
  proved require sentence < @sizes.size
  claim result <= @filler.size
  claim @cursor(result) == cursor_at(
    @origin.sentences[sentence].start,
    words_before(@sizes, sentence),
    2 * sentence + 1,
  )

  proof counts_edges(@origin, @filler, @filler.size)
  at = find_edge(@filler, 2 * sentence)
  proof takes_step(@origin, @filler, at)
  at + 1
}

// `heads` has each word's spelling, by its number.
pub fn Page.text_of(self, sentence: Size, heads: [Text]) -> Text {
  require sentence < @sizes.size
  proved require @is_numbered_by(heads)
  claim is_piece(
    result.bytes,
    @origin.text,
    @origin.sentences[sentence].start,
    @origin.sentences[sentence].end,
  )

  start = @start_of(sentence)
  proof counts_edges(@origin, @filler, @filler.size)
  end = next_edge(@filler, start)
  proof takes_step(@origin, @filler, end)
  @restore(start, end, @sizes[..sentence].sum(size => Int(size)), heads)
}

// A sentence's words can be found again in its `text`.
pub proof fn has_own_words(origin: Origin, sentence: Size, text: Str) {
  require origin.is_divided(), sentence < origin.sizes.size, origin.sizes[sentence] > 0
  require is_piece(
    text,
    origin.text,
    origin.sentences[sentence].start,
    origin.sentences[sentence].end,
  )
  claim origin.words_of(sentence).size == origin.sizes[sentence]
  claim origin.sentences[sentence].end <= origin.text.size
  claim are_moved(words_from(text, 0), origin.sentences[sentence].start, origin.words_of(sentence))

  source = origin.sentences[sentence]
  finds_only_words(origin.text, 0)
  prove source.has(origin.spans[words_before(origin.sizes, sentence)])
  prove text.size > 0
  prove origin.text.bytes[source.start..source.end] == text.bytes
  utf8_match(origin.text, text, source.start)
}

// All the text from the start of the page's first sentence to the start of this one.
pub fn Page.text_before(self, sentence: Size, heads: [Text]) -> Text {
  require sentence < @sizes.size
  proved require @is_numbered_by(heads)
  claim is_piece(result.bytes, @origin.text, @origin.start(), @origin.sentences[sentence].start)

  @restore(0, @start_of(sentence), 0, heads)
}
