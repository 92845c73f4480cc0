// Divides a text into sentences, by looking at the gap between each word and the next.
import masks
import unicode
import ./line_breaks { ends_line, paragraph_separator }
import ./words {
  Span, cuts_between_words, end_of_word, finds_words_in_order, first_word, is_plain_letter,
  is_plain_word, is_word, next_word, reads_as, skips_gap, soft_hyphen, starts_at,
  starts_with_plain_letter, unbroken, word_end, words_from,
}

// In prose a line break is only a space. Many prepared corpora have a sentence on each line
// instead.
pub type Layout = prose | lines

// Text without punctuation is cut after this many words, so that it can still be quoted.
pub const max_sentence_words = 200

const titles: List<Text> = ["Mr", "Mrs", "Ms", "Messrs", "Dr", "St", "Prof", "Rev", "Capt", "Col"]

// Whether a period after this word probably marks an abbreviation, as in "Mr." or "e.g.".
fn is_abbreviation(word: Str) -> Bool {
  if word.size == 1 { return word[0].is_letter() and word != "I" }
  titles.has(word) or word.contains(soft_hyphen) and titles.has(unbroken(word))
}

// If a sentence ends in the gap after `word`, returns how many of the gap's bytes it keeps.
fn find_break(word: Str, gap: Str, layout: Layout) -> Size? {
  claim if result is some(kept) { kept <= gap.size }

  if gap == " " { return none }

  var at: Size = 0, has_stop = false, is_blank_line = false
  for c in gap.chars {
    if c.is_space() {
      if has_stop or c == paragraph_separator { return at }
      if ends_line(c, gap, at) {
        if is_blank_line or layout is :lines { return at }
        is_blank_line = true
      }
    } else {
      is_blank_line = false
      match c {
        '.' => has_stop = at > 0 or not is_abbreviation(word)
        '!' | '?' | '…' | '؟' | '۔' | '।' | '。' | '！' | '？' => has_stop = true
        ',' | ';' | ':' => has_stop = false
        else => {}
      }
    }

    at += c.utf8_size()
  }

  none
}

// A byte order mark may be anywhere in files that were joined.
fn is_blank(c: Char) -> Bool { c.is_space() or c == '\u{feff}' }

// What a sentence takes from the gap before its first word, such as an opening quote. The gap may
// have breaks of its own, as a row of stars does, and all before the last is left out.
fn opening(gap: Str, layout: Layout) -> Str {
  claim result.size <= gap.size

  var rest = gap
  loop {
    rest = unicode.split_prefix_where(rest, c => is_blank(c)).1
    skipped = find_break("", rest, layout) else return rest
    rest = rest[skipped..]
  }
}

// The sentence that has these `words`, and is somewhere between `start` and `end`.
fn trimmed(text: Str, start: Size, words: Span, end: Size, layout: Layout) -> Span {
  claim start <= result.start <= words.start and words.end <= result.end <= end

  closing = unicode.split_suffix_where(text[words.end..end], c => is_blank(c)).0
  Span {
    start: words.start - opening(text[start..words.start], layout).size,
    end: words.end + closing.size,
  }
}

// Starting with the word at `from`, adds ASCII words that only have one space before the next, as
// most do. Returns where the first word that it didn't add starts.
simd fn add_plain_words(text: Str, from: Size, edit found: List<Span>) -> Size {
  proved require starts_at(text, from)
  claim starts_at(text, result)
  claim found + words_from(text, result) == old found + words_from(text, from)

  var start = from
  while start + 64 <= text.size and found.size + 32 < max_sentence_words {
    base = start
    block = text.bytes[base..base + 64]
    letters = masks.bitmask_x64(k => ((block[k] | 0x20) -% 'a' < 26) | (block[k] -% '0' < 10))
    spaces = masks.bitmask_x64(k => block[k] == ' ')
    gaps = spaces & (letters <<% 1) & (letters >> 1)
    others = ~(letters | gaps)
    var ends = gaps & (others -% 1)
    if ends == 0 { break }
    prove every k in 0..64 { has_bit(letters, k) == is_plain_letter(text[base + k]) }
    while ends != 0 {
      invariant found + words_from(text, start) == old found + words_from(text, from)
      invariant base <= start and (start == base or has_bit(letters, start - base))
      invariant every k in 0..64 {
        has_bit(ends, k) == (has_bit(plain_gaps(letters, spaces), k) and k >= start - base)
      }

      end = base + masks.first_set_bit(ends)
      proof has_plain_gap(letters, spaces, end - base, 0)
      prove every at in start..end { is_plain_letter(text[at]) } by {
        has_plain_gap(letters, spaces, end - base, at - base)
      }

      proof is_plain_word(text, start, end)
      proof starts_with_plain_letter(text, end + 1)
      found.push(Span { start, end })
      start = end + 1
      ends = masks.clear_first_set_bit(ends)
    }

    // The last byte may turn out to be a plain gap in the next block.
    if others <<% 1 != 0 { break }
  }

  start
}

// Reads a text's sentences in order. Every word is in exactly one of them.
pub type Splitter { pub readonly text: Str, layout: Layout, start: Size, next_word: Span? }
  claim if @next_word is some(word) {
    @start <= word.start
      and starts_at(@text, word.start)
      and word.end == end_of_word(@text, word.start)
      and words_from(@text, @start) == [word] + words_from(@text, word.end)
  }

// The words that haven't been read yet.
pub spec fn Splitter.remaining(self) -> [Span] {
  if @next_word is some(word) { [word] + words_from(@text, word.end) } else { [] }
}

pub fn Splitter.new(text: Str, layout: Layout) -> Splitter {
  claim result.text == text and result.remaining() == words_from(text, 0)

  Splitter { text, layout, start: 0, next_word: next_word(text, 0) }
}

pub fn Splitter.is_finished(self) -> Bool {
  claim result == @remaining().is_empty()

  @next_word is none
}

// Returns the next sentence, and puts its words in `found`.
pub fn Splitter.next(edit self, edit found: List<Span>) -> Span? {
  claim @text == old @text and (old self).remaining() == found + @remaining()
  claim match result {
    some(sentence) => found.size > 0 and every word in found { sentence.has(word) }
    none => found.is_empty() and @remaining().is_empty()
  }

  claim if result is some(sentence) { reads_as(@text, sentence, found) }

  found.clear()
  text = @text
  var next = @next_word
  while next is some(first) {
    invariant if next is some(word) {
      starts_at(text, word.start)
        and word.end == end_of_word(text, word.start)
        and @remaining() == found + [word] + words_from(text, word.end)
    } else {
      found.is_empty() and @next_word is none
    }

    proof first_word(text, first.start)
    rest = add_plain_words(text, first.start, edit found)
    word = if rest == first.start { first } else { Span { start: rest, end: word_end(text, rest) } }
    proof first_word(text, rest)
    found.push(word)
    next = next_word(text, word.end)
    gap = text[word.end..(next?.start else text.size)]
    kept = if find_break(text[word.start..word.end], gap, @layout) is some(size) {
      size
    } else if next is none or found.size == max_sentence_words {
      gap.size
    } else {
      continue
    }

    words = Span { start: found[0].start, end: word.end }
    sentence = trimmed(text, @start, words, word.end + kept, @layout)
    spec earliest = @next_word else first
    proof finds_words_in_order(text, earliest.start)
    proof cuts_between_words(text, @start, sentence, found, words_from(text, word.end))
    proof skips_gap(text, word.end, word.end + kept)
    (@start, @next_word) = (word.end + kept, next)
    return sentence
  }

  none
}

// The spaces that have a letter on each side, as far as the first byte that's neither.
spec fn plain_gaps(letters: u64, spaces: u64) -> u64 {
  gaps = spaces & (letters <<% 1) & (letters >> 1)
  gaps & (~(letters | gaps) -% 1)
}

proof fn has_plain_gap(letters: u64, spaces: u64, end: Int, k: Int) {
  require 0 <= k <= end < 64, has_bit(plain_gaps(letters, spaces), end)
  claim has_bit(spaces, end) and has_bit(letters, end - 1) and has_bit(letters, end + 1) by bits
  claim has_bit(letters, k) or has_bit(plain_gaps(letters, spaces), k) by bits
}
