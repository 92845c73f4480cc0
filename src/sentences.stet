// Divides a text into sentences, by looking at the gap between each word and the next.
import masks
import ./words { Span, next_word, word_end }

// In prose a line break is only a space. Many prepared corpora have a sentence on each line
// instead.
pub type Layout = prose | lines

// Text without punctuation is cut after this many words, so that it can still be quoted.
pub const max_sentence_words = 200

const titles: List<Text> = ["Mr", "Mrs", "Ms", "Messrs", "Dr", "St", "Prof", "Rev", "Capt", "Col"]

// Whether a period after this word probably marks an abbreviation, as in "Mr." or "e.g.".
fn is_abbreviation(word: Str) -> Bool {
  if word.size == 1 { word[0].is_letter() and word != "I" } else { titles.has(word) }
}

// If a sentence ends in the gap after `word`, returns how many of the gap's bytes it keeps.
fn find_break(word: Str, gap: Str, layout: Layout) -> Size? {
  if gap == " " { return none }

  var at: Size = 0, has_stop = false, is_blank_line = false
  for c in gap.chars {
    if c.is_space() {
      if has_stop or (c == '\n' and (is_blank_line or layout is :lines)) { return at }
      if c == '\n' { is_blank_line = true }
    } else {
      is_blank_line = false
      match c {
        '.' => has_stop = at > 0 or not is_abbreviation(word)
        '!' | '?' | '…' | '؟' | '۔' | '।' | '。' | '！' | '？' => has_stop = true
        ',' | ';' | ':' => has_stop = false
        else => {}
      }
    }

    at += c.utf8_size()
  }

  none
}

fn trimmed(text: Str, start: Size, end: Size) -> Span {
  rest = text[start..end].trim_prefix("\u{feff}").trim_start()
  first = end - rest.size
  Span { start: first, end: first + rest.trim_end().size }
}

// Starting with the word at `from`, adds ASCII words that only have one space before the next, as
// most do. Returns where the first word that it didn't add starts.
simd fn add_plain_words(text: [u8], from: Size, edit found: List<Span>) -> Size {
  var start = from
  while start + 64 <= text.size and found.size + 32 < max_sentence_words {
    base = start
    block = text[base..base + 64]
    letters = masks.bitmask_x64(k => ((block[k] | 0x20) -% 'a' < 26) | (block[k] -% '0' < 10))
    gaps = masks.bitmask_x64(k => block[k] == ' ') & (letters <<% 1) & (letters >> 1)
    others = ~(letters | gaps)
    var ends = gaps & (others -% 1)
    if ends == 0 { break }
    while ends != 0 {
      end = base + masks.first_set_bit(ends)
      found.push(Span { start, end })
      start = end + 1
      ends = masks.clear_first_set_bit(ends)
    }

    // The last byte may turn out to be a plain gap in the next block.
    if others <<% 1 != 0 { break }
  }

  start
}

// Calls `handle` with each sentence and its words. Every word is in exactly one sentence.
pub fn each_sentence(text: Str, layout: Layout, handle: fn(Span, [Span])) {
  var found = List<Span>(), start: Size = 0, next = next_word(text, 0)
  while next is some(first) {
    rest = add_plain_words(text, first.start, edit found)
    word = if rest == first.start { first } else { Span { start: rest, end: word_end(text, rest) } }
    found.push(word)
    next = next_word(text, word.end)
    gap = text[word.end..(next?.start else text.size)]
    kept = if find_break(text[word.start..word.end], gap, layout) is some(size) {
      size
    } else if next is none or found.size == max_sentence_words {
      gap.size
    } else {
      continue
    }

    handle(trimmed(text, start, word.end + kept), found)
    start = word.end + kept
    found.clear()
  }
}
