// What counts as a word, and which spellings are the same word.
part proofs/pieces, proofs/words

import unicode
import ./line_breaks { has_same_wrap, skip_line_wrap }

// A range of bytes in a text.
pub data Span { start: Size, end: Size }

const ascii_word_chars = ascii_set_where(c => c is 'a'..='z' | 'A'..='Z' | '0'..='9')

pub const soft_hyphen = "\u{ad}"

fn char_at(text: Str, at: Size) -> Char? {
  claim if result is some(c) {
    at + c.utf8_size() <= text.size
      and if Int(c) < 128 {
        text[at] == Int(c)
      } else {
        every k in at..at + c.utf8_size() { text[k] >= 128 }
      }
  }

  claim if at < text.size and text[at] < 128 { result is some(c) and Int(c) == text[at] }

  text.bytes.decode_char(at).map(((c, _)) => c)
}

fn starts_word(c: Char) -> Bool {
  if Int(c) < 128 { return ascii_word_chars.has(u8(Int(c))) }
  unicode.is_letter(c) or unicode.is_digit(c)
}

fn is_mark(c: Char) -> Bool {
  Int(c) >= 128 and unicode.category(c) is :nonspacing_mark | :spacing_mark | :enclosing_mark
}

// An apostrophe is part of a word only inside it.
fn is_apostrophe(c: Char) -> Bool { c is '\'' | '’' }

// The soft hyphen and the zero-width joiners never split a word, or begin or end one. A soft hyphen
// can also carry a word on to the next line, as `wrap_after` says.
fn is_invisible(c: Char) -> Bool { c is '\u{ad}' | '\u{200c}' | '\u{200d}' }

// Where the first character from `at` on that isn't invisible is.
spec fn visible_from(text: Str, at: Size) -> Size {
  decreases text.size - at
  claim at <= result and every k in at..result { k < text.size and text[k] >= 128 }

  c = char_at(text, at) else return at
  if is_invisible(c) { visible_from(text, at + c.utf8_size()) } else { at }
}

fn skip_invisible(text: Str, from: Size) -> Size {
  claim result == visible_from(text, from)

  var at = from
  while char_at(text, at) is some(c) and is_invisible(c) { at += c.utf8_size() }

  at
}

// If the invisible characters from `start` to `end` have a soft hyphen, and the line is wrapped
// after them, returns where the next line's text starts.
fn wrap_after(text: Str, start: Size, end: Size) -> Size? {
  require start <= end <= text.size

  if text.bytes[start..end].contains(soft_hyphen) { skip_line_wrap(text, end) } else { none }
}

// Where the next character of a word would be, if it has got as far as `at`. After a soft hyphen,
// that may be a letter or a digit on the next line.
spec fn next_char_from(text: Str, at: Size) -> Size {
  claim result == at or at < result <= text.size and text[at] >= 128
  claim every k in at..result { k < text.size and text[k] != 0 }

  visible = visible_from(text, at)
  if visible > at and wrap_after(text, at, visible) is some(line) {
    next = visible_from(text, line)
    if starts_at(text, next) { return next }
  }

  visible
}

fn skip_to_next_char(text: Str, at: Size) -> Size {
  claim result == next_char_from(text, at)

  visible = skip_invisible(text, at)
  if visible == at { return at }
  line = wrap_after(text, at, visible) else return visible
  next = skip_invisible(text, line)
  if char_at(text, next) is some(c) and starts_word(c) { next } else { visible }
}

// Where a word ends, if it has got as far as `at`.
pub spec fn end_of_word(text: Str, at: Int) -> Int {
  decreases text.size - at
  claim at <= result and (result == at or 0 <= at and result <= text.size)

  if not (0 <= at < text.size) { return at }
  next = next_char_from(text, at)
  c = char_at(text, next) else return at
  after = next + c.utf8_size()
  joins = is_apostrophe(c) and starts_at(text, next_char_from(text, after))
  if joins or starts_word(c) or is_mark(c) { end_of_word(text, after) } else { at }
}

// The definition of a text's words: all those that start at the byte `at` or later.
pub spec fn words_from(text: Str, at: Int) -> [Span] {
  decreases text.size - at

  if not (0 <= at < text.size) { return [] }
  c = char_at(text, at) else return []
  if not starts_word(c) { return words_from(text, at + c.utf8_size()) }
  end = end_of_word(text, at)
  [Span { start: at, end }] + words_from(text, end)
}

pub fn word_end(text: Str, start: Size) -> Size {
  claim result == end_of_word(text, start)

  var at = start
  loop {
    invariant end_of_word(text, at) == end_of_word(text, start)

    spec from = at
    at = text.bytes.skip(at, ascii_word_chars)
    proof skips_plain_letters(text, from, at)
    next = skip_to_next_char(text, at)
    c = char_at(text, next) else return at
    after = next + c.utf8_size()
    joins = is_apostrophe(c)
      and char_at(text, skip_to_next_char(text, after)) is some(following)
      and starts_word(following)
    if not (joins or starts_word(c) or is_mark(c)) { return at }
    at = after
  }
}

pub spec fn starts_at(text: Str, at: Size) -> Bool {
  char_at(text, at) is some(c) and starts_word(c)
}

// Finds the first word that starts at the byte `from` or later.
pub fn next_word(text: Str, from: Size) -> Span? {
  claim words_from(text, from) == match result {
    some(word) => [word] + words_from(text, word.end)
    none => []
  }

  claim if result is some(word) {
    starts_at(text, word.start) and word.end == end_of_word(text, word.start)
  }

  var at = from
  loop {
    invariant words_from(text, at) == words_from(text, from)

    c = try char_at(text, at)
    if starts_word(c) { return Span { start: at, end: word_end(text, at) } }
    at += c.utf8_size()
  }
}

pub fn find_words(text: Str) -> List<Span> {
  claim result == words_from(text, 0)

  var found = List<Span>(), at: Size = 0
  while next_word(text, at) is some(word) {
    found.push(word)
    at = word.end
  }

  found
}

pub fn is_one_word(text: Str) -> Bool { next_word(text, 0) == Span { start: 0, end: text.size } }

// Drops soft hyphens, and any line breaks and spaces that a word goes on across.
pub fn unbroken(spelling: Str) -> Text {
  plain = spelling.replace(soft_hyphen, "")

  // A value of --word may be several words, and dropping their spaces would make them one.
  if plain.size == spelling.size or not is_one_word(spelling) { return plain }

  var joined = ""
  for c in plain.chars {
    if not c.is_space() { joined.push_char(c) }
  }

  joined
}

// The form under which a spelling is counted. Printers' habits differ between periods, so a long s,
// a ligature or a curly apostrophe mustn't make a new word.
pub fn normal_form(spelling: Str) -> Text {
  claim result.bytes == form_of(spelling.bytes)

  if spelling.is_ascii() { return spelling.lower_ascii() }
  unicode_form(spelling) else panic("there's always a form")
}

// The result is optional so that claims can use it without a proof that it returns.
fn unicode_form(spelling: Str) -> Text? {
  plain = unbroken(spelling).replace("’", "'")
  unicode.nfc(unicode.lower(unicode.nfkc(plain)))
}

pub spec fn is_ascii(spelling: [u8]) -> Bool {
  every byte in spelling { byte < 128 }
}

// `normal_form`, for claims. No text has more than 2^48 bytes.
pub spec fn form_of(spelling: [u8]) -> [u8] {
  if is_ascii(spelling) { return spelling.lower_ascii() }
  if spelling.size <= 1 << 48
      and spelling.utf8() is some(text)
      and unicode_form(text) is some(form) {
    form.bytes
  } else {
    []
  }
}

pub spec fn spelling_at(text: [u8], span: Span) -> [u8] {
  if span.start <= span.end <= text.size { text[span.start..span.end] } else { [] }
}

pub spec fn is_plain_letter(byte: u8) -> Bool { byte is 'a'..='z' | 'A'..='Z' | '0'..='9' }

pub spec fn is_word_byte(byte: u8) -> Bool { is_plain_letter(byte) or byte == '\'' or byte >= 128 }

// The lexicon's keys rely on this. Only a word with a soft hyphen has spaces or a line break.
pub spec fn is_spelling(bytes: [u8]) -> Bool {
  every byte in bytes { is_word_byte(byte) or byte != 0 and not is_ascii(bytes) }
}

pub spec fn is_word(text: [u8], span: Span) -> Bool {
  span.start < span.end <= text.size and is_spelling(text[span.start..span.end])
}

pub spec fn forms_at(text: [u8], spans: [Span]) -> [[u8]] {
  spans.map(span => form_of(spelling_at(text, span)))
}

pub spec fn are_in_order(spans: [Span]) -> Bool {
  every j in 0..spans.size {
    every i in 0..j { spans[i].end <= spans[j].start }
  }
}

pub spec fn Span.has(self, part: Span) -> Bool { @start <= part.start <= part.end <= @end }

pub spec fn are_moved(spans: [Span], distance: Int, moved: [Span]) -> Bool {
  moved.size == spans.size and every at, span in spans {
    moved[at].start == span.start + distance and moved[at].end == span.end + distance
  }
}

// If the piece is cut out of the text and read by itself, its words are just those at `spans`.
pub spec fn reads_as(text: Str, piece: Span, spans: [Span]) -> Bool {
  opaque

  if text.slice(piece.start, piece.end) is some(cut) {
    are_moved(words_from(cut, 0), piece.start, spans)
  } else {
    true
  }
}
