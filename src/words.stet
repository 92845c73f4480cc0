// What counts as a word, and which spellings are the same word.
import unicode

// A range of bytes in a text.
pub data Span { start: Size, end: Size }

const ascii_word_chars = ascii_set_where(c => c is 'a'..='z' | 'A'..='Z' | '0'..='9')

fn char_at(text: Str, at: Size) -> Char? { text.bytes.decode_char(at).map(((c, _)) => c) }

fn starts_word(c: Char) -> Bool {
  if Int(c) < 128 { return ascii_word_chars.has(u8(Int(c))) }
  unicode.is_letter(c) or unicode.is_digit(c)
}

fn is_mark(c: Char) -> Bool {
  Int(c) >= 128 and unicode.category(c) is :nonspacing_mark | :spacing_mark
}

// Apostrophes, the soft hyphen and the zero-width joiners are part of a word only inside it.
fn is_joiner(c: Char) -> Bool { c is '\'' | '’' | '\u{ad}' | '\u{200c}' | '\u{200d}' }

pub fn word_end(text: Str, start: Size) -> Size {
  var at = start
  loop {
    at = text.bytes.skip(at, ascii_word_chars)
    c = char_at(text, at) else return at
    after = at + c.utf8_size()
    joins = is_joiner(c) and char_at(text, after) is some(next) and starts_word(next)
    if not (joins or starts_word(c) or is_mark(c)) { return at }
    at = after
  }
}

// Finds the first word that starts at the byte `from` or later.
pub fn next_word(text: Str, from: Size) -> Span? {
  var at = from
  loop {
    c = try char_at(text, at)
    if starts_word(c) { return Span { start: at, end: word_end(text, at) } }
    at += c.utf8_size()
  }
}

// The form under which a spelling is counted. Printers' habits differ between periods, so a long s,
// a ligature or a curly apostrophe mustn't make a new word.
pub fn normal_form(spelling: Str) -> Text {
  if spelling.is_ascii() { return spelling.lower_ascii() }
  plain = spelling.replace("’", "'").replace("\u{ad}", "")
  unicode.nfc(unicode.lower(unicode.nfkc(plain)))
}
