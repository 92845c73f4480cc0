// What counts as a line break: LF, CR LF, a lone CR, or Unicode's line or paragraph separator.
import unicode

pub const paragraph_separator = '\u{2029}'

pub fn is_break_char(c: Char) -> Bool { c is '\n' | '\r' | '\u{2028}' | '\u{2029}' }

// Whether `c`, which is at the byte `at` of the text, ends a line. CR LF ends one at its LF.
pub fn ends_line(c: Char, text: Str, at: Size) -> Bool {
  is_break_char(c) and not (c == '\r' and text.get(at + 1) == '\n')
}

const padding = ascii_set(" \t")

// Skips one line break that doesn't end a paragraph, and the spaces and tabs around it.
pub fn skip_line_wrap(text: Str, from: Size) -> Size? {
  require from <= text.size
  claim if result is some(end) {
    from < end <= text.size and every k in from..end { text[k] != 0 }
  }

  at = text.bytes.skip(from, padding)
  (c, size) = try text.bytes.decode_char(at)
  if not is_break_char(c) or c == paragraph_separator { return none }
  text.bytes.skip(at + if ends_line(c, text, at) { size } else { "\r\n".size }, padding)
}

// The pieces between the text's line breaks. One that's before a CR LF keeps the CR.
pub fn split_lines(text: Str) -> List<Str> {
  var lines = List<Str>(), start: Size = 0
  for (at, c) in unicode.char_indices(text) {
    if not ends_line(c, text, at) { continue }
    lines.push(text[start..at])
    start = at + c.utf8_size()
  }

  lines.push(text[start..])
  lines
}

// Which breaks a file's line numbers count.
pub type Numbering = line_feeds | all_breaks

// If a file has any LF, its line numbers agree with `grep -n`.
pub fn Numbering.new(file: [u8]) -> Numbering {
  if file.has('\n') { :line_feeds } else { :all_breaks }
}

pub spec fn breaks_in(text: [u8], numbering: Numbering) -> Int {
  match numbering {
    :line_feeds => text.count(byte => byte == '\n')
    :all_breaks => text.count_occurrences("\r")
      + text.count_occurrences("\u{2028}")
      + text.count_occurrences("\u{2029}")
  }
}

// The line that the byte at `offset` is on, counting from 1.
pub spec fn line_at(text: [u8], offset: Int) -> Int {
  before = text[..offset.clamp(0, text.size)]
  1 + breaks_in(before, if text.has('\n') { :line_feeds } else { :all_breaks })
}

pub fn count_line_breaks(text: Str, numbering: Numbering) -> Size {
  claim result == breaks_in(text, numbering)

  match numbering {
    :line_feeds => text.count("\n")
    :all_breaks => text.count("\r") + text.count("\u{2028}") + text.count("\u{2029}")
  }
}

// A file's breaks can be counted a piece at a time.
pub proof fn breaks_add_up(first: [u8], second: Str, numbering: Numbering) {
  claim breaks_in(first + second.bytes, numbering)
    == breaks_in(first, numbering) + breaks_in(second, numbering)

  // Each kind of break adds up by itself.
  occurrences_add_up(first, second, "\r")
  occurrences_add_up(first, second, "\u{2028}")
  occurrences_add_up(first, second, "\u{2029}")
}

// No character is cut in two where the pieces meet, so none is missed there.
proof fn occurrences_add_up(first: [u8], second: [u8], char: [u8]) {
  require second.is_boundary(0),
    char.size > 0,
    every at in 1..char.size { not char.is_boundary(at) }
  decreases first.size
  claim (first + second).count_occurrences(char)
    == first.count_occurrences(char) + second.count_occurrences(char)

  prove every at: Int {
    appears_at(first + second, char, at)
      == (appears_at(first, char, at) or appears_at(second, char, at - first.size))
  }

  if first.find_bytes(char) is some(at) {
    prove appears_at(first + second, char, at)
    prove (first + second).find_bytes(char) == at
    occurrences_add_up(first[at + char.size..], second, char)
  } else if second.find_bytes(char) is some(at) {
    prove appears_at(first + second, char, first.size + at)
  }
}

// A piece of a text has the same wraps, apart from one that reaches its end.
pub proof fn has_same_wrap(text: Str, piece: Str, from: Size, at: Size) {
  require appears_at(text, piece, from), at <= piece.size
  claim (skip_line_wrap(piece, at) else piece.size)
    == min((skip_line_wrap(text, from + at) else text.size) - from, piece.size)

  has_same_padding(text, piece, from, at)
  start = piece.bytes.skip(at, padding)
  if start < piece.size {
    if piece.bytes.is_boundary(start) { utf8_chars_cut(piece, start) }
    prove piece.bytes.decode_char(start) == text.bytes.decode_char(from + start)
    if piece.bytes.decode_char(start) is some((_, size)) {
      has_same_padding(text, piece, from, start + size)
      if start + 2 <= piece.size { has_same_padding(text, piece, from, start + 2) }
    }
  }
}

proof fn has_same_padding(text: Str, piece: Str, from: Size, at: Size) {
  require appears_at(text, piece, from), at <= piece.size
  claim piece.bytes.skip(at, padding) == min(text.bytes.skip(from + at, padding) - from, piece.size)
}
