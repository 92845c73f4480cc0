// What counts as a line break: LF, CR LF, a lone CR, or Unicode's line or paragraph separator.
import unicode

pub const paragraph_separator = '\u{2029}'

pub fn is_break_char(c: Char) -> Bool { c is '\n' | '\r' | '\u{2028}' | '\u{2029}' }

// Whether `c`, which is at the byte `at` of the text, ends a line. CR LF ends one at its LF.
pub fn ends_line(c: Char, text: Str, at: Size) -> Bool {
  is_break_char(c) and not (c == '\r' and text.get(at + 1) == '\n')
}

// The pieces between the text's line breaks. One that's before a CR LF keeps the CR.
pub fn split_lines(text: Str) -> List<Str> {
  var lines = List<Str>(), start: Size = 0
  for (at, c) in unicode.char_indices(text) {
    if not ends_line(c, text, at) { continue }
    lines.push(text[start..at])
    start = at + c.utf8_size()
  }

  lines.push(text[start..])
  lines
}
