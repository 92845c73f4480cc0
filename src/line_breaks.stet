// What counts as a line break: LF, CR LF, a lone CR, or Unicode's line or paragraph separator.

pub const paragraph_separator = '\u{2029}'

pub fn is_break_char(c: Char) -> Bool { c is '\n' | '\r' | '\u{2028}' | '\u{2029}' }

// Whether `c`, which is at the byte `at` of the text, ends a line. CR LF ends one at its LF.
pub fn ends_line(c: Char, text: Str, at: Size) -> Bool {
  is_break_char(c) and not (c == '\r' and text.get(at + 1) == '\n')
}
