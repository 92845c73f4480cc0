// Reads the lists of words that the linguist gives, to merge or to ignore.
import unicode
import ./line_breaks { Numbering, count_line_breaks, is_break_char }
import ./words { is_one_word, normal_form }

// The normal forms of one line's entries.
pub type Line = List<Text>

pub data BadEntry { file: Text, line: Size, entry: Text }

const separators = ascii_set(" \t")

fn parse_line(text: Str, file: Str, line: Size) -> Line {
  var forms = List<Text>()
  for entry in text.split_in(separators) {
    if entry.is_empty() { continue }
    if not is_one_word(entry) { fail BadEntry { file, line, entry } }
    forms.push(normal_form(entry))
  }

  forms
}

// The lines that have entries. A bad one's line is numbered as an example's would be.
pub fn parse(file: Str, text: Str) -> List<Line> {
  numbering = Numbering(text)
  var lines = List<Line>(), number: Size = 1, rest = text.trim_prefix("\u{feff}")
  while not rest.is_empty() {
    (line, after) = unicode.split_prefix_where(rest, c => not is_break_char(c))
    is_skipped = line.starts_with("#") or line.chars.all(c => c.is_space())
    if not is_skipped { lines.push(parse_line(line, file, number)) }

    (breaks, next) = unicode.split_prefix_where(after, c => is_break_char(c))
    number += count_line_breaks(breaks, numbering)
    rest = next
  }

  lines
}
