// Lemmas about where words start and end.
part of words

proof fn has_word_bytes(text: Str, start: Int) {
  require 0 <= start
  decreases text.size - start
  claim every at in start..end_of_word(text, start) {
    is_word_byte(text[at]) or text[at] != 0 and any k in start..at { text[k] >= 128 }
  }

  if start < text.size and char_at(text, next_char_from(text, start)) is some(c) {
    has_word_bytes(text, next_char_from(text, start) + c.utf8_size())
  }
}

pub proof fn finds_only_words(text: Str, from: Int) {
  decreases text.size - from
  claim every span in words_from(text, from) { is_word(text, span) }

  if 0 <= from < text.size and char_at(text, from) is some(c) {
    has_word_bytes(text, from)
    finds_only_words(
      text,
      if starts_word(c) { end_of_word(text, from) } else { from + c.utf8_size() },
    )
  }
}

proof fn skips_plain_letters(text: Str, start: Int, end: Int) {
  require 0 <= start <= end <= text.size, every at in start..end { is_plain_letter(text[at]) }
  decreases end - start
  claim end_of_word(text, start) == end_of_word(text, end)

  if start < end { skips_plain_letters(text, start + 1, end) }
}

// The case that `add_plain_words` handles: ASCII letters or digits, and then a space.
pub proof fn is_plain_word(text: Str, start: Size, end: Size) {
  require start < end < text.size, text[end] == ' '
  require every at in start..end { is_plain_letter(text[at]) }
  claim words_from(text, start) == [Span { start, end }] + words_from(text, end + 1)

  skips_plain_letters(text, start, end)
  prove char_at(text, end) == ' ' and not starts_word(' ')
}

pub proof fn starts_with_plain_letter(text: Str, start: Size) {
  require start < text.size, is_plain_letter(text[start])
  claim starts_at(text, start)
}

pub proof fn first_word(text: Str, start: Size) {
  require starts_at(text, start)
  claim is_word(text, Span { start, end: end_of_word(text, start) }) by {
    has_word_bytes(text, start)
  }

  claim words_from(text, start)
    == [Span { start, end: end_of_word(text, start) }] + words_from(text, end_of_word(text, start))
}

pub proof fn finds_words_in_order(text: Str, from: Int) {
  decreases text.size - from
  claim are_in_order(words_from(text, from))
  claim every span in words_from(text, from) { from <= span.start <= span.end }

  if 0 <= from < text.size and char_at(text, from) is some(c) {
    finds_words_in_order(
      text,
      if starts_word(c) { end_of_word(text, from) } else { from + c.utf8_size() },
    )
  }
}
