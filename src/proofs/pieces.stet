// Lemmas that a piece of a text, if it's cut between words, has the same words by itself.
part of words

proof fn has_same_char(text: Str, piece: Str, from: Size, at: Size) {
  require appears_at(text, piece, from), at < piece.size
  claim char_at(piece, at) == char_at(text, from + at)

  if piece.bytes.is_boundary(at) { utf8_chars_cut(piece, at) }
}

proof fn has_same_visible(text: Str, piece: Str, from: Size, at: Size) {
  require appears_at(text, piece, from), at <= piece.size
  decreases piece.size - at
  claim visible_from(piece, at) == min(visible_from(text, from + at) - from, piece.size)

  if at < piece.size {
    has_same_char(text, piece, from, at)
    if char_at(piece, at) is some(c) { has_same_visible(text, piece, from, at + c.utf8_size()) }
  }
}

proof fn has_same_next_char(text: Str, piece: Str, from: Size, at: Size) {
  require appears_at(text, piece, from), at <= piece.size
  claim if next_char_from(text, from + at) < from + piece.size {
    from + next_char_from(piece, at) == next_char_from(text, from + at)
  } else {
    next_char_from(piece, at) == visible_from(piece, at)
  }

  has_same_visible(text, piece, from, at)
  visible = visible_from(piece, at)
  if at < visible < piece.size {
    has_same_wrap(text, piece, from, visible)
    if skip_line_wrap(piece, visible) is some(line) {
      next = visible_from(piece, line)
      if next < piece.size { has_same_char(text, piece, from, next) }
    }
  }
}

proof fn has_same_end(text: Str, piece: Str, from: Size, at: Size) {
  require appears_at(text, piece, from), end_of_word(text, from + at) <= from + piece.size
  decreases piece.size - at
  claim from + end_of_word(piece, at) == end_of_word(text, from + at)

  has_same_visible(text, piece, from, at)
  has_same_next_char(text, piece, from, at)
  next = next_char_from(piece, at)
  if next < piece.size { has_same_char(text, piece, from, next) }
  if char_at(piece, next) is some(c) {
    after = next + c.utf8_size()
    has_same_visible(text, piece, from, after)
    has_same_next_char(text, piece, from, after)
    following = next_char_from(piece, after)
    if following < piece.size { has_same_char(text, piece, from, following) }
    if end_of_word(text, from + at) > from + at { has_same_end(text, piece, from, after) }
  }
}

proof fn has_same_words(text: Str, piece: Str, from: Size, at: Size, inside: [Span], rest: [Span]) {
  require appears_at(text, piece, from), at <= piece.size
  require words_from(text, from + at) == inside + rest
  require every span in inside { span.end <= from + piece.size }
  require every span in rest { from + piece.size <= span.start }
  decreases piece.size - at
  claim are_moved(words_from(piece, at), from, inside)

  if at == piece.size {
    finds_only_words(text, from + at)
    finds_words_in_order(text, from + at)
  } else {
    has_same_char(text, piece, from, at)
    if char_at(piece, at) is some(c) {
      if starts_word(c) {
        has_same_end(text, piece, from, at)
        has_same_words(text, piece, from, end_of_word(piece, at), inside[1..], rest)
      } else {
        has_same_words(text, piece, from, at + c.utf8_size(), inside, rest)
      }
    }
  }
}

// Reading can start anywhere in the gap before a word.
pub proof fn skips_gap(text: Str, from: Size, to: Size) {
  require from <= to, text.bytes.is_boundary(to)
  decreases to - from
  claim if words_from(text, from).first() is some(word) and to <= word.start {
    words_from(text, to) == words_from(text, from)
  }

  if from < to and char_at(text, from) is some(c) { skips_gap(text, from + c.utf8_size(), to) }
}

proof fn skips_words(text: Str, from: Size, count: Int) {
  require 0 <= count < words_from(text, from).size
  decreases text.size - from
  claim words_from(text, words_from(text, from)[count].start) == words_from(text, from)[count..]

  if char_at(text, from) is some(c) {
    if not starts_word(c) {
      skips_words(text, from + c.utf8_size(), count)
    } else if count > 0 {
      skips_words(text, end_of_word(text, from), count - 1)
    }
  }
}

pub proof fn cuts_between_words(text: Str, from: Size, piece: Span, inside: [Span], rest: [Span]) {
  require words_from(text, from) == inside + rest, inside.size > 0
  require from <= piece.start <= inside[0].start, inside[inside.size - 1].end <= piece.end
  require rest.size == 0 or piece.end <= rest[0].start
  claim reads_as(text, piece, inside)

  if text.slice(piece.start, piece.end) is some(cut) {
    finds_words_in_order(text, from)
    skips_gap(text, from, piece.start)
    has_same_words(text, cut, piece.start, 0, inside, rest)
  }
}

// The piece has the words from `first` up to `end`.
pub proof fn keeps_run(text: Str, piece: Span, first: Int, end: Int) {
  require 0 <= first < end <= words_from(text, 0).size
  require piece.start == if first == 0 { 0 } else { words_from(text, 0)[first].start }
  require piece.end == words_from(text, 0)[end - 1].end
  claim reads_as(text, piece, words_from(text, 0)[first..end])

  spans = words_from(text, 0)
  finds_words_in_order(text, 0)
  skips_words(text, 0, first)
  cuts_between_words(text, piece.start, piece, spans[first..end], spans[end..])
}
