// Which part of a long sentence is quoted.
import ./words { Span, find_words }

// The most words that a quote may have.
pub type WordLimit = Int where it >= 1

// How many of a sentence's `size` words come before those that are kept. An example has to have its
// word, so if the first words stop short of the `wanted` one, those around it are kept instead.
fn words_skipped(size: Size, wanted: Size, limit: WordLimit) -> Size {
  if wanted < limit { 0 } else { min(wanted - limit / 2, size - limit) }
}

// `wanted` is the number of words before the one that has to be kept.
pub fn excerpt_of(sentence: Str, wanted: Size, limit: WordLimit) -> Span {
  spans = find_words(sentence)
  if spans.size <= limit { return Span { start: 0, end: sentence.size } }

  first = words_skipped(spans.size, wanted, limit)
  Span { start: if first == 0 { 0 } else { spans[first].start }, end: spans[first + limit - 1].end }
}
