// Which part of a long sentence is quoted.
import ./words { Span, find_words, finds_only_words, finds_words_in_order, keeps_run, words_from }

// The most words that a quote may have.
pub type WordLimit = Int where it >= 1

// How many of a sentence's `size` words come before those that are kept. An example has to have its
// word, so if the first words stop short of the `wanted` one, those around it are kept instead.
fn words_skipped(size: Size, wanted: Size, limit: WordLimit) -> Size {
  if wanted < limit { 0 } else { min(wanted - limit / 2, size - limit) }
}

// `wanted` is the number of words before the one that has to be kept.
pub fn excerpt_of(sentence: Str, wanted: Size, limit: WordLimit) -> Span {
  claim result.start <= result.end <= sentence.size
  claim if words_from(sentence, 0).get(wanted) is some(span) { result.has(span) }
  claim (result == Span { start: 0, end: sentence.size }) == (words_from(sentence, 0).size <= limit)
  claim if wanted < limit { result.start == 0 }
  claim if sentence.slice(result.start, result.end) is some(kept) {
    words_from(kept, 0).size == min(words_from(sentence, 0).size, limit)
  }

  spans = find_words(sentence)
  proof finds_only_words(sentence, 0)
  proof finds_words_in_order(sentence, 0)
  if spans.size <= limit { return Span { start: 0, end: sentence.size } }

  first = words_skipped(spans.size, wanted, limit)
  start = if first == 0 { 0 } else { spans[first].start }
  end = spans[first + limit - 1].end
  proof keeps_run(sentence, Span { start, end }, first, first + limit)
  Span { start, end }
}
