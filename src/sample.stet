// A whole period, or a random half of one.
import random

// Nearby sentences share a topic. Dealing them out one by one would put every topic in both
// halves and hide much of the noise, so halves are dealt in passages of many words.
pub type PassageSize = Int where it >= 1

pub type Sample { passage_size: PassageSize, has_passage: List<Bool> }

pub fn Sample.whole() -> Sample {
  Sample { passage_size: Int.max_value(), has_passage: [true] }
}

pub fn Sample.has(self, position: Size) -> Bool { @has_passage[position / @passage_size] }

// Visits each unbroken range of positions that the sample has between `start` and `end`.
pub inline fn Sample.each_run(self, start: Size, end: Size, visit: fn(Size, Size)) {
  var from = start, at = start
  while at < end {
    next = at + min(@passage_size - at % @passage_size, end - at)
    if not @has(at) { from = next } else if next == end or not @has(next) { visit(from, next) }

    at = next
  }
}

// Deals a period of `size` words into two halves.
pub fn halves(size: Size, passage_size: PassageSize, edit rng: random.Rng) -> (Sample, Sample) {
  // Each word is in exactly one half.
  claim every position in 0..size { result.0.has(position) != result.1.has(position) }

  var first = List.filled_by(size.ceil_div(passage_size), passage => passage % 2 == 0)
  rng.shuffle(edit first)
  second = first.map(is_taken => not is_taken)
  (Sample { passage_size, has_passage: first }, Sample { passage_size, has_passage: second })
}
