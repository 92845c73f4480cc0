// A whole period, or a random half of one.
import random

// Nearby sentences share a topic. Dealing them out one by one would put every topic in both
// halves and hide much of the noise, so halves are dealt in passages of many words.
pub type PassageSize = Int where it >= 1

pub type Sample { passage_size: PassageSize, has_passage: List<Bool> }

pub fn Sample.whole() -> Sample {
  Sample { passage_size: Int.max_value(), has_passage: [true] }
}

pub fn Sample.has(self, position: Size) -> Bool { @has_passage[position / @passage_size] }

// Visits every position that the sample has, in a period of `size` words.
pub inline fn Sample.each_position(self, size: Size, visit: fn(Size)) {
  for start in 0..size by @passage_size {
    if not @has(start) { continue }
    for position in start..min(start + @passage_size, size) { visit(position) }
  }
}

// How many words the sample has without a break before and after `position`, counting up to `limit`
// on each side, in a period of `size` words.
pub inline fn Sample.room_around(self, position: Size, limit: Int, size: Size) -> (Int, Int) {
  var first = position / @passage_size, end = first + 1
  while position - first * @passage_size < limit and first > 0 and @has_passage[first - 1] {
    first -= 1
  }

  while end * @passage_size - position <= limit and end < @has_passage.size and @has_passage[end] {
    end += 1
  }

  before = position - first * @passage_size
  after = min(end * @passage_size, size) - position - 1
  (min(before, limit), min(after, limit))
}

// Deals a period of `size` words into two halves.
pub fn halves(size: Size, passage_size: PassageSize, edit rng: random.Rng) -> (Sample, Sample) {
  // Each word is in exactly one half.
  claim every position in 0..size { result.0.has(position) != result.1.has(position) }

  var first = List.filled_by(size.ceil_div(passage_size), passage => passage % 2 == 0)
  rng.shuffle(edit first)
  second = first.map(is_taken => not is_taken)
  (Sample { passage_size, has_passage: first }, Sample { passage_size, has_passage: second })
}
