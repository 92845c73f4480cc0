// A slow and obvious version of the method, in F64 on dense vectors. It calls none of the program.
import ./fixtures { Animal }

// For each animal, ln(observed / expected) of each animal near it, where that's above 0. Only the
// words at the positions that are `kept` exist, and only common ones count as company.
pub fn profiles(
  sentences: [List<Animal>],
  kept: [Bool],
  min_count: Int,
  window: Int,
) -> List<List<F64>> {
  var text = List<Animal>(), sentence_of = List<Int>()
  for sentence in sentences {
    for piece in sentence.chunks(200) {
      sentence_of.grow_by(piece.size, text.size)
      text.extend(piece)
    }
  }

  var pairs = List.filled(Animal.all.size, List.filled(Animal.all.size, 0))
  var singles = List.filled(Animal.all.size, 0)
  for j, context in text {
    if not kept[j] or text.count(each => each == context) < min_count { continue }
    singles[Int(context)] += 1
    for i, word in text {
      is_near = i != j and (i - j).abs() <= window and sentence_of[i] == sentence_of[j]
      if is_near and not kept[min(i, j)..max(i, j) + 1].has(false) {
        pairs[Int(word)][Int(context)] += 1
      }
    }
  }

  pairs.map(row => List.filled_by(row.size, context => {
    observed = row[context] * singles.sum()
    expected = row.sum() * singles[context]
    if observed > expected { (F64(observed) / F64(expected)).ln() } else { 0.0 }
  }))
}

pub fn dot(a: [F64], b: [F64]) -> F64 {
  var sum = 0.0
  for i, x in a { sum += x * b[i] }
  sum
}

pub fn cosine(a: [F64], b: [F64]) -> F64 {
  if dot(a, b) == 0.0 { 0.0 } else { dot(a, b) / (dot(a, a) * dot(b, b)).sqrt() }
}

pub const tolerance = 0.0001
