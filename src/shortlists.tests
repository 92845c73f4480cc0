// Word 0 is offered each of the others at these similarities, a few at a time and in any order.
fn closest_to_first(similarities: [F32], batches: [List<u32>], limit: NeighborCount) -> List<u32> {
  var lists = Shortlists(similarities.size + 1, limit, proof_only(Matrix { rows: [] }))
  for words in batches {
    rows = words.map(word => [similarities[word - 1]; group_size])
    lists.accept([lists.offer([0], words, rows)])
  }

  lists.lists()[0].map(neighbor => neighbor.word)
}

test "a tie at the bar goes to the earlier word, whichever is offered first" {
  batches: List<List<u32>> = each([[1], [2], [3]], [[3], [2], [1]], [[2], [3], [1]])
  expect closest_to_first([0.5, 0.5, 0.5], batches, 2) == [1, 2]
}

test "a word that's offered twice is listed once" {
  expect closest_to_first([0.9, 0.5, 0.1], [[1, 1], [1, 2], [3]], 3) == [1, 2, 3]
}

test "words that have nothing in common aren't neighbors" {
  expect closest_to_first([0.0, 0.5], [[1, 2]], 2) == [2]
}
