fn list(words: [u32]) -> List<Neighbor> { words.map(word => Neighbor { word, similarity: 0.5 }) }

test "change counts the neighbors that were replaced" {
  expect replaced(list([1, 2, 3]), list([3, 2, 1])) == 0
  expect replaced(list([1, 2, 3]), list([4, 2, 5])) == 2
  expect replaced(list([1]), list([4, 1, 5])) == 2
  expect replaced(list([1, 2]), []) == 2 and replaced([], []) == 0
}

test "a change that equals the noise is within it" {
  expect [4, 5, 6].map(change => Shift { word: 0, change, trials: [2, 5, 1] }.is_within_noise())
    == [true, true, false]
}

test "words are ranked by change, then by less noise, and then stay in order" {
  var shifts: List<Shift> = [
    Shift { word: 0, change: 3, trials: [0] },
    Shift { word: 1, change: 7, trials: [9] },
    Shift { word: 2, change: 7, trials: [2] },
    Shift { word: 3, change: 7, trials: [2] },
  ]
  rank(edit shifts)
  expect shifts.map(shift => shift.word) == [2, 3, 1, 0]
}
