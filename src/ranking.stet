// Measures how much a word's neighbors changed, and sets that against the noise.
import ./shortlists { Neighbor }

// How many of a word's neighbors were replaced between two lists. If one list is shorter, its
// missing places count as replaced too.
pub fn replaced(before: [Neighbor], after: [Neighbor]) -> Size {
  // Every neighbor that was lost counts, and so does every place that was gained.
  claim result
    == before.count(neighbor => not has_word(after, neighbor.word))
      + max(after.size - before.size, 0)

  max(before.size, after.size) - before.count(neighbor => has_word(after, neighbor.word))
}

pub fn has_word(list: [Neighbor], word: u32) -> Bool {
  claim result == any neighbor in list { neighbor.word == word }

  list.any(neighbor => neighbor.word == word)
}

pub data Shift {
  word: Size,          // an index into the compared words
  change: Size,        // neighbors replaced between the periods
  trials: List<Size>,  // neighbors replaced between random halves, for each split of each period
}

pub fn Shift.noise(self) -> Size {
  claim every trial in @trials { trial <= result }
  claim result == 0 or @trials.has(result)

  var most: Size = 0
  for trial in @trials { most = max(most, trial) }
  most
}

pub fn Shift.is_within_noise(self) -> Bool {
  // A word is offered as a lead just when it changed, and chance never did as much to it.
  claim (not result) == (@change > 0 and every trial in @trials { trial < @change })

  @change <= @noise()
}

pub spec fn is_ranked(shifts: [Shift]) -> Bool {
  every j in 0..shifts.size {
    every i in 0..j { shifts[i].change >= shifts[j].change }
  }
}

// Puts the largest change first. Among equal changes, the one with less noise is the better lead.
pub fn rank(edit shifts: List<Shift>) {
  claim is_permutation(shifts, old shifts)
  claim is_ranked(shifts)

  shifts.sort_by_int(shift => shift.noise())
  shifts.sort_by_int(shift => -shift.change)
}
