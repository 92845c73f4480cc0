import random

test "every word is in one group, whatever its neighbors were" (size: u8, seed: Int) {
  var rng = random.new(seed)
  words = List.filled_by(size, word => u32(word))
  neighbors = words.map(word => {
    List.filled_by(rng.below(4), _ => u32(rng.below(size))).filter(other => other != word)
  })

  for plan in [Plan(neighbors), Plan.from_collocates(neighbors)] {
    expect plan.groups.flat_map(group => group.members).sorted() == words
    for group in plan.groups {
      expect group.members.size <= group_size and group.members.is_sorted()
      expect group.likely.is_sorted() and group.likely.all(word => word > group.members[0])
    }
  }
}

test "each topic gets its own group, though a few words are near everything" {
  words = List.filled_by(400, word => u32(word))
  mates = words.map(word => words.filter(other => other != word and other % 40 == word % 40))
  plan = Plan(mates.map(list => if list[0] % 40 == 0 { list } else { list + [0, 40, 80] }))
  expect plan.groups.size == 40
  for topic, group in plan.groups {
    expect group.members == words.filter(word => word % 40 == topic)
  }
}
