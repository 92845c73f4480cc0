import random
import ./plain
import ./plain_search { plain_nearest }

fn to_profile(vector: [F64]) -> Profile<u32> {
  length = plain.dot(vector, vector).sqrt()
  contexts = List.filled_by(vector.size, at => u32(at)).filter(context => vector[context] > 0.0)
  Profile { values: contexts.map(context => F32(vector[context] / length)), contexts }
}

fn nearest(profiles: [Profile<u32>], contexts: Size, limit: NeighborCount) -> List<List<Neighbor>> {
  var finder = Finder(Plan.from_collocates(profiles.map(profile => profile.collocates)), limit)
  finder.nearest(profiles, contexts)
}

fn expect_plain_answers(words: Size, contexts: Size, limit: NeighborCount, seed: Int) {
  var rng = random.new(seed)
  vectors = List.filled_by(words, _ => {
    List.filled_by(contexts, _ => if rng.chance(0.4) { 0.01 + rng.float() } else { 0.0 })
  })

  profiles = vectors.map(vector => to_profile(vector))
  found = nearest(profiles, contexts, limit)

  // The answers are exactly the same with a perfect plan, a poor one or an empty one, and
  // with any packing.
  guesses = match rng.below(3) {
    0 => found.map(list => list.map(neighbor => neighbor.word))
    1 => List.filled_by(words, word => List.filled_by(min(word, 5), _ => u32(rng.below(word))))
    else => List.filled(words, List<u32>())
  }

  var finder = Finder(Plan(guesses), limit)
  finder.lanes = packings[rng.below(packings.size)].lanes(finder.plan, 0, words)
  expect finder.nearest(profiles, contexts) == found
  expect found.size == words
  for word, list in found {
    var cosines = vectors.map(other => plain.cosine(vectors[word], other))
    cosines[word] = 0.0  // A word isn't its own neighbor.
    best = cosines.filter(cosine => cosine > 0.0).sorted_by(cosine => -cosine)
    expect list.size == min(limit, best.size)
    expect Set.of(list.map(neighbor => neighbor.word)).size == list.size
    for place, neighbor in list {
      expect F64(neighbor.similarity).is_near(cosines[neighbor.word], plain.tolerance)
      expect F64(neighbor.similarity).is_near(best[place], plain.tolerance)
    }
  }
}

type Few = Int where 1 <= it <= 40
type Several = Int where 1 <= it <= 72

test "neighbors match the plain version" (words: Several, contexts: Few, limit: Few, seed: Int) {
  expect_plain_answers(words, contexts, limit, seed)
}

test "every pair is compared, at each edge of a panel" {
  expect_plain_answers(
    each(0, 1, 2, 31, 32, 33, 63, 64, 65, 128, 129, 130),
    9,
    each(3, Int.max_value()),
    1,
  )
}

test "every context counts, at each edge of a band and of the fine rows" {
  expect_plain_answers(8, each(4095, 4096, 4097, 8190, 8191, 8192, 8193), 3, 1)
  expect_plain_answers(66, 8192 + 50, 3, 1)
}

test "rounding stays within the tolerance for very long profiles" {
  expect_plain_answers(3, 100_000, 2, 1)
}

test "two words with the same 30,000 contexts have a similarity of 1" {
  profile = to_profile(List.filled(30_000, 1.0))
  expect F64(nearest([profile, profile], 30_000, 1)[0][0].similarity).is_near(1.0, plain.tolerance)
}

// A text's weights come from small counts, so they repeat, and their rounding errors don't cancel.
test "similarities are within the tolerance, however long and even the profiles are" (seed: Int) {
  var rng = random.new(seed)
  contexts = 1 + rng.below(100_000)
  vectors = List.filled_by(2, _ => {
    weights = List.filled_by(1 + rng.below(3), _ => 0.01 + rng.float())
    List.filled_by(contexts, _ => weights[rng.below(weights.size)])
  })

  found = nearest(vectors.map(vector => to_profile(vector)), contexts, 1)
  expect F64(found[0][0].similarity).is_near(plain.cosine(vectors[0], vectors[1]), plain.tolerance)
}

test "a tie goes to the earlier word" {
  found = nearest(List.filled(70, to_profile([1.0, 2.0])), 2, 2)
  expect [0, 1, 69].map(word => found[word].map(neighbor => neighbor.word))
    == [[1, 2], [0, 2], [0, 1]]
}

// Each word has a few contexts of its topic, and a few others.
fn topical_profiles(words: Size, topics: Size, seed: Int) -> List<Profile<u32>> {
  var rng = random.new(seed)
  List.filled_by(words, word => {
    var vector = List.filled(12 * topics, 0.0)
    for _ in 0..6 {
      vector[12 * (word % topics) + rng.below(12)] = F64(2 + rng.below(3))
    }

    for _ in 0..2 { vector[rng.below(vector.size)] = rng.float() }
    to_profile(vector)
  })
}

test "with trials, batches and unpacking, the answer is still that of measuring every pair" {
  set_time_limit(120s)
  (words, topics) = (unpacked_words + 200, each(2, 20))
  samples = [1, 2].map(seed => topical_profiles(words, topics, seed))
  expected = samples.map(profiles => plain_nearest(profiles, 12 * topics, 5))
  planned = Finder(Plan(expected[1].map(list => list.map(neighbor => neighbor.word))), 5)
  packed = Finder { ..planned, lanes: packings[packings.size - 1].lanes(planned.plan, 0, words) }
  var finders = [planned, packed, Finder(Plan(List.filled(words, List<u32>())), 5)]
  for edit finder in finders {
    for index, profiles in samples {
      expect finder.nearest(profiles, 12 * topics) == expected[index]
    }
  }
}
