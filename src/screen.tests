import random

fn unit_profile(values: Map<u32, F64>) -> Profile<u32> {
  length = values.values().sum(value => value * value).sqrt()
  Profile { contexts: values.keys(), values: values.map((_, value) => F32(value / length)) }
}

fn even_profile(first: Size, end: Size) -> Profile<u32> {
  value = F32(1.0 / F64(end - first).sqrt())
  Profile {
    contexts: List.filled_by(end - first, at => u32(first + at)),
    values: List.filled(end - first, value),
  }
}

fn similarity(a: Profile<u32>, b: Profile<u32>) -> F32 {
  values = Map.of_pairs(List.filled_by(a.size(), at => (a.contexts[at], a.values[at])))
  var sum = F32(0)
  for at, context in b.contexts {
    sum = b.values[at].mul_add(values.get(context) else 0.0, sum)
  }

  sum
}

fn scan_all(
  profiles: [Profile<u32>],
  context_count: Size,
  lanes: [List<u32>],
  lane_bar: F32,
  word_bar: F32,
) -> List<List<Hit>> {
  Panel(profiles, context_count, lanes, each(Detail.all)).scan(
    List.filled(lanes.size, lane_bar),
    List.filled_by(profiles.size, word => u32(word)),
    profiles.map(profile => Sketch(profile)),
    List.filled(profiles.size, word_bar),
  )
}

const lowest_bar = F32.smallest_normal()
const first_word: List<u32> = [0]

test "no similarity is above its bound" (seed: Int) {
  var rng = random.new(seed)
  first = [0, common_rows - 40, common_rows + rare_rows - 40][rng.below(3)]
  skew = [0, 1, 12][rng.below(3)]
  profiles = List.filled_by(6, _ => {
    var values = Map<u32, F64>()
    for _ in 0..rng.below(120) {
      values[u32(first + rng.below(80))] = (0.1 + rng.float()).powi(skew)
    }

    unit_profile(values)
  })

  words: List<u32> = [0, 1, 2, 3, 4, 5]
  lanes = List.filled(rng.below(lane_count - 5), List<u32>())
    + words.chunks(1 + rng.below(3)).map(chunk => chunk.list())
  for lane, hits in scan_all(profiles, first + 80, lanes, lowest_bar, lowest_bar) {
    for word in words {
      bound = hits.first_where(hit => hit.word == word)?.bound else 0.0
      expect lanes[lane].all(member => similarity(profiles[member], profiles[word]) <= bound)
    }
  }
}

test "full rows don't spill into other lanes, and their bound is close" {
  first = each(0, common_rows)
  profiles = [even_profile(first, first + 60), even_profile(first + 30, first + 90)]
  for hits in scan_all(profiles, first + 90, List.filled(lane_count, first_word), 0.1, 0.1) {
    expect 1.0 <= hits[0].bound <= 1.01 and 0.5 <= hits[1].bound <= 0.51
  }
}

test "reaching either bar makes a hit" {
  profiles = [even_profile(0, 4), even_profile(2, 6), even_profile(4, 8)]
  (low, high) = (each(lowest_bar, 0.5), F32(0.6))
  expect scan_all(profiles, 8, [first_word], high, high)[0].map(hit => hit.word) == [0]
  expect scan_all(profiles, 8, [first_word], low, high)[0].map(hit => hit.word) == [0, 1]
  expect scan_all(profiles, 8, [first_word], high, low)[0].map(hit => hit.word) == [0, 1]
}

test "a sum that doesn't fit is a hit" {
  expect scan_all([even_profile(0, 3000)], 3000, [first_word], 1.0, 1.0)
    == [[Hit { word: 0, bound: F32.infinity() }]]
}
