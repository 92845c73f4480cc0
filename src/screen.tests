import random
import ./fixtures { mouse_text, period_of }
import ./profile as weighing
import ./sample { halves }

fn unit_profile(values: Map<u32, F64>) -> Profile<u32> {
  length = values.values().sum(value => value * value).sqrt()
  Profile { contexts: values.keys(), values: values.map((_, value) => F32(value / length)) }
}

fn even_profile(first: Size, end: Size) -> Profile<u32> {
  value = F32(1.0 / F64(end - first).sqrt())
  Profile {
    contexts: List.filled_by(end - first, at => u32(first + at)),
    values: List.filled(end - first, value),
  }
}

fn similarity(a: Profile<u32>, b: Profile<u32>) -> F32 {
  values = Map.of_pairs(List.filled_by(a.size(), at => (a.contexts[at], a.values[at])))
  var sum = 0.0
  for at, context in b.contexts { sum += F64(b.values[at]) * F64(values.get(context) else 0.0) }
  F32(sum)
}

fn scan_all(
  profiles: [Profile<u32>],
  context_count: Size,
  lanes: [List<u32>],
  lane_bar: F32,
  word_bar: F32,
) -> List<List<Hit>> {
  Panel(profiles, context_count, lanes, each(Detail.all)).scan(
    List.filled(lanes.size, lane_bar),
    List.filled_by(profiles.size, word => u32(word)),
    profiles.map(profile => Sketch(profile)),
    List.filled(profiles.size, word_bar),
  )
}

const lowest_bar = F32.smallest_normal()
const first_word: List<u32> = [0]

test "no similarity is above its bound" (seed: Int) {
  var rng = random.new(seed)
  first = [0, common_rows - 40, common_rows + rare_rows - 40][rng.below(3)]
  skew = [0, 1, 12][rng.below(3)]
  profiles = List.filled_by(6, _ => {
    var values = Map<u32, F64>()
    for _ in 0..rng.below(120) {
      values[u32(first + rng.below(80))] = (0.1 + rng.float()).powi(skew)
    }

    unit_profile(values)
  })

  words: List<u32> = [0, 1, 2, 3, 4, 5]
  lanes = List.filled(rng.below(lane_count - 5), List<u32>())
    + words.chunks(1 + rng.below(3)).map(chunk => chunk.list())
  for lane, hits in scan_all(profiles, first + 80, lanes, lowest_bar, lowest_bar) {
    for word in words {
      bound = hits.first_where(hit => hit.word == word)?.bound else 0.0
      expect lanes[lane].all(member => similarity(profiles[member], profiles[word]) <= bound)
    }
  }
}

test "full rows don't spill into other lanes, and their bound is close" {
  first = each(0, common_rows)
  profiles = [even_profile(first, first + 60), even_profile(first + 30, first + 90)]
  for hits in scan_all(profiles, first + 90, List.filled(lane_count, first_word), 0.1, 0.1) {
    expect 1.0 <= hits[0].bound <= 1.01 and 0.5 <= hits[1].bound <= 0.51
  }
}

test "reaching either bar makes a hit" {
  profiles = [even_profile(0, 4), even_profile(2, 6), even_profile(4, 8)]
  (low, high) = (each(lowest_bar, 0.5), F32(0.6))
  expect scan_all(profiles, 8, [first_word], high, high)[0].map(hit => hit.word) == [0]
  expect scan_all(profiles, 8, [first_word], low, high)[0].map(hit => hit.word) == [0, 1]
  expect scan_all(profiles, 8, [first_word], high, low)[0].map(hit => hit.word) == [0, 1]
}

test "a sum that doesn't fit is a hit" {
  expect scan_all([even_profile(0, 3000)], 3000, [first_word], 1.0, 1.0)
    == [[Hit { word: 0, bound: F32.infinity() }]]
}

// Weights that are hard to round: at the edges of a sketch's levels or a panel's, tiny, or
// anything.
fn awkward_profile(first: Size, edit rng: random.Rng) -> Profile<u32> {
  var values = Map<u32, F64>()
  kind = rng.below(4)
  for _ in 0..1 + rng.below(120) {
    values[u32(first + rng.below(200))] = match kind {
      0 => F64(1 + rng.below(levels))
      1 => F64(1 + rng.below(max_nibble))
      2 => (0.01 + rng.float()).powi(4)
      else => 0.1 + rng.float()
    }
  }

  unit_profile(values)
}

const first_contexts: List<Size> = [0, common_rows - 100, common_rows + rare_rows - 100]

// These two tests are the part of the bound that `Panel.add_up`'s proof leaves out.
test "a sketch has each context once, and never weighs it too little" (seed: Int) {
  var rng = random.new(seed)
  profile = awkward_profile(first_contexts[rng.below(3)], edit rng)
  sketch = Sketch(profile)
  var weights = Map<(Bool, u16), u16>()
  for index, block in sketch.blocks {
    for row in block.rows {
      if row != 0 {
        expect weights.put((index < sketch.common_count, row), block.weight) is none
      }
    }
  }

  expect weights.size == profile.size()
  for at, context in profile.contexts {
    expect weights.get((is_common(context), row_of(context))) is some(weight)
      and F64(weight) / 65_535.0 >= F64(profile.values[at])
  }
}

fn Panel.level(self, lane: Size, context: u32) -> Int {
  (row, n, k) = (Int(row_of(context)), lane / 32, lane % 32)
  if is_common(context) { return Int(@items[4 * row + k] >> (4 * n)) % 16 }
  if @detail is :fine {
    return Int(@items[rare_start + 32 * row + k] >> (4 * n)) % 16
  }

  max_nibble * (Int(@items[rare_start + 8 * row + k % 8] >> (4 * n + k / 8)) % 2)
}

test "a lane's levels stand for its members' weights, with room for a cosine's rounding" (
  seed: Int,
  detail: Detail,
) {
  var rng = random.new(seed)
  first = first_contexts[rng.below(3)]
  profiles = List.filled_by(6, _ => awkward_profile(first, edit rng))
  lanes = List.filled_by(lane_count, _ => List.filled_by(rng.below(3), _ => u32(rng.below(6))))
  panel = Panel(profiles, first + 200, lanes, detail)

  // A cosine adds up to one product for each context, and each addition may round up.
  rounding = (1.0 + F64(F32.epsilon()) / 2.0).pow(F64(first + 200))
  for lane, members in lanes {
    step = F64(panel.units[lane]) * 65_535.0 / 256.0
    for member in members {
      for at, context in profiles[member].contexts {
        expect F64(panel.level(lane, context)) * step >= F64(profiles[member].values[at]) * rounding
      }
    }
  }
}

// This is `is_screen_sound`, which the proof of the search starts from.
fn expect_sound(profiles: [Profile<u32>], context_count: Size, lanes: [List<u32>], detail: Detail) {
  panel = Panel(profiles, context_count, lanes, detail)
  for word, profile in profiles {
    totals = panel.add_up(Sketch(profile), [])
    for lane, members in lanes {
      for member in members {
        exact = similarity(profiles[min(Int(member), word)], profiles[max(Int(member), word)])
        expect exact.bits() <= F32.infinity().bits()
        expect exact <= bound_of(totals[lane], panel.units[lane])
        is_empty = profile.size() == 0 or profiles[member].size() == 0
        expect exact == 0.0 or (panel.units[lane] > 0.0 and not is_empty)
      }
    }
  }
}

test "the search's assumption holds for awkward weights" (seed: Int, detail: Detail) {
  var rng = random.new(seed)
  first = first_contexts[rng.below(3)]
  profiles = List.filled_by(4, _ => awkward_profile(first, edit rng)) + [Profile<u32> {}]
  lanes = List.filled_by(lane_count, _ => List.filled_by(rng.below(8) / 5, _ => u32(rng.below(5))))
  expect_sound(profiles, first + 200, lanes, detail)
}

test "and for profiles from a text, some of which are empty" (seed: Int, detail: Detail) {
  var rng = random.new(seed)
  period = period_of("Alone. {mouse_text(true, seed).lines().first_items(30).join(" ")}")
  words = List.filled_by(period.heads.size, word => u32(word))
  (half, _) = halves(period.size(), 7, edit rng)
  profiles = weighing.profiles<u32>(period, words, words.size, 2, half)
  expect_sound(
    profiles,
    words.size,
    words.chunks(1 + rng.below(4)).map(chunk => chunk.list()),
    detail,
  )
}
