import random
import ./fixtures { Animal, id_of, period_of, prose }
import ./plain
import ./sample { halves }

test "a profile has the words that are unusually often near, in the same sentence" {
  period = period_of("far hot tea hot cup. Next next next.")
  found = profiles<u32>(period, [id_of(period, "tea")], period.common_count(1), 1, Sample.whole())
  expect found.size == 1
    and found[0].contexts == [id_of(period, "hot")]
    and found[0].values == [1.0]
}

fn expect_plain_profiles(sentences: [List<Animal>], seed: Int) {
  var rng = random.new(seed)
  period = period_of(prose(sentences))
  text = sentences.flatten()
  min_count = 1 + rng.below(3)
  window = [1, 2, 5, Int.max_value()][rng.below(4)]
  animals = Animal.all.filter(animal => period.count(animal.name) >= min_count)
  ids = animals.map(animal => id_of(period, animal.name))
  context_count = period.common_count(min_count)
  (first, second) = halves(text.size, 1 + rng.below(6), edit rng)
  for sample in [Sample.whole(), first, second] {
    kept = List.filled_by(text.size, position => sample.has(position))
    expected = plain.profiles(sentences, kept, min_count, window)
    wide = profiles<u32>(period, ids, context_count, window, sample)
    for index, profile in profiles<u16>(
      period,
      ids,
      context_count,
      window,
      sample,
      rng.below(200),
    ) {
      row = expected[Int(animals[index])]
      expect profile.size() == row.count(value => value > 0.0)
      expect profile.values == wide[index].values
      expect profile.contexts.map(context => u32(context)) == wide[index].contexts
      expect Set.of(profile.contexts).size == profile.size()
      for at, context in profile.contexts {
        animal = Animal.from_name(period.heads[context]) else panic("the text has only animals")
        unit_value = row[Int(animal)] / plain.dot(row, row).sqrt()
        expect F64(profile.values[at]).is_near(unit_value, plain.tolerance)
      }
    }
  }
}

test "profiles match the plain version" (sentences: List<List<Animal>>, seed: Int) {
  expect_plain_profiles(sentences, seed)
}

test "so they do with several pages, and long sentences" {
  seed = each(0..8)
  var rng = random.new(seed)
  sizes = List.filled(140, 2) + [31, 32, 33, 65, 210]
  sentences = sizes.map(size => List.filled_by(size, _ => Animal.all[rng.below(5)]))
  expect_plain_profiles(sentences, seed)
}

test "contexts are listed by band, and then nearest first before the word and after it" {
  set_time_limit(120s)
  filler = List.filled_by(band_size - 2, number => "w{number}").join(" ")
  period = period_of("one two. {filler}. late one tea later two.")
  found = profiles<u16>(period, [id_of(period, "tea")], period.common_count(1), 4, Sample.whole())
  expect found[0].contexts.map(context => period.heads[context]) == ["one", "two", "late", "later"]
}

test "collocates are the strongest contexts that were met three times" {
  text = "Hot tea. ".repeat(3) + "Green tea. ".repeat(5) + "Odd tea. " + "Other words. ".repeat(9)
  period = period_of(text)
  found = profiles<u16>(period, [id_of(period, "tea")], 6, 4, Sample.whole(), collocate_count: 5)
  expect found[0].collocates.map(context => period.heads[context]) == ["green", "hot"]
}
