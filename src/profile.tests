import random
import ./fixtures { Animal, period_of, prose }
import ./plain
import ./sample { halves }

test "a profile has the words that are unusually often near, in the same sentence" {
  period = period_of("far hot tea hot cup. Next next next.")
  tea = period.ids.get("tea") else panic("tea is in the text")
  concordance = Concordance(period.stream, [tea], 1, 1)
  hot = concordance.context_at(1) else panic("every word is a context")
  expect profiles(concordance, Sample.whole()) == [[Weight { context: hot, value: 1.0 }]]
}

test "profiles match the plain version" (sentences: List<List<Animal>>, seed: Int) {
  var rng = random.new(seed)
  period = period_of(prose(sentences))
  text = sentences.flatten()
  min_count = 1 + rng.below(3)
  window = [1, 2, 5, Int.max_value()][rng.below(4)]
  animals = Animal.all.filter(animal => text.has(animal))
  ids = animals.filter_map(animal => period.ids.get(animal.name))
  concordance = Concordance(period.stream, ids, min_count, window)
  (first, second) = halves(text.size, 1 + rng.below(6), edit rng)
  for sample in [Sample.whole(), first, second] {
    kept = List.filled_by(text.size, position => sample.has(position))
    expected = plain.profiles(sentences, kept, min_count, window)
    for index, profile in profiles(concordance, sample) {
      row = expected[Int(animals[index])]
      expect profile.size == row.count(value => value > 0.0)
      for position, animal in text {
        weight =
          profile.first_where(w => w.context == concordance.context_at(position)) else continue
        unit_value = row[Int(animal)] / plain.dot(row, row).sqrt()
        expect F64(weight.value).is_near(unit_value, plain.tolerance)
      }
    }
  }
}
