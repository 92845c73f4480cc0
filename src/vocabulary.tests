import ./fixtures { Animal, period_of, prose }

test "a word has to reach the minimum in both periods" {
  periods = Both {
    earlier: period_of("edge edge faded faded faded risen gone gone top top top"),
    later: period_of("top top edge edge faded risen risen risen new new"),
  }

  expect common_words(periods, 2).map(word => (word.text, word.counts.earlier, word.counts.later))
    == [("top", 3, 2), ("edge", 2, 2)]
}

test "exactly the common words are chosen" (earlier: List<Animal>, later: List<Animal>) {
  periods = Both { earlier: period_of(prose([earlier])), later: period_of(prose([later])) }
  for min_count in 1..=3 {
    chosen = common_words(periods, min_count)
    for animal in Animal.all {
      is_wanted = [earlier, later].all(text => text.count(each => each == animal) >= min_count)
      expect chosen.count(word => word.text == animal.name) == Int(is_wanted)
    }

    for word in chosen {
      expect periods.earlier.heads[word.ids.earlier] == word.text
      expect periods.later.heads[word.ids.later] == word.text
    }
  }
}
