// Lemmas that carry a study's claims over to the report.
part of report

proof fn is_true_usage(usage: Usage, word: Word, periods: Both<Period>, era: Era, min_count: Int) {
  require is_common(word, periods, min_count), usage.count == word.counts.get(era)
  require are_examples_of(usage.examples, word.ids.get(era), periods.get(era))
  require usage.has_true_forms(word.text, periods.get(era))
  claim is_true_of(usage, word.text, periods.get(era), min_count)
}

// No two words are spelled alike, so comparing neighbors by name is comparing them by number.
proof fn has_same_neighbors(
  usage: Usage,
  other: Usage,
  own: [Neighbor],
  others: [Neighbor],
  words: [Word],
) {
  require usage.names(own, others, words), other.names(others, own, words)
  require words.all_distinct(word => word.text)
  claim every neighbor in usage.neighbors { neighbor.shared == other.has_neighbor(neighbor.word) }
  claim usage.neighbors.count(neighbor => other.has_neighbor(neighbor.word))
    == own.count(neighbor => has_word(others, neighbor.word))
}

proof fn has_asked_words(
  entries: [Entry],
  study: Study,
  selection: Selection,
  periods: Both<Period>,
  method: Method,
) {
  require study.is_of(periods, method), are_selected(entries, study, selection)
  require every lookup in selection.lookups { is_eligible(lookup.head, periods, method.min_count) }
  claim selection.hide_noise or every lookup in selection.lookups {
    any entry in entries { entry.word == lookup.head }
  }

  if not selection.hide_noise {
    prove every lookup in selection.lookups {
      any entry in entries { entry.word == lookup.head }
    }
  }
}
