// What the linguist is told, apart from how it's laid out.
import json { Json }
import ./examples { Example, Subject, are_examples_of, choose, is_example_of }
import ./period { Period }
import ./ranking { Shift, has_word }
import ./study { Method, Study, compare }
import ./vocabulary { Both, Era, Word, count_uses, is_common, is_counted, is_enough }

pub data Totals { files: Size, sentences: Size, words: Size }

// A neighbor is `shared` if the word has it in both periods.
pub data NamedNeighbor { word: Text, similarity: F32, shared: Bool }

// How one period uses a word.
pub data Usage { count: Size, neighbors: List<NamedNeighbor>, examples: List<Example> }

pub data Entry {
  rank: Size,
  word: Text,
  change: Size,
  noise: Size,
  within_noise: Bool,
  usage: Both<Usage>,
}

pub data Report {
  method: Method,
  totals: Both<Totals>,
  ranked: Size,
  beyond_noise: Size,
  entries: List<Entry>,
}

Report is Json

fn Totals.new(period: Period) -> Totals {
  Totals {
    files: period.files.size,
    sentences: period.pages.sum(page => page.sizes.size),
    words: period.size(),
  }
}

// Examples should show what's particular to a period, if anything is.
fn subject(study: Study, era: Era, word: Size) -> Subject {
  claim result.word == study.words[word].ids.get(era)

  other = study.company.get(era.other()).neighbors[word]
  everyone = study.company.get(era).neighbors[word].map(neighbor => neighbor.word)
  particular = everyone.filter(neighbor => not has_word(other, neighbor))
  telling = if particular.is_empty() { everyone } else { particular }
  Subject {
    word: study.words[word].ids.get(era),
    neighbors: telling.map(neighbor => study.words[neighbor].ids.get(era)),
  }
}

// One period's examples for each of these places in the ranking.
fn illustrate(
  period: Period,
  era: Era,
  study: Study,
  places: [Size],
  method: Method,
  count: Size,
) -> List<List<Example>> {
  claim result.size == places.size
  claim every at, place in places {
    study.ranking.get(place) is some(shift)
      and study.words.get(shift.word) is some(word)
      and are_examples_of(result[at], word.ids.get(era), period)
  }

  subjects = places.map(place => subject(study, era, study.ranking[place].word))
  choose(period, subjects, period.common_count(method.min_count), method.window, count)
}

fn Usage.new(study: Study, era: Era, word: Size, examples: [Example]) -> Usage {
  claim result.count == study.words[word].counts.get(era) and identical(result.examples, examples)

  other = study.company.get(era.other()).neighbors[word]
  named = study.company.get(era).neighbors[word].map(neighbor => NamedNeighbor {
    word: study.words[neighbor.word].text,
    similarity: neighbor.similarity,
    shared: has_word(other, neighbor.word),
  })

  Usage { count: study.words[word].counts.get(era), neighbors: named, examples }
}

fn Entry.new(study: Study, place: Size, earlier: [Example], later: [Example]) -> Entry {
  claim identical(result.usage.earlier.examples, earlier)
    and identical(result.usage.later.examples, later)
  claim study.ranking.get(place) is some(shift)
    and study.words.get(shift.word) is some(word)
    and result.word == word.text
    and result.change == shift.change
    and result.usage.earlier.count == word.counts.earlier
    and result.usage.later.count == word.counts.later
  claim result.within_noise == (result.change <= result.noise)

  shift = study.ranking[place]
  Entry {
    rank: place + 1,
    word: study.words[shift.word].text,
    change: shift.change,
    noise: shift.noise(),
    within_noise: shift.is_within_noise(),
    usage: Both {
      earlier: Usage(study, :earlier, shift.word, earlier),
      later: Usage(study, :later, shift.word, later),
    },
  }
}

// Which part of the ranking to show, and with how many examples from each period.
pub data Selection {
  top: Size,
  words: List<Text>,  // Normal forms. If there are any, they're shown in place of the top ones.
  hide_noise: Bool,
  examples: Size,
}

// The places in the ranking that are shown, in order. A large corpus has enough erratic rare words
// to fill the top places, so the top words beyond noise are shown wherever they are.
fn Selection.places(self, ranking: [Shift], words: [Word]) -> List<Size> {
  claim every i in 1..result.size { result[i - 1] < result[i] }
  claim every place in result { place < ranking.size }

  var places = List<Size>(), leads: Size = 0
  for place, shift in ranking {
    is_lead = not shift.is_within_noise()
    is_top = if is_lead { leads < @top } else { place < @top }
    is_wanted = if @words.is_empty() { is_top } else { @words.has(words[shift.word].text) }
    if is_wanted and (is_lead or not @hide_noise) { places.push(place) }
    if is_lead { leads += 1 }
  }

  places
}

// A word that was asked for by name can't be ranked.
pub data TooRare { word: Text, counts: Both<Size> }

// The count is the period's own and is high enough, and each example is quoted unchanged from it
// and has the word.
spec fn is_true_of(usage: Usage, word: Str, period: Period, min_count: Int) -> Bool {
  opaque

  is_counted(word, usage.count, period, min_count)
    and every example in usage.examples { is_example_of(example, word, period) }
}

proof fn is_true(usage: Usage, word: Word, periods: Both<Period>, era: Era, min_count: Int) {
  require is_common(word, periods, min_count), usage.count == word.counts.get(era)
  require are_examples_of(usage.examples, word.ids.get(era), periods.get(era))
  claim is_true_of(usage, word.text, periods.get(era), min_count)
}

pub fn Report.new(periods: Both<Period>, method: Method, selection: Selection) -> Report {
  claim if succeeds {
    every entry in result.entries {
      is_true_of(entry.usage.earlier, entry.word, periods.earlier, method.min_count)
        and is_true_of(entry.usage.later, entry.word, periods.later, method.min_count)
        and entry.within_noise == (entry.change <= entry.noise)
    }
  }

  claim if succeeds {
    every i in 1..result.entries.size { result.entries[i - 1].change >= result.entries[i].change }
  }

  for word in selection.words {
    counts = count_uses(periods, word)
    if not is_enough(counts, method.min_count) { fail TooRare { word, counts } }
  }

  study = compare(periods, method)
  places = selection.places(study.ranking, study.words)
  earlier = illustrate(periods.earlier, :earlier, study, places, method, selection.examples)
  later = illustrate(periods.later, :later, study, places, method, selection.examples)
  var entries = List<Entry>()
  for at, place in places {
    invariant entries.size == at
    invariant every i, entry in entries { entry.change == study.ranking[places[i]].change }
    invariant every entry in entries {
      is_true_of(entry.usage.earlier, entry.word, periods.earlier, method.min_count)
        and is_true_of(entry.usage.later, entry.word, periods.later, method.min_count)
        and entry.within_noise == (entry.change <= entry.noise)
    }

    entry = Entry(study, place, earlier[at], later[at])
    spec word = study.words[study.ranking[place].word]
    prove are_examples_of(earlier[at], word.ids.earlier, periods.earlier)
    prove are_examples_of(later[at], word.ids.later, periods.later)
    proof is_true(entry.usage.earlier, word, periods, :earlier, method.min_count)
    proof is_true(entry.usage.later, word, periods, :later, method.min_count)
    entries.push(entry)
  }

  Report {
    method,
    totals: Both { earlier: Totals(periods.earlier), later: Totals(periods.later) },
    ranked: study.ranking.size,
    beyond_noise: study.ranking.count(shift => not shift.is_within_noise()),
    entries,
  }
}
