// What the linguist is told, apart from how it's laid out.
import json { Json }
import ./examples { Example, Subject, choose, is_quoted_from }
import ./period { Period }
import ./ranking { Shift, has_word }
import ./study { Method, Study, compare }
import ./vocabulary { Both, Era, Word, count_uses, is_counted, is_enough }

pub data Totals { files: Size, sentences: Size, words: Size }

// A neighbor is `shared` if the word has it in both periods.
pub data NamedNeighbor { word: Text, similarity: F32, shared: Bool }

// How one period uses a word.
pub data Usage { count: Size, neighbors: List<NamedNeighbor>, examples: List<Example> }

pub data Entry {
  rank: Size,
  word: Text,
  change: Size,
  noise: Size,
  within_noise: Bool,
  usage: Both<Usage>,
}

pub data Report {
  method: Method,
  totals: Both<Totals>,
  ranked: Size,
  beyond_noise: Size,
  entries: List<Entry>,
}

Report is Json

fn Totals.new(period: Period) -> Totals {
  Totals {
    files: period.files.size,
    sentences: period.pages.sum(page => page.sizes.size),
    words: period.size(),
  }
}

// Examples should show what's particular to a period, if anything is.
fn subject(study: Study, era: Era, word: Size) -> Subject {
  other = study.company.get(era.other()).neighbors[word]
  everyone = study.company.get(era).neighbors[word].map(neighbor => neighbor.word)
  particular = everyone.filter(neighbor => not has_word(other, neighbor))
  telling = if particular.is_empty() { everyone } else { particular }
  Subject {
    word: study.words[word].ids.get(era),
    neighbors: telling.map(neighbor => study.words[neighbor].ids.get(era)),
  }
}

// One period's examples for each of these places in the ranking.
fn illustrate(
  period: Period,
  era: Era,
  study: Study,
  places: [Size],
  method: Method,
  count: Size,
) -> List<List<Example>> {
  claim every examples in result {
    every example in examples { is_quoted_from(example, period) }
  }

  subjects = places.map(place => subject(study, era, study.ranking[place].word))
  choose(period, subjects, period.common_count(method.min_count), method.window, count)
}

fn Usage.new(study: Study, era: Era, word: Size, examples: [Example]) -> Usage {
  claim result.count == study.words[word].counts.get(era) and result.examples == examples

  other = study.company.get(era.other()).neighbors[word]
  named = study.company.get(era).neighbors[word].map(neighbor => NamedNeighbor {
    word: study.words[neighbor.word].text,
    similarity: neighbor.similarity,
    shared: has_word(other, neighbor.word),
  })

  Usage { count: study.words[word].counts.get(era), neighbors: named, examples }
}

fn Entry.new(study: Study, place: Size, earlier: [Example], later: [Example]) -> Entry {
  shift = study.ranking[place]
  Entry {
    rank: place + 1,
    word: study.words[shift.word].text,
    change: shift.change,
    noise: shift.noise(),
    within_noise: shift.is_within_noise(),
    usage: Both {
      earlier: Usage(study, :earlier, shift.word, earlier),
      later: Usage(study, :later, shift.word, later),
    },
  }
}

// Which part of the ranking to show, and with how many examples from each period.
pub data Selection {
  top: Size,
  words: List<Text>,  // Normal forms. If there are any, they're shown in place of the top ones.
  hide_noise: Bool,
  examples: Size,
}

// The places in the ranking that are shown, in order. A large corpus has enough erratic rare words
// to fill the top places, so the top words beyond noise are shown wherever they are.
fn Selection.places(self, ranking: [Shift], words: [Word]) -> List<Size> {
  claim every i in 1..result.size { result[i - 1] < result[i] }

  var places = List<Size>(), leads: Size = 0
  for place, shift in ranking {
    is_lead = not shift.is_within_noise()
    is_top = if is_lead { leads < @top } else { place < @top }
    is_wanted = if @words.is_empty() { is_top } else { @words.has(words[shift.word].text) }
    if is_wanted and (is_lead or not @hide_noise) { places.push(place) }
    if is_lead { leads += 1 }
  }

  places
}

// A word that was asked for by name can't be ranked.
pub data TooRare { word: Text, counts: Both<Size> }

// The count is the period's own and is high enough, and each example is quoted unchanged from it.
spec fn is_true_of(usage: Usage, word: Str, period: Period, min_count: Int) -> Bool {
  is_counted(word, usage.count, period, min_count)
    and every example in usage.examples { is_quoted_from(example, period) }
}

pub fn Report.new(periods: Both<Period>, method: Method, selection: Selection) -> Report {
  claim if succeeds {
    every entry in result.entries {
      is_true_of(entry.usage.earlier, entry.word, periods.earlier, method.min_count)
        and is_true_of(entry.usage.later, entry.word, periods.later, method.min_count)
        and entry.within_noise == (entry.change <= entry.noise)
    }
  }

  claim if succeeds {
    every i in 1..result.entries.size { result.entries[i - 1].change >= result.entries[i].change }
  }

  for word in selection.words {
    counts = count_uses(periods, word)
    if not is_enough(counts, method.min_count) { fail TooRare { word, counts } }
  }

  study = compare(periods, method)
  places = selection.places(study.ranking, study.words)
  earlier = illustrate(periods.earlier, :earlier, study, places, method, selection.examples)
  later = illustrate(periods.later, :later, study, places, method, selection.examples)
  entries = List.filled_by(places.size, at => Entry(study, places[at], earlier[at], later[at]))
  Report {
    method,
    totals: Both { earlier: Totals(periods.earlier), later: Totals(periods.later) },
    ranked: study.ranking.size,
    beyond_noise: study.ranking.count(shift => not shift.is_within_noise()),
    entries,
  }
}
