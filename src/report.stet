// What the linguist is told, apart from how it's laid out.
import ./examples { Example, choose, evidence }
import ./period { Period }
import ./ranking { Shift, has_word }
import ./study { Method, Study, compare }
import ./vocabulary { Both, Era }

pub data Totals { files: Size, sentences: Size, words: Size }

// A neighbor is `shared` if the word has it in both periods.
pub data NamedNeighbor { word: Text, similarity: F32, shared: Bool }

// How one period uses a word.
pub data Usage { count: Size, neighbors: List<NamedNeighbor>, examples: List<Example> }

pub data Entry {
  rank: Size,
  word: Text,
  change: Size,
  noise: Size,
  within_noise: Bool,
  usage: Both<Usage>,
}

pub data Report {
  method: Method,
  totals: Both<Totals>,
  ranked: Size,
  beyond_noise: Size,
  entries: List<Entry>,
}

fn Totals.new(period: Period) -> Totals {
  Totals {
    files: period.documents.size,
    sentences: period.sentences.size,
    words: period.stream.tokens.size,
  }
}

fn Usage.new(
  periods: Both<Period>,
  study: Study,
  era: Era,
  word: Size,
  example_count: Size,
) -> Usage {
  company = study.company.get(era)
  list = company.neighbors[word]
  other = study.company.get(era.other()).neighbors[word]
  named = list.map(neighbor => NamedNeighbor {
    word: study.words[neighbor.word].text,
    similarity: neighbor.similarity,
    shared: has_word(other, neighbor.word),
  })

  // Examples should show what's particular to this period, if anything is.
  everyone = list.map(neighbor => neighbor.word)
  particular = everyone.filter(neighbor => not has_word(other, neighbor))
  telling = if particular.is_empty() { everyone } else { particular }
  concordance = study.concordances.get(era)
  worth = evidence(company.profiles, concordance.context_count, word, telling)
  Usage {
    count: study.words[word].counts.get(era),
    neighbors: named,
    examples: choose(periods.get(era), concordance, word, worth, example_count),
  }
}

fn Entry.new(periods: Both<Period>, study: Study, place: Size, example_count: Size) -> Entry {
  shift = study.ranking[place]
  Entry {
    rank: place + 1,
    word: study.words[shift.word].text,
    change: shift.change,
    noise: shift.noise(),
    within_noise: shift.is_within_noise(),
    usage: Both {
      earlier: Usage(periods, study, :earlier, shift.word, example_count),
      later: Usage(periods, study, :later, shift.word, example_count),
    },
  }
}

// Which part of the ranking to show, and with how many examples from each period.
pub data Selection { top: Size, examples: Size }

pub fn Report.new(periods: Both<Period>, method: Method, selection: Selection) -> Report {
  study = compare(periods, method)
  var entries = List<Entry>()
  for place in 0..study.ranking.size {
    if entries.size == selection.top { break }
    entries.push(Entry(periods, study, place, selection.examples))
  }

  Report {
    method,
    totals: Both { earlier: Totals(periods.earlier), later: Totals(periods.later) },
    ranked: study.ranking.size,
    beyond_noise: study.ranking.count(shift => not shift.is_within_noise()),
    entries,
  }
}
