// What the linguist is told, apart from how it's laid out.
import ./neighbors { Neighbor }
import ./period { Period }
import ./ranking { Shift, has_word }
import ./study { Method, Study, compare }
import ./vocabulary { Both }

pub data Totals { files: Size, sentences: Size, words: Size }

// A neighbor is `shared` if the word has it in both periods.
pub data NamedNeighbor { word: Text, similarity: F32, shared: Bool }

// How one period uses a word.
pub data Usage { count: Size, neighbors: List<NamedNeighbor> }

pub data Entry {
  rank: Size,
  word: Text,
  change: Size,
  noise: Size,
  within_noise: Bool,
  usage: Both<Usage>,
}

pub data Report {
  method: Method,
  totals: Both<Totals>,
  ranked: Size,
  beyond_noise: Size,
  entries: List<Entry>,
}

fn Totals.new(period: Period) -> Totals {
  Totals {
    files: period.documents.size,
    sentences: period.sentences.size,
    words: period.stream.tokens.size,
  }
}

fn name_neighbors(study: Study, list: [Neighbor], other: [Neighbor]) -> List<NamedNeighbor> {
  list.map(neighbor => NamedNeighbor {
    word: study.words[neighbor.word].text,
    similarity: neighbor.similarity,
    shared: has_word(other, neighbor.word),
  })
}

fn Entry.new(study: Study, shift: Shift, rank: Size) -> Entry {
  word = study.words[shift.word]
  before = study.company.earlier.neighbors[shift.word]
  after = study.company.later.neighbors[shift.word]
  Entry {
    rank,
    word: word.text,
    change: shift.change,
    noise: shift.noise(),
    within_noise: shift.is_within_noise(),
    usage: Both {
      earlier: Usage {
        count: word.counts.earlier,
        neighbors: name_neighbors(study, before, after),
      },
      later: Usage { count: word.counts.later, neighbors: name_neighbors(study, after, before) },
    },
  }
}

pub fn Report.new(periods: Both<Period>, method: Method, top: Size) -> Report {
  study = compare(periods, method)
  var entries = List<Entry>()
  for place, shift in study.ranking {
    if entries.size == top { break }
    entries.push(Entry(study, shift, place + 1))
  }

  Report {
    method,
    totals: Both { earlier: Totals(periods.earlier), later: Totals(periods.later) },
    ranked: study.ranking.size,
    beyond_noise: study.ranking.count(shift => not shift.is_within_noise()),
    entries,
  }
}
