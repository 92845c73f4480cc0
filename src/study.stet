// The whole comparison of two periods.
import parallel
import random
import ./concordance { Window }
import ./context { Context, fits_u16 }
import ./lexicon { WordId }
import ./neighbors { Finder }
import ./period { Period }
import ./plan { Plan }
import ./profile { profiles }
import ./ranking { Shift, has_word, is_ranked, rank, replaced }
import ./sample { PassageSize, Sample, halves }
import ./shortlists { Neighbor, NeighborCount }
import ./vocabulary { Both, Era, MinCount, Word, common_words, is_vocabulary }

pub type SplitCount = u32 where it >= 1

pub data Method {
  min_count: MinCount,
  window: Window,
  neighbors: NeighborCount,
  splits: SplitCount,
  passage: PassageSize,
  seed: Int,
}

// The company that each compared word keeps in one period.
pub data Company {
  neighbors: List<List<Neighbor>>,
  // for each split, how many of each word's neighbors its halves differ in
  trials: List<List<Size>>,
}

const collocate_count = 24

fn whole_neighbors<C: Context>(
  period: Period,
  ids: [WordId],
  method: Method,
) -> List<List<Neighbor>> {
  context_count = period.common_count(method.min_count)
  found = profiles<C>(
    period,
    ids,
    context_count,
    method.window,
    Sample.whole(),
    collocate_count: collocate_count,
  )
  var places = List<u32?>.filled(context_count, none)
  for place, id in ids { places[id] = u32(place) }
  collocates =
    found.map(profile => profile.collocates.filter_map(context => places[context.number()]))
  var finder = Finder(Plan.from_collocates(collocates), method.neighbors)
  finder.nearest(found, context_count)
}

// Each trial has its own stream of random numbers, so it doesn't matter when it's run.
fn survey<C: Context>(period: Period, era: Era, ids: [WordId], method: Method) -> Company {
  claim result.trials.size == method.splits

  context_count = period.common_count(method.min_count)
  neighbors = whole_neighbors<C>(period, ids, method)
  plan = Plan(neighbors.map(list => list.map(neighbor => neighbor.word)))
  var finder = Finder(plan, method.neighbors)
  var trials = List<List<Size>>()
  for split in 0..Int(method.splits) {
    var rng = random.stream(method.seed, 2 * split + Int(era))
    (first, second) = halves(period.size(), method.passage, edit rng)
    found = [first, second].map(half => {
      finder.nearest(profiles<C>(period, ids, context_count, method.window, half), context_count)
    })

    trials.push(parallel.filled_by(ids.size, word => replaced(found[0][word], found[1][word])))
  }

  Company { neighbors, trials }
}

fn Company.new(periods: Both<Period>, era: Era, words: [Word], method: Method) -> Company {
  claim result.trials.size == method.splits

  period = periods.get(era)
  ids = words.map(word => word.ids.get(era))
  if fits_u16(period.common_count(method.min_count)) {
    survey<u16>(period, era, ids, method)
  } else {
    survey<u32>(period, era, ids, method)
  }
}

pub data Study { words: List<Word>, company: Both<Company>, ranking: List<Shift> }

// With so few words, each would have all the others as neighbors, and nothing could change.
pub data TooFewWords { found: Size }

// The shift has its own word's change between the periods, and its changes in all the trials.
pub spec fn is_measured(shift: Shift, company: Both<Company>) -> Bool {
  (earlier, later) = (company.earlier, company.later)
  earlier.neighbors.get(shift.word) is some(before)
    and later.neighbors.get(shift.word) is some(after)
    and shift.change
      == max(before.size, after.size) - before.count(neighbor => has_word(after, neighbor.word))
    and shift.trials.size == earlier.trials.size + later.trials.size
    and every at, trial in earlier.trials + later.trials {
      trial.get(shift.word) == shift.trials[at]
    }
}

fn measure(word: Size, company: Both<Company>) -> Shift {
  claim result.word == word and is_measured(result, company)

  Both { earlier, later } = company
  var trials = List<Size>()
  for trial in earlier.trials { trials.push(trial[word]) }
  for trial in later.trials { trials.push(trial[word]) }
  Shift { word, change: replaced(earlier.neighbors[word], later.neighbors[word]), trials }
}

// Each word is ranked once.
pub spec fn ranks_each(ranking: [Shift], word_count: Int) -> Bool {
  ranking.size == word_count
    and ranking.all_distinct(shift => shift.word)
    and (every shift in ranking { shift.word < word_count })
    and every word in 0..word_count {
      any shift in ranking { shift.word == word }
    }
}

// The study ranks each word that's eligible, by that word's own measurements.
pub spec fn Study.is_of(self, periods: Both<Period>, method: Method) -> Bool {
  is_vocabulary(@words, periods, method.min_count)
    and ranks_each(@ranking, @words.size)
    and is_ranked(@ranking)
    and every shift in @ranking {
      is_measured(shift, @company) and shift.trials.size == 2 * method.splits
    }
}

pub fn compare(periods: Both<Period>, method: Method) -> Study {
  claim fails == (common_words(periods, method.min_count).size < method.neighbors + 2)
  claim if succeeds {
    result.is_of(periods, method) and result.words.size >= method.neighbors + 2
  }

  words = common_words(periods, method.min_count)
  if words.size - 1 <= method.neighbors { fail TooFewWords { found: words.size } }

  company = Both {
    earlier: Company(periods, :earlier, words, method),
    later: Company(periods, :later, words, method),
  }

  var shifts = parallel.filled_by(words.size, word => measure(word, company))
  rank(edit shifts)
  prove shifts.all_distinct(shift => shift.word)
  Study { words, company, ranking: shifts }
}
