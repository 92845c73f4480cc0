// The whole comparison of two periods.
import parallel
import random
import ./concordance { Window }
import ./context { Context, fits_u16 }
import ./lexicon { WordId }
import ./neighbors { Finder }
import ./period { Period }
import ./plan { Plan }
import ./profile { profiles }
import ./ranking { Shift, is_ranked, rank, replaced }
import ./sample { PassageSize, Sample, halves }
import ./shortlists { Neighbor, NeighborCount }
import ./vocabulary { Both, Era, MinCount, Word, common_words, is_common }

pub type SplitCount = u32 where it >= 1

pub data Method {
  min_count: MinCount,
  window: Window,
  neighbors: NeighborCount,
  splits: SplitCount,
  passage: PassageSize,
  seed: Int,
}

// The company that each compared word keeps in one period.
pub data Company {
  neighbors: List<List<Neighbor>>,
  // for each split, how many of each word's neighbors its halves differ in
  trials: List<List<Size>>,
}

const collocate_count = 24

fn whole_neighbors<C: Context>(
  period: Period,
  ids: [WordId],
  method: Method,
) -> List<List<Neighbor>> {
  context_count = period.common_count(method.min_count)
  found = profiles<C>(
    period,
    ids,
    context_count,
    method.window,
    Sample.whole(),
    collocate_count: collocate_count,
  )
  var places = List<u32?>.filled(context_count, none)
  for place, id in ids { places[id] = u32(place) }
  collocates =
    found.map(profile => profile.collocates.filter_map(context => places[context.number()]))
  var finder = Finder(Plan.from_collocates(collocates), method.neighbors)
  finder.nearest(found, context_count)
}

// Each trial has its own stream of random numbers, so it doesn't matter when it's run.
fn survey<C: Context>(period: Period, era: Era, ids: [WordId], method: Method) -> Company {
  context_count = period.common_count(method.min_count)
  neighbors = whole_neighbors<C>(period, ids, method)
  plan = Plan(neighbors.map(list => list.map(neighbor => neighbor.word)))
  var finder = Finder(plan, method.neighbors)
  var trials = List<List<Size>>()
  for split in 0..Int(method.splits) {
    var rng = random.stream(method.seed, 2 * split + Int(era))
    (first, second) = halves(period.size(), method.passage, edit rng)
    found = [first, second].map(half => {
      finder.nearest(profiles<C>(period, ids, context_count, method.window, half), context_count)
    })

    trials.push(parallel.filled_by(ids.size, word => replaced(found[0][word], found[1][word])))
  }

  Company { neighbors, trials }
}

fn Company.new(periods: Both<Period>, era: Era, words: [Word], method: Method) -> Company {
  period = periods.get(era)
  ids = words.map(word => word.ids.get(era))
  if fits_u16(period.common_count(method.min_count)) {
    survey<u16>(period, era, ids, method)
  } else {
    survey<u32>(period, era, ids, method)
  }
}

pub data Study { words: List<Word>, company: Both<Company>, ranking: List<Shift> }

// With so few words, each would have all the others as neighbors, and nothing could change.
pub data TooFewWords { found: Size }

pub fn compare(periods: Both<Period>, method: Method) -> Study {
  claim if succeeds {
    every word in result.words { is_common(word, periods, method.min_count) }
  }

  claim if succeeds {
    result.ranking.size == result.words.size and is_ranked(result.ranking)
  }

  words = common_words(periods, method.min_count)
  if words.size - 1 <= method.neighbors { fail TooFewWords { found: words.size } }

  earlier = Company(periods, :earlier, words, method)
  later = Company(periods, :later, words, method)
  var shifts = parallel.filled_by(words.size, word => Shift {
    word,
    change: replaced(earlier.neighbors[word], later.neighbors[word]),
    trials: earlier.trials.map(trial => trial[word]) + later.trials.map(trial => trial[word]),
  })

  rank(edit shifts)
  Study { words, company: Both { earlier, later }, ranking: shifts }
}
