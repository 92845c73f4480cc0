// The whole comparison of two periods.
import parallel
import random
import ./concordance { Concordance, Window }
import ./neighbors { Neighbor, NeighborCount, nearest }
import ./period { Period }
import ./profile { Profile, profiles }
import ./ranking { Shift, is_ranked, rank, replaced }
import ./sample { PassageSize, Sample, halves }
import ./vocabulary { Both, MinCount, Word, common_words, is_common }

pub type SplitCount = u32 where it >= 1

pub data Method {
  min_count: MinCount,
  window: Window,
  neighbors: NeighborCount,
  splits: SplitCount,
  passage: PassageSize,
  seed: Int,
}

// The company that each compared word keeps in one sample.
pub data Company { profiles: List<Profile>, neighbors: List<List<Neighbor>> }

fn Company.new(concordance: Concordance, sample: Sample, limit: NeighborCount) -> Company {
  found = profiles(concordance, sample)
  closest = nearest(found, concordance.context_count, limit)
  Company { profiles: found, neighbors: closest }
}

// How many of each word's neighbors differ between two random halves of one period. Each trial has
// its own stream of random numbers, so it doesn't matter which core runs it, or when.
fn noise_trial(concordance: Concordance, method: Method, trial: Int) -> List<Size> {
  var rng = random.stream(method.seed, trial)
  (first, second) = halves(concordance.tokens.size, method.passage, edit rng)
  before = Company(concordance, first, method.neighbors).neighbors
  after = Company(concordance, second, method.neighbors).neighbors
  List.filled_by(before.size, word => replaced(before[word], after[word]))
}

pub data Study {
  words: List<Word>,
  concordances: Both<Concordance>,
  company: Both<Company>,
  ranking: List<Shift>,
}

// With so few words, each would have all the others as neighbors, and nothing could change.
pub data TooFewWords { found: Size }

pub fn compare(periods: Both<Period>, method: Method) -> Study {
  claim if succeeds {
    every word in result.words { is_common(word, periods, method.min_count) }
  }

  claim if succeeds {
    result.ranking.size == result.words.size and is_ranked(result.ranking)
  }

  words = common_words(periods, method.min_count)
  if words.size - 1 <= method.neighbors { fail TooFewWords { found: words.size } }

  earlier = Concordance(
    periods.earlier.stream,
    words.map(word => word.ids.earlier),
    method.min_count,
    method.window,
  )
  later = Concordance(
    periods.later.stream,
    words.map(word => word.ids.later),
    method.min_count,
    method.window,
  )
  ((before, after), trials) = parallel.both_complete(
    () => parallel.both_complete(
      () => Company(earlier, Sample.whole(), method.neighbors),
      () => Company(later, Sample.whole(), method.neighbors),
    ),
    () => parallel.filled_by(2 * Int(method.splits), trial => {
      noise_trial(if trial % 2 == 0 { earlier } else { later }, method, trial)
    }),
  )

  var shifts = List.filled_by(words.size, word => Shift {
    word,
    change: replaced(before.neighbors[word], after.neighbors[word]),
    trials: trials.map(trial => trial[word]),
  })

  rank(edit shifts)
  Study {
    words,
    concordances: Both { earlier, later },
    company: Both { earlier: before, later: after },
    ranking: shifts,
  }
}
