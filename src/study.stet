// The whole comparison of two periods.
import parallel
import random
import ./concordance { Concordance, Window }
import ./neighbors { Finder }
import ./period { Period }
import ./plan { Plan }
import ./profile { Profile, profiles }
import ./ranking { Shift, is_ranked, rank, replaced }
import ./sample { PassageSize, Sample, halves }
import ./shortlists { Neighbor, NeighborCount }
import ./vocabulary { Both, MinCount, Word, common_words, is_common }

pub type SplitCount = u32 where it >= 1

pub data Method {
  min_count: MinCount,
  window: Window,
  neighbors: NeighborCount,
  splits: SplitCount,
  passage: PassageSize,
  seed: Int,
}

// The company that each compared word keeps in one sample.
pub data Company { profiles: List<Profile>, neighbors: List<List<Neighbor>> }

fn Company.new(concordance: Concordance, sample: Sample, edit finder: Finder) -> Company {
  found = profiles(concordance, sample)
  closest = finder.nearest(found, concordance.context_count)
  Company { profiles: found, neighbors: closest }
}

fn Company.plan(self) -> Plan {
  Plan(@neighbors.map(list => list.map(neighbor => neighbor.word)))
}

// How many of each word's neighbors differ between two random halves of one period. Each trial has
// its own stream of random numbers, so it doesn't matter when it's run.
fn noise_trial(
  concordance: Concordance,
  method: Method,
  edit finder: Finder,
  trial: Int,
) -> List<Size> {
  var rng = random.stream(method.seed, trial)
  (first, second) = halves(concordance.tokens.size, method.passage, edit rng)
  before = Company(concordance, first, edit finder).neighbors
  after = Company(concordance, second, edit finder).neighbors
  parallel.filled_by(before.size, word => replaced(before[word], after[word]))
}

pub data Study {
  words: List<Word>,
  concordances: Both<Concordance>,
  company: Both<Company>,
  ranking: List<Shift>,
}

// With so few words, each would have all the others as neighbors, and nothing could change.
pub data TooFewWords { found: Size }

pub fn compare(periods: Both<Period>, method: Method) -> Study {
  claim if succeeds {
    every word in result.words { is_common(word, periods, method.min_count) }
  }

  claim if succeeds {
    result.ranking.size == result.words.size and is_ranked(result.ranking)
  }

  words = common_words(periods, method.min_count)
  if words.size - 1 <= method.neighbors { fail TooFewWords { found: words.size } }

  earlier = Concordance(
    periods.earlier.stream,
    words.map(word => word.ids.earlier),
    method.min_count,
    method.window,
  )
  later = Concordance(
    periods.later.stream,
    words.map(word => word.ids.later),
    method.min_count,
    method.window,
  )
  var blind = Finder(Plan.blind(words.size), method.neighbors)
  before = Company(earlier, Sample.whole(), edit blind)
  var earlier_finder = Finder(before.plan(), method.neighbors), across = copy earlier_finder
  after = Company(later, Sample.whole(), edit across)
  var later_finder = Finder(after.plan(), method.neighbors)
  var trials = List<List<Size>>()
  for split in 0..Int(method.splits) {
    trials.push(noise_trial(earlier, method, edit earlier_finder, 2 * split))
    trials.push(noise_trial(later, method, edit later_finder, 2 * split + 1))
  }

  var shifts = List.filled_by(words.size, word => Shift {
    word,
    change: replaced(before.neighbors[word], after.neighbors[word]),
    trials: trials.map(trial => trial[word]),
  })

  rank(edit shifts)
  Study {
    words,
    concordances: Both { earlier, later },
    company: Both { earlier: before, later: after },
    ranking: shifts,
  }
}
