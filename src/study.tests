import ./fixtures { id_of, mouse_text, period_of }
import ./plain_search { plain_nearest }

const method = Method { min_count: 5, window: 4, neighbors: 6, splits: 3, passage: 20, seed: 1 }

fn mouse_periods(has_moved: Bool, seed: Int) -> Both<Period> {
  Both {
    earlier: period_of(mouse_text(true, seed)),
    later: period_of(mouse_text(not has_moved, seed + 100)),
  }
}

test "a word that moved to another topic is ranked first, beyond the noise" {
  periods = mouse_periods(true, each(0..3))
  study = compare(periods, method)
  top = study.ranking[0]
  expect study.words[top.word].text == "mouse" and top.change == 6 and not top.is_within_noise()
  expect top.trials.size == 6
  expect study.company.earlier.neighbors[top.word].map(n => study.words[n.word].text).sorted()
    == ["barn", "cat", "field", "grain", "hay", "owl"]
  expect study.company.later.neighbors[top.word].map(n => study.words[n.word].text).sorted()
    == ["cable", "click", "desk", "file", "key", "screen"]
}

// Which two words of a topic are closest is down to chance.
test "changes that are only chance are marked" {
  periods = mouse_periods(false, 0)
  study = compare(periods, Method { ..method, neighbors: 2, splits: 10 })
  expect study.ranking[0].change > 0
  expect study.ranking.all(shift => shift.is_within_noise())
}

test "noise is measured in both periods" {
  steady = period_of(mouse_text(true, 0))
  thin = period_of(mouse_text(true, 0).lines().first_items(9).join("\n"))
  periods = each(Both { earlier: steady, later: thin }, Both { earlier: thin, later: steady })
  study = compare(periods, Method { ..method, min_count: 1, passage: 5 })
  expect study.ranking.any(shift => shift.noise() > 0)
  expect study.ranking.all(shift => shift.trials.count(trial => trial == 0) >= 3)
}

test "nothing changes between a period and itself" {
  period = period_of(mouse_text(true, 0))
  periods = Both { earlier: period, later: period }
  expect compare(periods, Method { ..method, neighbors: 2 }).ranking.all(shift => shift.change == 0)
}

test "there have to be more words than fit in a list of neighbors" {
  periods = mouse_periods(true, 0)
  expect compare(periods, Method { ..method, neighbors: 17 }).ranking.size == 19
  expect compare(periods, Method { ..method, neighbors: 18 }) fails TooFewWords { found: 19 }
}

// README's steps 2 and 3 for one sample, with no plan, no screen and nothing kept between samples.
fn plain_lists(
  period: Period,
  words: [Word],
  sample: Sample,
  chosen: Method,
) -> List<List<Neighbor>> {
  ids = words.map(word => id_of(period, word.text))
  contexts = period.counts.count(count => count >= chosen.min_count)
  plain_nearest(
    profiles<u32>(period, ids, contexts, chosen.window, sample),
    contexts,
    chosen.neighbors,
  )
}

fn plain_change(before: [Neighbor], after: [Neighbor]) -> Int {
  (first, second) = (Set.of(before.map(each => each.word)), Set.of(after.map(each => each.word)))
  max(first.difference(second).size, second.difference(first).size)
}

// Some words are too rare to be contexts, and others are only common in this period.
fn uneven_period(era: Era, seed: Int) -> Period {
  var rng = random.stream(seed, Int(era)), text = ""
  for line in mouse_text(era is :earlier, seed +% Int(era)).lines().first_items(60) {
    text.add("rare{rng.below(40)} {era.name}{rng.below(2)} {line}\n")
  }

  period_of(text)
}

test "neighbors, changes and trials are those of the plain method, with any options" (seed: Int) {
  var rng = random.new(seed)
  chosen = Method {
    min_count: 3 + rng.below(4),
    window: 1 + rng.below(6),
    neighbors: 1 + rng.below(6),
    splits: u32(1 + rng.below(2)),
    passage: 1 + rng.below(30),
    seed,
  }

  periods = Both { earlier: uneven_period(:earlier, seed), later: uneven_period(:later, seed) }
  study = compare(periods, chosen)
  var trials = List.filled(study.words.size, List<Int>())
  for era in Era.all {
    period = periods.get(era)
    expect study.company.get(era).neighbors
      == plain_lists(period, study.words, Sample.whole(), chosen)
    for split in 0..Int(chosen.splits) {
      var stream = random.stream(seed, 2 * split + Int(era))
      (first, second) = halves(period.size(), chosen.passage, edit stream)
      lists = [first, second].map(half => plain_lists(period, study.words, half, chosen))
      for word, edit found in trials { found.push(plain_change(lists[0][word], lists[1][word])) }
    }
  }

  Both { earlier, later } = study.company
  for shift in study.ranking {
    expect shift.change == plain_change(earlier.neighbors[shift.word], later.neighbors[shift.word])
    expect shift.trials.map(trial => Int(trial)) == trials[shift.word]
  }
}
