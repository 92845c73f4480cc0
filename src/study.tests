import ./fixtures { mouse_text, period_of }

const method = Method { min_count: 5, window: 4, neighbors: 6, splits: 3, passage: 20, seed: 1 }

fn mouse_periods(has_moved: Bool, seed: Int) -> Both<Period> {
  Both {
    earlier: period_of(mouse_text(true, seed)),
    later: period_of(mouse_text(not has_moved, seed + 100)),
  }
}

test "a word that moved to another topic is ranked first, beyond the noise" {
  periods = mouse_periods(true, each(0..3))
  study = compare(periods, method)
  top = study.ranking[0]
  expect study.words[top.word].text == "mouse" and top.change == 6 and not top.is_within_noise()
  expect top.trials.size == 6
  expect study.company.earlier.neighbors[top.word].map(n => study.words[n.word].text).sorted()
    == ["barn", "cat", "field", "grain", "hay", "owl"]
  expect study.company.later.neighbors[top.word].map(n => study.words[n.word].text).sorted()
    == ["cable", "click", "desk", "file", "key", "screen"]
}

// Which two words of a topic are closest is down to chance.
test "changes that are only chance are marked" {
  periods = mouse_periods(false, 0)
  study = compare(periods, Method { ..method, neighbors: 2, splits: 10 })
  expect study.ranking[0].change > 0
  expect study.ranking.all(shift => shift.is_within_noise())
}

test "noise is measured in both periods" {
  steady = period_of(mouse_text(true, 0))
  thin = period_of(mouse_text(true, 0).lines().first_items(9).join("\n"))
  periods = each(Both { earlier: steady, later: thin }, Both { earlier: thin, later: steady })
  study = compare(periods, Method { ..method, min_count: 1, passage: 5 })
  expect study.ranking.any(shift => shift.noise() > 0)
  expect study.ranking.all(shift => shift.trials.count(trial => trial == 0) >= 3)
}

test "nothing changes between a period and itself" {
  period = period_of(mouse_text(true, 0))
  periods = Both { earlier: period, later: period }
  expect compare(periods, Method { ..method, neighbors: 2 }).ranking.all(shift => shift.change == 0)
}

test "there have to be more words than fit in a list of neighbors" {
  periods = mouse_periods(true, 0)
  expect compare(periods, Method { ..method, neighbors: 17 }).ranking.size == 19
  expect compare(periods, Method { ..method, neighbors: 18 }) fails TooFewWords { found: 19 }
}
