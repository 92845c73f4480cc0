// What the linguist is told, apart from how it's laid out.
part proofs/report

import json { Json }
import ./examples { Example, Subject, are_cut_to, are_examples_of, choose, is_example_of }
import ./excerpt { WordLimit }
import ./form_counts { FormCount, are_forms_of }
import ./lookup { Lookup }
import ./period { Period, uses_in }
import ./ranking { Shift, has_word }
import ./shortlists { Neighbor }
import ./study { Method, Study, compare }
import ./vocabulary {
  Both, Era, Word, common_words, count_ignored, is_common, is_counted, is_eligible, is_ignored,
}

pub data Totals { files: Size, sentences: Size, words: Size }

// A neighbor is `shared` if the word has it in both periods.
pub data NamedNeighbor { word: Text, similarity: F32, shared: Bool }

// How one period uses a word.
pub data Usage {
  count: Size,
  forms: List<FormCount>? = none,
  neighbors: List<NamedNeighbor>,
  examples: List<Example>,
}

pub data Entry {
  rank: Size,
  word: Text,
  change: Size,
  noise: Size,
  within_noise: Bool,
  usage: Both<Usage>,
}

pub data Report {
  method: Method,
  totals: Both<Totals>,
  ranked: Size,
  ignored: Size?,
  beyond_noise: Size,
  entries: List<Entry>,
}

Report is Json

fn Totals.new(period: Period) -> Totals {
  claim result.words == uses_in(period.documents).size

  Totals {
    files: period.files.size,
    sentences: period.pages.sum(page => page.sizes.size),
    words: period.size(),
  }
}

// Examples should show what's particular to a period, if anything is.
fn subject(study: Study, era: Era, word: Size) -> Subject {
  claim result.word == study.words[word].ids.get(era)

  other = study.company.get(era.other()).neighbors[word]
  everyone = study.company.get(era).neighbors[word].map(neighbor => neighbor.word)
  particular = everyone.filter(neighbor => not has_word(other, neighbor))
  telling = if particular.is_empty() { everyone } else { particular }
  Subject {
    word: study.words[word].ids.get(era),
    neighbors: telling.map(neighbor => study.words[neighbor].ids.get(era)),
  }
}

// One period's examples for each of these places in the ranking.
fn illustrate(
  period: Period,
  era: Era,
  study: Study,
  places: [Size],
  method: Method,
  selection: Selection,
) -> List<List<Example>> {
  claim result.size == places.size
  claim every at, place in places {
    study.ranking.get(place) is some(shift)
      and study.words.get(shift.word) is some(word)
      and are_examples_of(result[at], word.ids.get(era), period)
  }

  claim every examples in result { are_cut_to(examples, selection.quote_words, period) }

  subjects = places.map(place => subject(study, era, study.ranking[place].word))
  context_count = period.common_count(method.min_count)
  choose(period, subjects, context_count, method.window, selection.examples, selection.quote_words)
}

pub spec fn Usage.has_neighbor(self, word: Text) -> Bool {
  any neighbor in @neighbors { neighbor.word == word }
}

// The usage lists the `own` neighbors by name, and marks those that the `other` list has too.
spec fn Usage.names(self, own: [Neighbor], other: [Neighbor], words: [Word]) -> Bool {
  @neighbors.size == own.size and every at, neighbor in own {
    neighbor.word < words.size
      and @neighbors[at].word == words[neighbor.word].text
      and identical(@neighbors[at].similarity, neighbor.similarity)
      and @neighbors[at].shared == has_word(other, neighbor.word)
  }
}

// Each form that the period uses is listed with its exact count, and those add up to the word's.
spec fn Usage.has_true_forms(self, word: Str, period: Period) -> Bool {
  forms = @forms else return true
  are_forms_of(forms, word, uses_in(period.documents), period.variants)
    and forms.sum(each => each.count) == @count
}

fn Usage.new(
  word: Word,
  era: Era,
  forms: List<FormCount>?,
  lists: Both<List<Neighbor>>,
  words: [Word],
  examples: [Example],
) -> Usage {
  claim result.count == word.counts.get(era) and identical(result.examples, examples)
  claim result.forms == forms
  claim result.names(lists.get(era), lists.get(era.other()), words)

  named = lists.get(era).map(neighbor => NamedNeighbor {
    word: words[neighbor.word].text,
    similarity: neighbor.similarity,
    shared: has_word(lists.get(era.other()), neighbor.word),
  })

  Usage { count: word.counts.get(era), forms, neighbors: named, examples }
}

// The count is the period's own and is high enough, and each example is quoted unchanged from it
// and has the word or a variant.
spec fn is_true_of(usage: Usage, word: Str, period: Period, min_count: Int) -> Bool {
  opaque

  is_counted(word, usage.count, period, min_count)
    and usage.has_true_forms(word, period)
    and every example in usage.examples { is_example_of(example, word, period) }
}

// The change is what a reader would count from the two lists, and the shared neighbors are marked.
spec fn Entry.shows_its_change(self) -> Bool {
  opaque

  (earlier, later) = (@usage.earlier, @usage.later)
  @change
      == max(earlier.neighbors.size, later.neighbors.size)
        - earlier.neighbors.count(neighbor => later.has_neighbor(neighbor.word))
    and (every neighbor in earlier.neighbors {
      neighbor.shared == later.has_neighbor(neighbor.word)
    })
    and every neighbor in later.neighbors { neighbor.shared == earlier.has_neighbor(neighbor.word) }
}

spec fn Entry.has_no_ignored_word(self, periods: Both<Period>) -> Bool {
  opaque

  not is_ignored(@word, periods)
    and (every neighbor in @usage.earlier.neighbors { not is_ignored(neighbor.word, periods) })
    and every neighbor in @usage.later.neighbors { not is_ignored(neighbor.word, periods) }
}

// What an entry can be checked for without knowing how it was worked out.
spec fn Entry.is_true(self, periods: Both<Period>, min_count: Int) -> Bool {
  is_true_of(@usage.earlier, @word, periods.earlier, min_count)
    and is_true_of(@usage.later, @word, periods.later, min_count)
    and @has_no_ignored_word(periods)
    and @shows_its_change()
    and @within_noise == (@change <= @noise)
}

spec fn Entry.is_cut_to(self, limit: WordLimit?, periods: Both<Period>) -> Bool {
  are_cut_to(@usage.earlier.examples, limit, periods.earlier)
    and are_cut_to(@usage.later.examples, limit, periods.later)
}

// The entry is about the word that has its rank. It has that word's neighbors in each period, and
// its noise is that word's largest change in any trial of either period.
spec fn Entry.is_from(self, study: Study) -> Bool {
  Both { earlier, later } = study.company
  trials = earlier.trials + later.trials
  study.ranking.get(@rank - 1) is some(shift)
    and study.words.get(shift.word)?.text == @word
    and @change == shift.change
    and earlier.neighbors.get(shift.word) is some(before)
    and later.neighbors.get(shift.word) is some(after)
    and @usage.earlier.names(before, after, study.words)
    and @usage.later.names(after, before, study.words)
    and (every trial in trials { trial.get(shift.word) is some(change) and change <= @noise })
    and any trial in trials { trial.get(shift.word) == @noise }
}

fn Entry.new(
  study: Study,
  place: Size,
  examples: Both<List<Example>>,
  periods: Both<Period>,
  method: Method,
  show_forms: Bool,
) -> Entry {
  proved require study.is_of(periods, method) and place < study.ranking.size
  proved require are_examples_of(
    examples.earlier,
    study.words[study.ranking[place].word].ids.earlier,
    periods.earlier,
  )
  proved require are_examples_of(
    examples.later,
    study.words[study.ranking[place].word].ids.later,
    periods.later,
  )
  claim result.rank == place + 1
    and result.is_from(study)
    and result.is_true(periods, method.min_count)
  claim result.usage.earlier.examples == examples.earlier
    and result.usage.later.examples == examples.later

  shift = study.ranking[place]
  word = study.words[shift.word]
  lists = Both {
    earlier: study.company.earlier.neighbors[shift.word],
    later: study.company.later.neighbors[shift.word],
  }

  var forms = Both<List<FormCount>?> { earlier: none, later: none }
  if show_forms {
    forms.earlier = periods.earlier.form_table.get(word.text, word.counts.earlier)
    forms.later = periods.later.form_table.get(word.text, word.counts.later)
  }

  entry = Entry {
    rank: place + 1,
    word: word.text,
    change: shift.change,
    noise: shift.noise(),
    within_noise: shift.is_within_noise(),
    usage: Both {
      earlier: Usage(word, :earlier, forms.earlier, lists, study.words, examples.earlier),
      later: Usage(word, :later, forms.later, lists, study.words, examples.later),
    },
  }

  proof is_true_usage(entry.usage.earlier, word, periods, :earlier, method.min_count)
  proof is_true_usage(entry.usage.later, word, periods, :later, method.min_count)
  proof has_same_neighbors(
    entry.usage.earlier, entry.usage.later, lists.earlier, lists.later, study.words,
  )
  proof has_same_neighbors(
    entry.usage.later, entry.usage.earlier, lists.later, lists.earlier, study.words,
  )
  prove shift.trials.has(entry.noise) by { prove shift.trials[0] <= entry.noise }
  entry
}

// Which part of the ranking to show, and with how many examples from each period.
pub data Selection {
  top: Size,
  lookups: List<Lookup>,  // If there are any, they're shown in place of the top words.
  hide_noise: Bool,
  examples: Size,
  quote_words: WordLimit? = none,
  show_forms: Bool = false,
  show_ignored: Bool = false,  // how many there are
}

spec fn is_lead(shift: Shift) -> Bool {
  shift.change > 0 and every trial in shift.trials { trial < shift.change }
}

// A large corpus has enough erratic rare words to fill the top places, so the top words beyond
// noise are shown wherever they are.
spec fn Selection.shows(self, place: Int, ranking: [Shift], words: [Word]) -> Bool {
  shift = ranking.get(place) else return false
  if @hide_noise and not is_lead(shift) { return false }
  if not @lookups.is_empty() {
    return words.get(shift.word) is some(word)
      and any lookup in @lookups { lookup.head == word.text }
  }

  place < @top or is_lead(shift) and ranking[..place].count(above => is_lead(above)) < @top
}

// The places in the ranking that are shown, in order.
fn Selection.places(self, ranking: [Shift], words: [Word]) -> List<Size> {
  claim every j in 0..result.size {
    every i in 0..j { result[i] < result[j] }
  }

  claim every place in result { @shows(place, ranking, words) }
  claim every place in 0..ranking.size { not @shows(place, ranking, words) or result.has(place) }

  var places = List<Size>(), leads: Size = 0
  for place, shift in ranking {
    invariant leads == ranking[..place].count(above => is_lead(above))

    invariant every shown in places { shown < place and @shows(shown, ranking, words) }

    is_beyond_noise = not shift.is_within_noise()
    is_top = if is_beyond_noise { leads < @top } else { place < @top }
    is_wanted = if @lookups.is_empty() {
      is_top
    } else {
      @lookups.any(lookup => lookup.head == words[shift.word].text)
    }

    if is_wanted and (is_beyond_noise or not @hide_noise) { places.push(place) }
    if is_beyond_noise { leads += 1 }
  }

  places
}

// The entries are those that the selection asks for, in the order of the study's ranking.
spec fn are_selected(entries: [Entry], study: Study, selection: Selection) -> Bool {
  (every entry in entries {
    entry.is_from(study) and selection.shows(entry.rank - 1, study.ranking, study.words)
  })
    and (every j in 0..entries.size {
      every i in 0..j { entries[i].rank < entries[j].rank }
    })
    and every place in 0..study.ranking.size {
      if selection.shows(place, study.ranking, study.words) {
        any entry in entries { entry.rank == place + 1 }
      }
    }
}

fn list_entries(
  periods: Both<Period>,
  study: Study,
  method: Method,
  selection: Selection,
) -> List<Entry> {
  proved require study.is_of(periods, method)
  claim are_selected(result, study, selection)
  claim every entry in result { entry.is_true(periods, method.min_count) }
  claim every entry in result { entry.is_cut_to(selection.quote_words, periods) }

  places = selection.places(study.ranking, study.words)
  earlier = illustrate(periods.earlier, :earlier, study, places, method, selection)
  later = illustrate(periods.later, :later, study, places, method, selection)
  var entries = List<Entry>()
  for at, place in places {
    invariant entries.size == at
    invariant every i, entry in entries { entry.rank == places[i] + 1 }
    invariant every entry in entries { entry.is_from(study) }

    examples = Both { earlier: earlier[at], later: later[at] }
    entries.push(Entry(study, place, examples, periods, method, selection.show_forms))
  }

  entries
}

spec fn has_ranks(entries: [Entry], count: Int) -> Bool {
  every place in 0..count {
    any entry in entries { entry.rank == place + 1 }
  }
}

pub fn Report.new(periods: Both<Period>, method: Method, selection: Selection) -> Report {
  // Counts, examples, changes and marks are right, and no ignored word is ranked or is a neighbor.
  claim if succeeds {
    every entry in result.entries { entry.is_true(periods, method.min_count) }
  }

  claim if succeeds {
    result.totals.earlier.words == uses_in(periods.earlier.documents).size
      and result.totals.later.words == uses_in(periods.later.documents).size
  }

  // No example has more words than were asked for, and just those that lost some are marked.
  claim if succeeds {
    every entry in result.entries { entry.is_cut_to(selection.quote_words, periods) }
  }

  // No word is listed twice, or below one that changed less.
  claim if succeeds {
    every j, lower in result.entries {
      every higher in result.entries[..j] {
        higher.word != lower.word and higher.change >= lower.change
      }
    }
  }

  // It has all that was selected from the study, and nothing else.
  claim if succeeds {
    compare(periods, method) returns study
      and are_selected(result.entries, study, selection)
      and result.ranked == study.words.size
      and result.beyond_noise == study.ranking.count(shift => is_lead(shift))
  }

  // Unless marked words are hidden, it has each word that was asked for, or else the top ones.
  claim if succeeds and not selection.hide_noise {
    every lookup in selection.lookups {
      any entry in result.entries { entry.word == lookup.head }
    }
  }

  claim if succeeds and not selection.hide_noise and selection.lookups.is_empty() {
    result.ranked >= 3 and has_ranks(result.entries, min(selection.top, result.ranked))
  }

  // It's only refused for a word that's ignored or too rare, or if there are too few to compare.
  claim fails
    == ((any lookup in selection.lookups {
      not is_eligible(lookup.head, periods, method.min_count)
    }) or common_words(periods, method.min_count).size < method.neighbors + 2)

  for lookup in selection.lookups { lookup.require_ranked(periods, method.min_count) }

  study = compare(periods, method)
  entries = list_entries(periods, study, method, selection)
  proof has_asked_words(entries, study, selection, periods, method)
  Report {
    method,
    totals: Both { earlier: Totals(periods.earlier), later: Totals(periods.later) },
    ranked: study.ranking.size,
    ignored: if selection.show_ignored { count_ignored(periods, method.min_count) } else { none },
    beyond_noise: study.ranking.count(shift => not shift.is_within_noise()),
    entries,
  }
}
