// Chooses the words that are common enough to compare.
import ./lexicon { WordId }
import ./period { Period }

pub type Era = earlier | later

pub fn Era.other(self) -> Era {
  if self is :earlier { :later } else { :earlier }
}

// A value for each of the two periods.
pub data Both<T> { earlier: T, later: T }

pub fn Both.get(self, era: Era) -> read T {
  if era is :earlier { @earlier } else { @later }
}

pub data Word { text: Text, ids: Both<WordId>, counts: Both<Size> }

pub type MinCount = Int where it >= 1

pub fn count_uses(periods: Both<Period>, word: Str) -> Both<Size> {
  claim result.earlier == periods.earlier.uses_of(word)
  claim result.later == periods.later.uses_of(word)

  Both { earlier: periods.earlier.count(word), later: periods.later.count(word) }
}

pub fn is_enough(counts: Both<Size>, min_count: MinCount) -> Bool {
  min(counts.earlier, counts.later) >= min_count
}

pub fn is_ignored(word: Str, periods: Both<Period>) -> Bool {
  periods.earlier.ignored.has(word) or periods.later.ignored.has(word)
}

// The period's files use the word exactly this often, and that's enough.
pub spec fn is_counted(word: Str, count: Size, period: Period, min_count: Int) -> Bool {
  count >= min_count and count == period.uses_of(word)
}

pub spec fn is_common(word: Word, periods: Both<Period>, min_count: Int) -> Bool {
  periods.earlier.heads.get(word.ids.earlier) == word.text
    and periods.later.heads.get(word.ids.later) == word.text
    and not is_ignored(word.text, periods)
    and is_counted(word.text, word.counts.earlier, periods.earlier, min_count)
    and is_counted(word.text, word.counts.later, periods.later, min_count)
}

// Both periods' files use the word often enough, and it isn't ignored.
pub spec fn is_eligible(word: Str, periods: Both<Period>, min_count: Int) -> Bool {
  periods.earlier.uses_of(word) >= min_count
    and periods.later.uses_of(word) >= min_count
    and not is_ignored(word, periods)
}

// The list has every word that's eligible, once, and no other.
pub spec fn is_vocabulary(words: [Word], periods: Both<Period>, min_count: Int) -> Bool {
  (every word in words { is_common(word, periods, min_count) })
    and words.all_distinct(word => word.text)
    and every text: Text {
      if is_eligible(text, periods, min_count) {
        any word in words { word.text == text }
      }
    }
}

fn common_ids(period: Period, min_count: MinCount) -> Map<Text, WordId> {
  claim every head, id in result {
    id < period.heads.size and period.heads[id] == head and not period.ignored.has(head)
  }

  claim every id, head in period.heads {
    period.counts[id] < min_count or period.ignored.has(head) or result.has(head)
  }

  var ids = Map<Text, WordId>()
  for id in 0..period.common_count(min_count) { ids[period.heads[id]] = WordId(id) }
  ids
}

// The words that each period uses at least `min_count` times and that aren't ignored, commonest
// first. Only these are ranked, and only these can be neighbors, so a word that merely came into
// fashion displaces nobody.
pub fn common_words(periods: Both<Period>, min_count: MinCount) -> List<Word> {
  claim is_vocabulary(result, periods, min_count)

  later_ids = common_ids(periods.later, min_count)
  var common = List<Word>()
  for id in 0..periods.earlier.common_count(min_count) {
    invariant every word in common {
      is_common(word, periods, min_count) and word.ids.earlier < id
    }

    invariant common.all_distinct(word => word.text)
    invariant every done in 0..id {
      if is_eligible(periods.earlier.heads[done], periods, min_count) {
        any word in common { word.text == periods.earlier.heads[done] }
      }
    }

    text = periods.earlier.heads[id]
    earlier = WordId(id)
    later = later_ids.get(text) else continue
    counts = Both { earlier: periods.earlier.counts[earlier], later: periods.later.counts[later] }
    if is_enough(counts, min_count) {
      common.push(Word { text, ids: Both { earlier, later }, counts })
    }
  }

  prove every text: Text {
    if is_eligible(text, periods, min_count) {
      any word in common { word.text == text }
    }
  }

  common.sort_by(word => (-(word.counts.earlier + word.counts.later), word.text[..]))
  common
}

fn common_but_ignored(period: Period, min_count: MinCount) -> Set<Text> {
  var words = Set<Text>()
  for id in period.common_count(min_count)..period.heads.size {
    if period.counts[id] >= min_count { words.add(period.heads[id]) }
  }

  words
}

// How many more words would be ranked if none were ignored.
pub fn count_ignored(periods: Both<Period>, min_count: MinCount) -> Size {
  later = common_but_ignored(periods.later, min_count)
  common_but_ignored(periods.earlier, min_count).count(word => later.has(word))
}
