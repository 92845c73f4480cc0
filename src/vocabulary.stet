// Chooses the words that are common enough to compare.
import ./period { Period, WordId }

pub type Era = earlier | later

pub fn Era.other(self) -> Era {
  if self is :earlier { :later } else { :earlier }
}

// A value for each of the two periods.
pub data Both<T> { earlier: T, later: T }

pub fn Both.get(self, era: Era) -> read T {
  if era is :earlier { @earlier } else { @later }
}

pub data Word { text: Text, ids: Both<WordId>, counts: Both<Size> }

pub type MinCount = Int where it >= 1

pub fn count_uses(periods: Both<Period>, word: Str) -> Both<Size> {
  Both { earlier: periods.earlier.count(word), later: periods.later.count(word) }
}

pub fn is_enough(counts: Both<Size>, min_count: MinCount) -> Bool {
  min(counts.earlier, counts.later) >= min_count
}

pub spec fn is_common(word: Word, periods: Both<Period>, min_count: Int) -> Bool {
  word.counts.earlier == periods.earlier.count(word.text)
    and word.counts.earlier >= min_count
    and word.counts.later == periods.later.count(word.text)
    and word.counts.later >= min_count
}

// The words that each period uses at least `min_count` times, commonest first. Only these are
// ranked, and only these can be neighbors, so a word that merely came into fashion displaces
// nobody.
pub fn common_words(periods: Both<Period>, min_count: MinCount) -> List<Word> {
  claim every word in result { is_common(word, periods, min_count) }

  var common = List<Word>()
  for text, earlier in periods.earlier.ids {
    later = periods.later.ids.get(text) else continue
    counts = count_uses(periods, text)
    if is_enough(counts, min_count) {
      common.push(Word { text, ids: Both { earlier, later }, counts })
    }
  }

  common.sort_by(word => (-(word.counts.earlier + word.counts.later), word.text[..]))
  common
}
