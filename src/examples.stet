// Chooses sentences that show why a word has the neighbors that it has.
import parallel
import ./concordance { Window }
import ./context { Context, fits_u16 }
import ./lexicon { WordId }
import ./period { Period, count_line_breaks, line_at }
import ./profile { Profile, profiles }
import ./sample { Sample }

// `offset` is where the text starts in its file, in bytes.
pub data Example { file: Text, line: Size, offset: Size, text: Text }

// The example is byte for byte a piece of the file that it names, at its offset and on its line.
pub spec fn is_quoted_from(example: Example, period: Period) -> Bool {
  end = example.offset + example.text.size
  any document in period.documents {
    document.name == example.file
      and end <= document.text.size
      and document.text.bytes[example.offset..end] == example.text.bytes
      and example.line == line_at(document.text, example.offset)
  }
}

// One use of a word, which has `before` and `after` words around it in its sentence.
type Use { page: Size, sentence: u8, at: u16, before: u8, after: u8 }

fn quote(period: Period, use: Use) -> Example {
  require use.page < period.pages.size and use.sentence < period.pages[use.page].sizes.size
  claim is_quoted_from(result, period)

  (page, place) = (period.pages[use.page], period.places[use.page])
  before = page.text_before(use.sentence, period.forms)
  spec document = period.documents[place.file]
  spec offset = place.offset + before.size
  prove offset <= document.text.size by {
    prove before.size == 0 or document.text.bytes.get(offset - 1) == before[before.size - 1]
  }

  prove document.text.bytes[..offset] == document.text.bytes[..place.offset] + before.bytes
  Example {
    file: period.files[place.file],
    line: place.line + count_line_breaks(before),
    offset: place.offset + before.size,
    text: page.text_of(use.sentence, period.forms),
  }
}

// A quote can't be cleaned up, so a sentence that could take over a terminal is passed over. Tabs,
// form feeds and the direction marks of Arabic and Hebrew text are harmless.
fn is_printable(text: Str) -> Bool {
  text.lines().all(line => line.char_list().all(c => {
    not c.is_unsafe_to_print() or c is '\t' | '\u{c}' | '\u{61c}' | '\u{200e}' | '\u{200f}'
  }))
}

// A word to find examples of, which should show what it has in common with these neighbors.
pub data Subject { word: WordId, neighbors: List<WordId> }

// A profile's value for every context.
fn spread_out<C: Context>(profile: Profile<C>, context_count: Size) -> List<F32> {
  var values = List.filled(context_count, F32(0))
  for at, context in profile.contexts { values[context.number()] = profile.values[at] }
  values
}

// How much each of a subject's contexts adds to its similarities with its neighbors.
// Profiles take too much memory to keep, so the few that are needed here are made again.
fn gather_evidence<C: Context>(
  period: Period,
  subjects: [Subject],
  context_count: Size,
  window: Window,
) -> List<Profile<u32>> {
  var places = Map<WordId, Size>()
  for subject in subjects {
    for word in subject.neighbors + [subject.word] { _ = places.get_or_insert(word, places.size) }
  }

  found = profiles<C>(period, places.keys(), context_count, window, Sample.whole())
  parallel.map(subjects, subject => {
    own = found[places.get(subject.word) else panic("it was added above")]
    values = spread_out(own, context_count)
    var sums = List.filled(context_count, F32(0))
    for word in subject.neighbors {
      neighbor = found[places.get(word) else panic("it was added above")]
      for at, context in neighbor.contexts {
        sums[context.number()] += values[context.number()] * neighbor.values[at]
      }
    }

    contexts = own.contexts.map(context => context.number())
    Profile { values: contexts.map(context => sums[context]), contexts }
  })
}

// Every use of each subject, in the text's order.
fn find_uses(period: Period, subjects: [Subject]) -> List<List<Use>> {
  var places = List<u32?>.filled(period.forms.size, none)
  var is_subject = List.filled(period.forms.size, false)  // This is small enough to stay in cache.
  for place, subject in subjects {
    (places[subject.word], is_subject[subject.word]) = (u32(place), true)
  }

  by_page = parallel.filled_by(period.pages.size, page => {
    words = period.pages[page].words()
    var found = List<(WordId, Use)>(), start: Size = 0
    for sentence, size in period.pages[page].sizes {
      for before, word in words[start..start + size] {
        if not is_subject[word] { continue }
        at = u16(start + before)
        found.push(
          (
            word,
            Use {
              page,
              sentence: u8(sentence),
              at,
              before: u8(before),
              after: u8(size - 1 - before),
            },
          )
        )
      }

      start += size
    }

    found
  })

  var uses = List.filled(subjects.size, List<Use>())
  for found in take by_page {
    for (word, use) in found { uses[places[word] else panic("it's a subject")].push(use) }
  }

  uses
}

// Visits the contexts near a use, in the order that their worth is added up.
inline fn each_context(
  period: Period,
  use: Use,
  context_count: Size,
  window: Window,
  visit: fn(WordId),
) {
  page = period.pages[use.page]
  for distance in 1..=min(Int(use.before), window) {
    if page.word_below(use.at - distance, context_count) is some(word) { visit(word) }
  }

  for distance in 1..=min(Int(use.after), window) {
    if page.word_below(use.at + distance, context_count) is some(word) { visit(word) }
  }
}

// Prefers a sentence of a comfortable length, and then the most evidence near the word.
fn best_use(
  period: Period,
  candidates: [Use],
  worth: [F32],
  window: Window,
  chosen: [Example],
) -> Use? {
  var best: Use? = none, best_merit = (false, F32(-1))
  for candidate in candidates {
    var score = F32(0)
    each_context(period, candidate, worth.size, window, context => score += worth[context])
    merit = (6 <= candidate.before + 1 + candidate.after <= 35, score)
    if merit <= best_merit { continue }

    text = period.pages[candidate.page].text_of(candidate.sentence, period.forms)
    if not chosen.any(example => example.text == text) and is_printable(text) {
      best = candidate
      best_merit = merit
    }
  }

  best
}

fn choose_among(
  period: Period,
  candidates: [Use],
  take worth: List<F32>,
  window: Window,
  count: Size,
) -> List<Example> {
  claim every example in result { is_quoted_from(example, period) }

  var chosen = List<Example>()
  for _ in 0..count {
    best = best_use(period, candidates, worth, window, chosen) else break
    chosen.push(quote(period, best))

    // The next example should show something else.
    each_context(period, best, worth.size, window, context => worth[context] = 0.0)
  }

  chosen
}

// For each subject, up to `count` different sentences that have its word.
pub fn choose(
  period: Period,
  subjects: [Subject],
  context_count: Size,
  window: Window,
  count: Size,
) -> List<List<Example>> {
  claim every examples in result {
    every example in examples { is_quoted_from(example, period) }
  }

  if count == 0 or subjects.is_empty() { return List.filled(subjects.size, List<Example>()) }

  evidence = if fits_u16(context_count) {
    gather_evidence<u16>(period, subjects, context_count, window)
  } else {
    gather_evidence<u32>(period, subjects, context_count, window)
  }

  uses = find_uses(period, subjects)
  parallel.filled_by(subjects.size, index => {
    choose_among(period, uses[index], spread_out(evidence[index], context_count), window, count)
  })
}
