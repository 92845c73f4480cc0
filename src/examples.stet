// Chooses sentences that show why a word has the neighbors that it has.
import parallel
import ./concordance { Window }
import ./context { Context, fits_u16 }
import ./excerpt { WordLimit, excerpt_of }
import ./lexicon { WordId }
import ./line_breaks { breaks_add_up, count_line_breaks, is_break_char, line_at }
import ./page { Page, has_own_words, is_piece, words_before }
import ./period { Period }
import ./profile { Profile, profiles }
import ./sample { Sample }
import ./words { Span, words_from }

// `offset` is where the text starts in its file, in bytes. `shortened` is none if there's no limit
// on its words.
pub data Example { file: Text, line: Size, offset: Size, text: Text, shortened: Bool? = none }

// The example is byte for byte a piece of the file that it names, at its offset and on its line,
// and one of the file's words in that piece is `word` or a variant of it.
pub spec fn is_example_of(example: Example, word: Str, period: Period) -> Bool {
  opaque

  end = example.offset + example.text.size
  any document in period.documents {
    document.name == example.file
      and end <= document.text.size
      and document.text.bytes[example.offset..end] == example.text.bytes
      and example.line == line_at(document.text, example.offset)
      and any span in words_from(document.text, 0) {
        example.offset <= span.start
          and span.end <= end
          and period.variants.word_at(document.text, span) == word.bytes
      }
  }
}

// The example is the whole of a sentence that has `size` words, or if that's over the limit, a part
// with as many as are allowed. With a limit, it's marked just if some were left out.
spec fn Example.is_cut_from(self, sentence: Span, size: Int, limit: WordLimit?) -> Bool {
  (end, kept) = (@offset + @text.size, words_from(@text, 0).size)
  sentence.start <= @offset
    and end <= sentence.end
    and (kept < size or @offset == sentence.start and end == sentence.end)
    and match limit {
      some(most) => kept == min(size, most) and @shortened == (kept < size)
      none => kept == size and @shortened is none
    }
}

pub spec fn is_cut_to(example: Example, limit: WordLimit?, period: Period) -> Bool {
  opaque

  any index, page in period.pages {
    period.places.get(index) is some(place)
      and period.files.get(place.file) == example.file
      and any at, sentence in page.origin.sentences {
        page.sizes.get(at) is some(size) and example.is_cut_from(sentence, size, limit)
      }
  }
}

pub spec fn are_cut_to(examples: [Example], limit: WordLimit?, period: Period) -> Bool {
  opaque

  every example in examples { is_cut_to(example, limit, period) }
}

pub spec fn are_examples_of(examples: [Example], word: WordId, period: Period) -> Bool {
  opaque

  every example in examples {
    period.heads.get(word) is some(head) and is_example_of(example, head, period)
  }
}

// One use of a word, which has `before` and `after` words around it in its sentence.
type Use { page: Size, sentence: u8, at: u16, before: u8, after: u8 }

spec fn Use.is_of(self, word: WordId, period: Period) -> Bool {
  period.pages.get(@page) is some(page)
    and page.ids.get(@at) == word
    and @sentence < page.sizes.size
    and @at == words_before(page.sizes, @sentence) + @before
    and @at < words_before(page.sizes, @sentence + 1)
}

// How many words the use's sentence has before it first has that word, in any of its forms.
fn Use.first_in_sentence(self, page: Page) -> Size {
  claim result <= @before <= @at < page.ids.size
  claim page.ids[@at - @before + result] == page.ids[@at]

  words = page.words()
  words[@at - @before..@at].find(words[@at]) else @before
}

fn quote(period: Period, use: Use, limit: WordLimit?, word: ProofOnly<WordId>) -> Example {
  proved require use.is_of(word, period)
  claim period.heads.get(word) is some(head) and is_example_of(result, head, period)
  claim is_cut_to(result, limit, period)

  (page, place) = (period.pages[use.page], period.places[use.page])
  sentence = page.text_of(use.sentence, period.heads)
  whole = Span { start: 0, end: sentence.size }
  kept = limit.map(most => excerpt_of(sentence, use.first_in_sentence(page), most)) else whole
  before = page.text_before(use.sentence, period.heads) + sentence[..kept.start]
  spec document = period.documents[place.file]
  spec source = page.origin.sentences[use.sentence]
  spec at = use.at - use.before + use.first_in_sentence(page)
  spec span = page.origin.spans[at]
  proof has_own_words(page.origin, use.sentence, sentence)
  prove source.has(span) and words_from(document.text, 0).has(span)
  prove span == page.origin.words_of(use.sentence)[use.first_in_sentence(page)]
  prove source.start + kept.start <= span.start and span.end <= source.start + kept.end
  prove is_piece(before.bytes, document.text, place.offset, source.start + kept.start)
  prove document.text.bytes[source.start + kept.start..source.start + kept.end]
    == sentence.bytes[kept.start..kept.end]
  spec offset = place.offset + before.size
  prove offset <= document.text.size by {
    prove before.size == 0 or document.text.bytes.get(offset - 1) == before[before.size - 1]
  }

  prove document.text.bytes[..offset] == document.text.bytes[..place.offset] + before.bytes
  proof breaks_add_up(document.text.bytes[..place.offset], before, place.numbering)
  Example {
    file: period.files[place.file],
    line: place.line + count_line_breaks(before, place.numbering),
    offset: place.offset + before.size,
    text: sentence[kept.start..kept.end],
    shortened: limit.map(_ => kept != whole),
  }
}

// A quote can't be cleaned up, so a sentence that could take over a terminal is passed over. Tabs,
// form feeds and the direction marks of Arabic and Hebrew text are harmless, and the text report
// starts a new line at each line break.
fn is_printable(text: Str) -> Bool {
  text.chars.all(c => {
    not c.is_unsafe_to_print()
      or is_break_char(c)
      or c is '\t' | '\u{c}' | '\u{61c}' | '\u{200e}' | '\u{200f}'
  })
}

// A word to find examples of, which should show what it has in common with these neighbors.
pub data Subject { word: WordId, neighbors: List<WordId> }

// A profile's value for every context.
fn spread_out<C: Context>(profile: Profile<C>, context_count: Size) -> List<F32> {
  var values = List.filled(context_count, F32(0))
  for at, context in profile.contexts { values[context.number()] = profile.values[at] }
  values
}

// How much each of a subject's contexts adds to its similarities with its neighbors.
// Profiles take too much memory to keep, so the few that are needed here are made again.
fn gather_evidence<C: Context>(
  period: Period,
  subjects: [Subject],
  context_count: Size,
  window: Window,
) -> List<Profile<u32>> {
  var places = Map<WordId, Size>()
  for subject in subjects {
    for word in subject.neighbors + [subject.word] { _ = places.get_or_insert(word, places.size) }
  }

  found = profiles<C>(period, places.keys(), context_count, window, Sample.whole())
  parallel.map(subjects, subject => {
    own = found[places.get(subject.word) else panic("it was added above")]
    values = spread_out(own, context_count)
    var sums = List.filled(context_count, F32(0))
    for word in subject.neighbors {
      neighbor = found[places.get(word) else panic("it was added above")]
      for at, context in neighbor.contexts {
        sums[context.number()] += values[context.number()] * neighbor.values[at]
      }
    }

    contexts = own.contexts.map(context => context.number())
    Profile { values: contexts.map(context => sums[context]), contexts }
  })
}

// One page's uses of the words that are wanted.
fn find_on_page(period: Period, page: Size, is_wanted: [Bool]) -> List<(WordId, Use)> {
  claim every pair in result { pair.1.is_of(pair.0, period) }

  (words, sizes) = (period.pages[page].words(), period.pages[page].sizes[..])
  var found = List<(WordId, Use)>(), start: Size = 0
  for sentence, size in sizes {
    invariant start == words_before(sizes, sentence)
    invariant every pair in found { pair.1.is_of(pair.0, period) }

    for before, word in words[start..start + size] {
      if not is_wanted[word] { continue }
      (at, after) = (u16(start + before), u8(size - 1 - before))
      found.push((word, Use { page, sentence: u8(sentence), at, before: u8(before), after }))
    }

    start += size
  }

  found
}

spec fn are_uses_of(uses: [List<Use>], subjects: [Subject], period: Period) -> Bool {
  uses.size == subjects.size and every index, subject in subjects {
    every use in uses[index] { use.is_of(subject.word, period) }
  }
}

// Every use of each subject, in the text's order.
fn find_uses(period: Period, subjects: [Subject]) -> List<List<Use>> {
  claim are_uses_of(result, subjects, period)

  var places = List<u32?>.filled(period.heads.size, none)
  var is_subject = List.filled(period.heads.size, false)  // This is small enough to stay in cache.
  for place, subject in subjects {
    invariant every word, found in places {
      if found is some(at) { at < subjects.size and subjects[at].word == word }
    }

    (places[subject.word], is_subject[subject.word]) = (u32(place), true)
  }

  by_page = parallel.filled_by(period.pages.size, page => find_on_page(period, page, is_subject))
  var uses = List.filled(subjects.size, List<Use>())
  for found in take by_page {
    invariant are_uses_of(uses, subjects, period)

    for (word, use) in found {
      invariant are_uses_of(uses, subjects, period)

      uses[places[word] else panic("it's a subject")].push(use)
    }
  }

  uses
}

// Visits the contexts near a use, in the order that their worth is added up.
inline fn each_context(
  period: Period,
  use: Use,
  context_count: Size,
  window: Window,
  visit: fn(WordId),
) {
  page = period.pages[use.page]
  for distance in 1..=min(Int(use.before), window) {
    if page.word_below(use.at - distance, context_count) is some(word) { visit(word) }
  }

  for distance in 1..=min(Int(use.after), window) {
    if page.word_below(use.at + distance, context_count) is some(word) { visit(word) }
  }
}

// Whether a use's sentence has a comfortable length, and then how much evidence is near the word.
type Merit = (Bool, F32)

fn merit_of(period: Period, use: Use, worth: [F32], window: Window) -> Merit {
  var evidence = F32(0)
  each_context(period, use, worth.size, window, context => evidence += worth[context])
  (6 <= use.before + 1 + use.after <= 35, evidence)
}

// A use, by its index, and the merit that it had when it was last looked at.
type Candidate { index: Size, merit: Merit }

fn is_better(a: Candidate, b: Candidate) -> Bool {
  a.merit > b.merit or a.merit == b.merit and a.index < b.index
}

// Merits only fall, so the first candidate in the heap is the best if it still has its own.
fn choose_among(
  period: Period,
  word: WordId,
  uses: [Use],
  take worth: List<F32>,
  window: Window,
  count: Size,
  limit: WordLimit? = none,
) -> List<Example> {
  proved require every use in uses { use.is_of(word, period) }
  claim are_examples_of(result, word, period)
  claim are_cut_to(result, limit, period)

  candidates = List.filled_by(uses.size, index => Candidate {
    index,
    merit: merit_of(period, uses[index], worth, window),
  })

  var waiting = Heap.of(candidates, is_better)
  var chosen = List<Example>(), quoted = Set<Text>()
  while chosen.size < count and waiting.pop(is_better) is some(first) {
    use = uses[first.index]
    merit = merit_of(period, use, worth, window)
    if merit < first.merit {
      waiting.push(Candidate { ..first, merit }, is_better)
      continue
    }

    text = period.pages[use.page].text_of(use.sentence, period.heads)
    if quoted.has(text) or not is_printable(text) { continue }
    quoted.add(text)
    chosen.push(quote(period, use, limit, proof_only(word)))

    // The next example should show something else.
    each_context(period, use, worth.size, window, context => worth[context] = 0.0)
  }

  chosen
}

// For each subject, up to `count` different sentences that have its word. They're chosen whole, and
// only then cut down to any `limit`.
pub fn choose(
  period: Period,
  subjects: [Subject],
  context_count: Size,
  window: Window,
  count: Size,
  limit: WordLimit? = none,
) -> List<List<Example>> {
  claim result.size == subjects.size
  claim every index, subject in subjects { are_examples_of(result[index], subject.word, period) }
  claim every examples in result { are_cut_to(examples, limit, period) }

  if count == 0 or subjects.is_empty() { return List.filled(subjects.size, List<Example>()) }

  evidence = if fits_u16(context_count) {
    gather_evidence<u16>(period, subjects, context_count, window)
  } else {
    gather_evidence<u32>(period, subjects, context_count, window)
  }

  uses = find_uses(period, subjects)
  parallel.filled_by(subjects.size, index => {
    worth = spread_out(evidence[index], context_count)
    choose_among(period, subjects[index].word, uses[index], worth, window, count, limit)
  })
}
