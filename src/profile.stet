// Describes each word by the words that appear near it unusually often.
import parallel
import cpu/simd512
import sorted/numbers
import ./concordance { Concordance, Window }
import ./context { Context }
import ./lexicon { WordId }
import ./period { Period }
import ./sample { Sample }

// A sparse vector of length 1, so the dot product of two is their cosine. No context is listed
// twice. It's empty if the sample shows nothing unusual near the word.
//
// Contexts are listed by band, and then in the order that they're met near the word. Similarities
// are added up in that order, so any other could change a last digit, and turn a near tie.
pub data Profile<C: Context> {
  contexts: List<C> = [],
  values: List<F32> = [],
  collocates: List<C> = [],  // the contexts that stand out the most, if any were asked for
} where contexts.size == values.size

pub fn Profile.size(self) -> Size { @values.size }

// Contexts are put in bands of this many, in the order that the period first uses them. All that
// bands do is fix the order in which a similarity is added up. An earlier search took one band at a
// time, to stay in cache, and its order is kept so that a corpus still gets the same report, to the
// last digit. If that may change, the bands can go, and `Period.debuts` with them.
const band_size = 4096

fn bands_of(period: Period, context_count: Size) -> List<u32> {
  var bands = List.filled(context_count, u32(0)), met: Size = 0
  for word in period.debuts {
    if met == context_count { break }
    if word >= context_count { continue }
    bands[word] = u32(met / band_size)
    met += 1
  }

  bands
}

// How often each context occurs anywhere in a sample, which says what to expect by chance.
type Overall { counts: List<F64>, total: F64, bands: List<u32> }

// Counts the contexts near one word. Clearing it only visits those that were seen.
type Tally<C: Context> {
  // The last is for words that aren't contexts. It starts at 1, so it's never new.
  counts: List<Int>,
  seen: List<C>,
  seen_count: Size = 0,
  added: Int = 0,
  observed: List<F64> = [],
  expected: List<F64> = [],
  band_places: List<Int>,
}

fn Tally.new(context_count: Size) -> Tally<C> {
  var counts = List.filled(context_count + 1, 0)
  counts[context_count] = 1
  Tally {
    counts,
    seen: List.filled(context_count + 1, C.from_number(0)),
    band_places: List.filled(context_count.ceil_div(band_size), 0),
  }
}

// Whether a context is new is too hard to predict for a branch, so it's always written to the spare
// place in `seen`, and only kept if it's new.
fn Tally.add(edit self, near: [C]) {
  edit counts = @counts[..]
  edit seen = @seen[..]
  var seen_count = @seen_count
  for context in near {
    edit count = counts[context.number()]
    seen[seen_count] = context
    seen_count += Int(count == 0)
    count += 1
  }

  @seen_count = seen_count
  @added += near.size
}

// Clears the tally, and keeps the contexts that were seen more often than chance would have it.
// Returns how many there are. They're at the start of `seen`, `observed` and `expected`.
fn Tally.keep_unusual(edit self, overall: Overall) -> Size {
  not_contexts = replace(edit @counts[overall.counts.size], 1) - 1
  total = F64(replace(edit @added, 0) - not_contexts)
  size = replace(edit @seen_count, 0)
  @observed.grow_to(size, 0.0)
  @expected.grow_to(size, 0.0)
  var kept: Size = 0
  for index in 0..size {
    context = @seen[index]
    observed = F64(replace(edit @counts[context.number()], 0)) * overall.total
    expected = total * overall.counts[context.number()]
    (@seen[kept], @observed[kept], @expected[kept]) = (context, observed, expected)
    kept += Int(observed > expected)
  }

  kept
}

simd fn log_ratios(observed: [F64], edit expected: [F64]) {
  require observed.size == expected.size

  simd512.enable()
  for index, edit value in expected { value = (observed[index] / value).ln() }
}

simd fn divide_all(edit values: [F32], divisor: F32) {
  for edit value in values { value /= divisor }
}

// A rare context has a large weight from one chance meeting, so these have to be met three times.
fn strongest<C: Context>(
  seen: [C],
  observed: [F64],
  weights: [F64],
  overall: Overall,
  count: Size,
) -> List<C> {
  if count == 0 { return [] }
  var keys = List.filled(seen.size, u64(0)), kept: Size = 0
  for index, context in seen {
    keys[kept] = (u64(F32(observed[index] * weights[index]).bits()) << 32) | u64(context.number())
    kept += Int(observed[index] > 2.0 * overall.total)
  }

  numbers.sort_u64s(edit keys[..kept])
  List.filled_by(min(count, kept), place => C.from_number(u32.wrap(keys[kept - 1 - place])))
}

// Weighs each context by its positive pointwise mutual information, and clears the tally.
fn Tally.take_profile(edit self, overall: Overall, collocate_count: Size) -> Profile<C> {
  size = @keep_unusual(overall)
  log_ratios(@observed[..size], edit @expected[..size])
  (seen, weights) = (@seen[..size], @expected[..size])
  edit places = @band_places[..]
  places.fill(0)
  var squares = 0.0, placed = 0
  for index, context in seen {
    squares += weights[index] * weights[index]
    places[overall.bands[context.number()]] += 1
  }

  for edit place in places { placed += replace(edit place, placed) }
  var contexts = List.filled(size, C.from_number(0)), values = List.filled(size, F32(0))
  for index, context in seen {
    edit place = places[overall.bands[context.number()]]
    (contexts[place], values[place]) = (context, F32(weights[index]))
    place += 1
  }

  divide_all(edit values, F32(squares.sqrt()))
  Profile {
    contexts,
    values,
    collocates: strongest(seen, @observed, weights, overall, collocate_count),
  }
}

// Each pass over the pages gathers up to about this many contexts. Fewer would save memory and cost
// time.
const pass_room = 48_000_000

// The profile of each of `words`, as if the period had only the sample's words. They have to be
// different, and among the period's first `context_count` words, which are its contexts.
pub fn profiles<C: Context>(
  period: Period,
  words: [WordId],
  context_count: Size,
  window: Window,
  sample: Sample,
  room: Int = pass_room,
  collocate_count: Size = 0,
) -> List<Profile<C>> {
  var concordance = Concordance<C>.new(period, context_count, window, sample)
  overall = Overall {
    counts: concordance.uses.map(uses => F64(uses)),
    total: F64(concordance.uses.sum()),
    bands: bands_of(period, context_count),
  }

  var sorted = copy words, by_id = List.filled(context_count, Profile<C> {})
  numbers.sort_u32s(edit sorted)
  for pass in concordance.passes(sorted, room) {
    members = sorted.filter(word => pass.has(word))
    concordance.gather(pass, members)
    batches = concordance.batches(members, 64)
    found = parallel.map(batches, batch => {
      var tally = Tally<C>.new(context_count)
      batch.map(word => {
        concordance.each_near(word, near => tally.add(near))
        tally.take_profile(overall, collocate_count)
      })
    })

    for index, batch in take found {
      for at, profile in take batch { by_id[batches[index][at]] = profile }
    }
  }

  words.map(word => replace(edit by_id[word], Profile<C> {}))
}
