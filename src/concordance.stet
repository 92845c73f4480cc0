// Where each compared word occurs in a period, and what stands around it.
import ./period { Stream, Token, WordId }
import ./sample { Sample }

// A word that's common enough to describe others. These are numbered without gaps, commonest first.
pub type Context = u32

// How many words on each side of a word count as near it.
pub type Window = Int where it >= 1

// Contexts are put in bands of this many, in the order that the period first uses them.
const band_size = 4096

pub type Concordance {
  pub readonly tokens: [Token],
  pub readonly positions: List<List<Size>>,  // for each compared word, in the text's order
  pub readonly context_count: Size,
  pub readonly bands: List<u32>,  // by Context
  contexts: List<Context?>,       // by WordId
  window: Window,
}

pub fn Concordance.new(
  stream: Stream,
  words: [WordId],
  min_count: Int,
  window: Window,
) -> Concordance {
  common = List.filled_by(stream.counts.size, id => id).filter(id => stream.counts[id] >= min_count)
  context_count = common.size
  var contexts = List<Context?>.filled(stream.counts.size, none), bands = List<u32>()
  for met in List.filled_by(common.size, met => met).sorted_by(met => -stream.counts[common[met]]) {
    contexts[common[met]] = Context(bands.size)
    bands.push(u32(met / band_size))
  }

  var places = List<u32?>.filled(stream.counts.size, none)
  var positions = List.filled(words.size, List<Size>())
  for place, id in words {
    places[id] = u32(place)
    positions[place].reserve(stream.counts[id])
  }

  for position, token in stream.tokens {
    if places[token.word()] is some(place) { positions[place].push(position) }
  }

  Concordance { tokens: stream.tokens, positions, context_count, bands, contexts, window }
}

pub fn Concordance.context_at(self, position: Size) -> Context? {
  @contexts[@tokens[position].word()]
}

// Visits the contexts within the window of `position`. The window stops at the ends of the
// sentence, and where the sample breaks off, so two halves never share a word.
pub inline fn Concordance.each_context(self, position: Size, sample: Sample, visit: fn(Context)) {
  (before, after) = sample.room_around(position, @window, @tokens.size)
  for at in reverse position - before..position {
    if @tokens[at + 1].starts_sentence() { break }
    if @context_at(at) is some(context) { visit(context) }
  }

  for at in position + 1..position + 1 + after {
    if @tokens[at].starts_sentence() { break }
    if @context_at(at) is some(context) { visit(context) }
  }
}
