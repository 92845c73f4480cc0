// Chooses sentences that show why a word has the neighbors that it has.
import ./concordance { Concordance }
import ./period { Period, Sentence }
import ./profile { Profile }
import ./sample { Sample }

const whole = Sample.whole()

// `offset` is where the text starts in its file, in bytes.
pub data Example { file: Text, line: Size, offset: Size, text: Text }

pub spec fn is_quoted_from(example: Example, period: Period) -> Bool {
  end = example.offset + example.text.size
  any document in period.documents {
    document.name == example.file
      and end <= document.text.size
      and document.text.bytes[example.offset..end] == example.text.bytes
  }
}

fn quote(period: Period, sentence: Sentence) -> Example {
  claim is_quoted_from(result, period)

  document = period.documents[sentence.document]
  text = document.text[sentence.span.start..sentence.span.end]
  Example { file: document.name, line: sentence.line, offset: sentence.span.start, text }
}

// A quote can't be cleaned up, so a sentence that could take over a terminal is passed over. Tabs,
// form feeds and the direction marks of Arabic and Hebrew text are harmless.
fn is_printable(text: Str) -> Bool {
  text.lines().all(line => line.char_list().all(c => {
    not c.is_unsafe_to_print() or c is '\t' | '\u{c}' | '\u{61c}' | '\u{200e}' | '\u{200f}'
  }))
}

// How much each context adds to the similarities between a word and some of its neighbors.
pub fn evidence(
  profiles: [Profile],
  context_count: Size,
  word: Size,
  neighbors: [u32],
) -> List<F32> {
  var own = List.filled(context_count, F32(0)), sums = List.filled(context_count, F32(0))
  for weight in profiles[word] { own[weight.context] = weight.value }
  for neighbor in neighbors {
    for weight in profiles[neighbor] { sums[weight.context] += own[weight.context] * weight.value }
  }

  sums
}

// One use of the word, and the index of its sentence.
type Use { position: Size, sentence: Size }

// Prefers a sentence of a comfortable length, and then the most evidence near the word.
fn best_use(
  period: Period,
  concordance: Concordance,
  candidates: [Use],
  worth: [F32],
  chosen: [Example],
) -> Use? {
  var best: Use? = none, best_merit = (false, F32(-1))
  for candidate in candidates {
    var score = F32(0)
    concordance.each_context(candidate.position, whole, context => score += worth[context])
    sentence = period.sentences[candidate.sentence]
    merit = (6 <= sentence.word_count <= 35, score)
    if merit <= best_merit { continue }

    text = quote(period, sentence).text
    if not chosen.any(example => example.text == text) and is_printable(text) {
      best = candidate
      best_merit = merit
    }
  }

  best
}

// Up to `count` different sentences that have the word. `worth` comes from `evidence`.
pub fn choose(
  period: Period,
  concordance: Concordance,
  word: Size,
  take worth: List<F32>,
  count: Size,
) -> List<Example> {
  claim every example in result { is_quoted_from(example, period) }

  candidates = concordance.positions[word].map(position => Use {
    position,
    sentence: period.sentence_at(position),
  })

  var chosen = List<Example>()
  for _ in 0..count {
    best = best_use(period, concordance, candidates, worth, chosen) else break
    chosen.push(quote(period, period.sentences[best.sentence]))

    // The next example should show something else.
    concordance.each_context(best.position, whole, context => worth[context] = 0.0)
  }

  chosen
}
