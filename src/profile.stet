// Describes each word by the words that appear near it unusually often.
import ./concordance { Concordance, Context }
import ./sample { Sample }

pub data Weight { context: Context, value: F32 }

// A sparse vector of length 1, so the dot product of two is their cosine. No context is listed
// twice. It's empty if the sample shows nothing unusual near the word.
//
// Contexts are listed by band, and then in the order that they're met near the word. Similarities
// are added up in that order, so any other would change their last digits, and turn some near ties.
pub type Profile = List<Weight>

// A word's uses are far apart in memory, so each is fetched this many uses ahead.
const prefetch_distance = 8

// Counts the contexts near one word. Clearing it only visits those that were seen.
type Tally { counts: List<Int>, seen: List<Context>, seen_count: Size = 0 }

fn Tally.new(context_count: Size) -> Tally {
  Tally { counts: List.filled(context_count, 0), seen: List.filled(context_count + 1, Context(0)) }
}

// Whether a context is new is too hard to predict for a branch, so it's always written to the spare
// place in `seen`, and only kept if it's new.
fn Tally.add(edit self, context: Context) {
  @seen[@seen_count] = context
  @seen_count += Int(@counts[context] == 0)
  @counts[context] += 1
}

// Weighs each context by its positive pointwise mutual information, and clears the tally.
fn Tally.take_profile(edit self, overall: Overall) -> Profile {
  seen = @seen[..@seen_count]
  total = F64(seen.sum(context => @counts[context]))
  var profile = Profile(), squares = 0.0
  for context in seen {
    observed = F64(replace(edit @counts[context], 0))

    // With a single division, a context that's exactly as common as chance gives exactly 1.
    ratio = (observed * F64(overall.total)) / (total * F64(overall.counts[context]))
    if ratio <= 1.0 { continue }
    value = ratio.ln()
    profile.push(Weight { context, value: F32(value) })
    squares += value * value
  }

  @seen_count = 0
  length = F32(squares.sqrt())
  for edit weight in profile { weight.value /= length }
  profile
}

// How often each context occurs anywhere in a sample, which says what to expect by chance.
type Overall { counts: List<Int>, total: Int }

fn Overall.new(concordance: Concordance, sample: Sample) -> Overall {
  var counts = List.filled(concordance.context_count, 0)
  sample.each_position(concordance.tokens.size, position => {
    if concordance.context_at(position) is some(context) { counts[context] += 1 }
  })

  total = counts.sum()
  Overall { counts, total }
}

// The profile of each compared word, as if the period had only the sample's words.
pub fn profiles(concordance: Concordance, sample: Sample) -> List<Profile> {
  overall = Overall(concordance, sample)
  var found = List.filled(concordance.positions.size, Profile())
  found.parallel_chunks(16, (first, edit batch) => {
    var tally = Tally(concordance.context_count)
    for word, edit profile in batch {
      positions = concordance.positions[first + word].filter(position => sample.has(position))
      for index, position in positions {
        if positions.get(index + prefetch_distance) is some(ahead) {
          concordance.tokens.prefetch(ahead)
        }

        concordance.each_context(position, sample, context => tally.add(context))
      }

      profile = tally.take_profile(overall)
      profile.sort_by_int(weight => concordance.bands[weight.context])
    }
  })

  found
}
