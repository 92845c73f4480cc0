// Compares every profile with every other, and keeps each word's closest neighbors.
//
// Profiles are mostly zeros, so dense dot products would waste nearly all of their work. Instead, a
// few dozen words at a time are spread into a panel, which has a row for each context and a lane
// for each word. One pass over another word's sparse profile then gives its similarity to all of
// them.
import masks
import cpu/simd512
import ./profile { Profile, Weight }

// `word` is an index into the list of profiles.
pub data Neighbor { word: u32, similarity: F32 }

pub type NeighborCount = Int where it >= 1

const lanes = 64

// A panel covers one band of this many contexts at a time, so that its 1 MB stays in the L2 cache.
const band_size = 4096

type Row = [F32; lanes]

const zeros: Row = [F32(0); lanes]

// The closest neighbors that have been seen so far for each word, closest first.
type Shortlists {
  lists: List<List<Neighbor>>,
  bars: List<F32>,  // A similarity below a word's bar can't get onto its list.
  limit: NeighborCount,
}

// Ties go to the lower index, so the result doesn't depend on the order of the comparisons.
fn is_closer(a: Neighbor, b: Neighbor) -> Bool {
  a.similarity > b.similarity or (a.similarity == b.similarity and a.word < b.word)
}

fn Shortlists.offer(edit self, word: Size, neighbor: Neighbor) {
  edit list = @lists[word]
  if list.size < @limit {
    list.push(neighbor)
  } else if not is_closer(neighbor, list[list.size - 1]) {
    return
  }

  var at = list.size - 1
  while at > 0 and is_closer(neighbor, list[at - 1]) {
    list[at] = list[at - 1]
    at -= 1
  }

  list[at] = neighbor
  if list.size == @limit { @bars[word] = list[list.size - 1].similarity }
}

inline fn each_lane(mask: u64, visit: fn(Size)) {
  var rest = mask
  while rest != 0 {
    visit(rest.trailing_zeros())
    rest &= rest - 1
  }
}

// `sums[i][k]` is the similarity of the words `first + i` and `first + k`. Each pair is computed
// once, so it's offered to both of its words.
simd fn Shortlists.offer_all(edit self, sums: [Row], first: Size) {
  simd512.enable()
  for i in 1..sums.size {
    (word, row) = (first + i, sums[i])
    earlier_lanes = u64.max_value() >> (lanes - min(i, lanes))
    bar = @bars[word]
    panel_bars = @bars[first..first + lanes]
    for_word = masks.bitmask_x64(k => row[k] >= bar) & earlier_lanes
    for_panel = masks.bitmask_x64(k => row[k] >= panel_bars[k]) & earlier_lanes
    each_lane(for_word, k => @offer(word, Neighbor { word: u32(first + k), similarity: row[k] }))
    each_lane(for_panel, k => @offer(first + k, Neighbor { word: u32(word), similarity: row[k] }))
  }
}

// The part of every profile that's in one band, with its contexts numbered from the band's start.
type Band { weights: List<Weight> = [], starts: List<Size> = [0] }

fn Band.part(self, word: Size) -> [Weight] { @weights[@starts[word]..@starts[word + 1]] }

fn split_into_bands(profiles: [Profile], context_count: Size) -> List<Band> {
  var bands = List.filled(context_count.ceil_div(band_size), Band {})
  for profile in profiles {
    for weight in profile {
      bands[weight.context / band_size].weights.push(Weight {
        ..weight,
        context: weight.context % band_size,
      })
    }

    for edit band in bands { band.starts.push(band.weights.size) }
  }

  bands
}

// Nearly all of the program's arithmetic is here.
simd fn Band.multiply(self, panel: [Row], first: Size, edit sums: [Row]) {
  simd512.enable()
  for i in 0..sums.size {
    var sum = sums[i]
    for weight in @part(first + i) {
      row = panel[weight.context]
      for k in 0..lanes { sum[k] = weight.value.mul_add(row[k], sum[k]) }
    }

    sums[i] = sum
  }
}

// Adds the band's share to the similarities of the words from `first` on. `panel` is scratch space,
// which is all zeros before and after.
fn Band.add_similarities(self, first: Size, edit panel: [Row], edit sums: [Row]) {
  members = min(lanes, sums.size)
  for lane in 0..members {
    for weight in @part(first + lane) { panel[weight.context][lane] = weight.value }
  }

  @multiply(panel, first, edit sums)
  for lane in 0..members {
    for weight in @part(first + lane) { panel[weight.context][lane] = 0.0 }
  }
}

// Each word's `limit` closest neighbors, closest first. Words that share no context aren't
// neighbors, so a list may be shorter. It's fastest if the longest profiles come first, because a
// pair costs as much as its later profile is long.
pub fn nearest(
  profiles: [Profile],
  context_count: Size,
  limit: NeighborCount,
) -> List<List<Neighbor>> {
  var shortlists = Shortlists {
    lists: List.filled(profiles.size, List<Neighbor>()),
    bars: List.filled(profiles.size.round_up(lanes), F32.smallest_normal()),
    limit,
  }

  bands = split_into_bands(profiles, context_count)
  var panel = List.filled(min(context_count, band_size), zeros), sums = List<Row>()
  for first in 0..profiles.size by lanes {
    sums.clear()
    sums.grow_by(profiles.size - first, zeros)
    for band in bands { band.add_similarities(first, edit panel, edit sums) }
    shortlists.offer_all(sums, first)
  }

  shortlists.lists
}
