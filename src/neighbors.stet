// Compares every profile with every other, and keeps each word's closest neighbors.
//
// Profiles are mostly zeros, so dense dot products would waste nearly all of their work. Instead, a
// few dozen words at a time are spread into a panel, which has a row for each context and a lane
// for each word. One pass over another word's sparse profile then gives its similarity to all of
// them.
import masks
import ./profile { Profile, Weight }

// `word` is an index into the list of profiles.
pub data Neighbor { word: u32, similarity: F32 }

pub type NeighborCount = Int where it >= 1

const lanes = 32

type Row = [F32; lanes]

// The closest neighbors that have been seen so far for each word, closest first.
type Shortlists {
  lists: List<List<Neighbor>>,
  bars: List<F32>,  // A similarity below a word's bar can't get onto its list.
  limit: NeighborCount,
}

// Ties go to the lower index, so the result doesn't depend on the order of the comparisons.
fn is_closer(a: Neighbor, b: Neighbor) -> Bool {
  a.similarity > b.similarity or (a.similarity == b.similarity and a.word < b.word)
}

fn Shortlists.offer(edit self, word: Size, neighbor: Neighbor) {
  edit list = @lists[word]
  if list.size < @limit {
    list.push(neighbor)
  } else if not is_closer(neighbor, list[list.size - 1]) {
    return
  }

  var at = list.size - 1
  while at > 0 and is_closer(neighbor, list[at - 1]) {
    list[at] = list[at - 1]
    at -= 1
  }

  list[at] = neighbor
  if list.size == @limit { @bars[word] = list[list.size - 1].similarity }
}

inline fn similarities(profile: [Weight], panel: [Row]) -> Row {
  var sums = [F32(0); lanes]
  for weight in profile {
    row = panel[weight.context]
    for k in 0..lanes { sums[k] = weight.value.mul_add(row[k], sums[k]) }
  }

  sums
}

inline fn each_lane(mask: u32, visit: fn(Size)) {
  var rest = mask
  while rest != 0 {
    visit(rest.trailing_zeros())
    rest &= rest - 1
  }
}

// Compares the panel's words, which start at `first`, with every word that comes after them. Each
// pair is computed once, and offered to both of its words.
simd fn Shortlists.compare_panel(edit self, profiles: [Profile], panel: [Row], first: Size) {
  for word in first + 1..profiles.size {
    sums = similarities(profiles[word], panel)
    earlier_lanes = u32.max_value() >> (lanes - min(word - first, lanes))
    bar = @bars[word]
    panel_bars = @bars[first..first + lanes]
    for_word = masks.bitmask_x32(k => sums[k] >= bar) & earlier_lanes
    for_panel = masks.bitmask_x32(k => sums[k] >= panel_bars[k]) & earlier_lanes
    each_lane(for_word, k => @offer(word, Neighbor { word: u32(first + k), similarity: sums[k] }))
    each_lane(for_panel, k => @offer(first + k, Neighbor { word: u32(word), similarity: sums[k] }))
  }
}

// Each word's `limit` closest neighbors, closest first. Words that share no context aren't
// neighbors, so a list may be shorter. It's fastest if the longest profiles come first, because a
// pair costs as much as its later profile is long.
pub fn nearest(
  profiles: [Profile],
  context_count: Size,
  limit: NeighborCount,
) -> List<List<Neighbor>> {
  var shortlists = Shortlists {
    lists: List.filled(profiles.size, List<Neighbor>()),
    bars: List.filled(profiles.size.round_up(lanes), F32.smallest_normal()),
    limit,
  }

  var panel = List.filled(context_count, [F32(0); lanes])
  for first in 0..profiles.size by lanes {
    members = profiles[first..].first_items(lanes)
    for lane, profile in members {
      for weight in profile { panel[weight.context][lane] = weight.value }
    }

    shortlists.compare_panel(profiles, panel, first)
    for lane, profile in members {
      for weight in profile { panel[weight.context][lane] = 0.0 }
    }
  }

  take shortlists.lists
}
