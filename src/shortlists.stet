// The closest neighbors that have been measured so far for each word.
import masks
import parallel
import sorted/numbers
import ./plan { group_size }
import ./similarity { Row }

// `word` is an index into the list of profiles.
pub data Neighbor { word: u32, similarity: F32 }

pub type NeighborCount = Int where it >= 1

// A neighbor as one number, which is lower for a closer one. Ties go to the lower index, so the
// result doesn't depend on the order of the comparisons.
fn to_key(word: u32, similarity: F32) -> u64 { (u64(~similarity.bits()) << 32) | u64(word) }

fn from_key(key: u64) -> Neighbor {
  Neighbor { word: u32.wrap(key), similarity: F32.from_bits(~u32(key >> 32)) }
}

// Words that have nothing in common aren't neighbors.
const lowest_bar = F32.smallest_normal()

pub type Shortlists {
  keys: List<List<u64>>,
  pub readonly bars: List<F32>,  // A similarity below a word's bar can't get onto its list.
  last_words: List<u32>,  // One that equals the bar can only get on with an earlier word than this.
  limit: NeighborCount,
}

pub fn Shortlists.new(word_count: Size, limit: NeighborCount) -> Shortlists {
  Shortlists {
    keys: List.filled(word_count, List<u64>()),
    bars: List.filled(word_count, lowest_bar),
    last_words: List.filled(word_count, u32.max_value()),
    limit,
  }
}

fn closest(edit keys: [u64], limit: NeighborCount) -> List<u64> {
  numbers.sort_u64s(edit keys)
  keys[..min(limit, keys.size)]
}

// `rows[i][k]` is the similarity of `words[i]` and `members[k]`. So that no pair counts twice, only
// those whose member is the earlier word do.
pub type Offer {
  members: List<u32>,
  words: List<u32>,
  rows: List<Row>,
  for_members: List<List<u64>>,
}

// `words` has to be in order.
pub fn Shortlists.offer(
  self,
  members: [u32],
  take words: List<u32>,
  take rows: List<Row>,
) -> Offer {
  var keys = List.filled(words.size, u64(0)), for_members = List<List<u64>>()
  for lane, member in members {
    var count: Size = 0
    last = to_key(@last_words[member], @bars[member])
    for index in words.partition_point(word => word <= member)..words.size {
      keys[count] = to_key(words[index], rows[index][lane])
      count += Int(keys[count] < last)
    }

    for_members.push(closest(edit keys[..count], @limit))
  }

  Offer { members, words, rows, for_members }
}

// Adds what's offered to the words from `first` on, each of which has a list in `found`.
simd fn Offer.add_to(self, first: Size, bars: [F32], last_words: [u32], edit found: [List<u64>]) {
  end = first + found.size
  var members = [u32.max_value(); group_size]
  for lane, member in @members {
    members[lane] = member
    if first <= member < end { found[member - first].extend(@for_members[lane]) }
  }

  for index in @words.partition_point(word => word < first)..@words.size {
    (word, row) = (@words[index], @rows[index])
    if word >= end { break }
    (bar, last) = (bars[word], last_words[word])
    var passed = u64(masks.bitmask_x16(k => {
      (members[k] < word) & ((row[k] > bar) | ((row[k] == bar) & (members[k] < last)))
    }))

    while passed != 0 {
      lane = masks.first_set_bit(passed)
      passed = masks.clear_first_set_bit(passed)
      found[word - first].push(to_key(members[lane], row[lane]))
    }
  }
}

// The lists are updated in this many parts, side by side.
const part_count = 32

pub fn Shortlists.accept(edit self, offers: [Offer]) {
  (bars, last_words, limit) = (@bars[..], @last_words[..], @limit)
  @keys.parallel_chunks(@keys.size / part_count + 1, (first, edit lists) => {
    var found = List.filled(lists.size, List<u64>())
    for offer in offers { offer.add_to(first, bars, last_words, edit found) }
    for index, edit keys in found {
      if keys.is_empty() { continue }
      keys.extend(lists[index])
      lists[index] = closest(edit keys, limit)
    }
  })

  for word, list in @keys {
    if list.size < limit { continue }
    last = from_key(list[limit - 1])
    (@bars[word], @last_words[word]) = (last.similarity, last.word)
  }
}

// Each word's list, closest first.
pub fn Shortlists.lists(self) -> List<List<Neighbor>> {
  parallel.map(@keys, keys => keys.map(key => from_key(key)))
}
