// The closest neighbors that have been measured so far for each word.
part proofs/shortlists

import masks
import parallel
import sorted/numbers
import ./plan { group_size, is_in_order }
import ./similarity { Matrix, Row, are_rows_of }

// `word` is an index into the list of profiles.
pub data Neighbor { word: u32, similarity: F32 }

pub type NeighborCount = Int where it >= 1

// A neighbor as one number, which is lower for a closer one. Ties go to the lower index, so the
// result doesn't depend on the order of the comparisons.
fn to_key(word: u32, similarity: F32) -> u64 { (u64(~similarity.bits()) << 32) | u64(word) }

fn from_key(key: u64) -> Neighbor {
  Neighbor { word: u32.wrap(key), similarity: F32.from_bits(~u32(key >> 32)) }
}

// Words that have nothing in common aren't neighbors.
pub const lowest_bar = F32.smallest_normal()

// No similarity is negative, so their bits are in the same order as they are.
pub spec fn Neighbor.is_closer_than(self, other: Neighbor) -> Bool {
  (own, others) = (@similarity.bits(), other.similarity.bits())
  own > others or own == others and @word < other.word
}

pub spec fn neighbor_of(matrix: Matrix, word: Int, other: u32) -> Neighbor {
  Neighbor { word: other, similarity: matrix.between(word, other) }
}

// What a neighbor has to be closer than, while a list has room.
const nobody = Neighbor { word: u32.max_value(), similarity: lowest_bar }

// The list has up to `limit` other words, closest first, with their true similarities.
pub spec fn is_shortlist(list: [Neighbor], word: Int, matrix: Matrix, limit: Int) -> Bool {
  list.size <= limit
    and (every neighbor in list {
      neighbor.word != word
        and neighbor.is_closer_than(nobody)
        and identical(neighbor.similarity, matrix.between(word, neighbor.word))
    })
    and every j in 0..list.size {
      every i in 0..j { list[i].is_closer_than(list[j]) }
    }
}

// The neighbor is on the list, or the list is full of closer ones, or it has nothing in common.
pub spec fn is_not_passed_over(neighbor: Neighbor, list: [Neighbor], limit: Int) -> Bool {
  (any listed in list { listed.word == neighbor.word })
    or (list.size == limit and every listed in list { listed.is_closer_than(neighbor) })
    or not neighbor.is_closer_than(nobody)
}

pub type Shortlists {
  keys: List<List<u64>>,
  pub readonly bars: List<F32>,  // A similarity below a word's bar can't get onto its list.
  last_words: List<u32>,  // One that equals the bar can only get on with an earlier word than this.
  pub readonly limit: NeighborCount,
  pub readonly matrix: ProofOnly<Matrix>,  // the similarities that are being measured
}
  claim @bars.size == @keys.size and @last_words.size == @keys.size
  claim every word, list in @keys {
    are_true_keys(list, word, @matrix) and is_short(list, @limit)
  }
  claim every word, list in @keys {
    to_key(@last_words[word], @bars[word]) == cutoff(list, @limit)
  }

// Measuring the pair could change neither word's list.
pub spec fn Shortlists.has_settled(self, first: u32, second: u32) -> Bool {
  opaque

  @keys.get(first) is some(firsts)
    and @keys.get(second) is some(seconds)
    and is_settled(key_of(@matrix, first, second), firsts, @limit)
    and is_settled(key_of(@matrix, second, first), seconds, @limit)
}

pub spec fn Shortlists.follows(self, earlier: Shortlists) -> Bool {
  identical(@matrix, earlier.matrix)
    and @limit == earlier.limit
    and @bars.size == earlier.bars.size
    and every first: u32 {
      every second: u32 {
        if earlier.has_settled(first, second) { @has_settled(first, second) }
      }
    }
}

pub fn Shortlists.new(
  word_count: Size,
  limit: NeighborCount,
  matrix: ProofOnly<Matrix>,
) -> Shortlists {
  claim result.bars.size == word_count
    and result.limit == limit
    and identical(result.matrix, matrix)

  Shortlists {
    keys: List.filled(word_count, List<u64>()),
    bars: List.filled(word_count, nobody.similarity),
    last_words: List.filled(word_count, nobody.word),
    limit,
    matrix,
  }
}

// The lowest `limit` different keys.
fn closest(edit keys: [u64], limit: NeighborCount) -> List<u64> {
  claim are_closest(result, old keys, limit)

  numbers.sort_u64s(edit keys)
  prove every j in 0..keys.size {
    every i in 0..j { keys[i] <= keys[j] }
  }

  var kept = List<u64>()
  kept.reserve(min(limit, keys.size))
  for at, key in keys {
    invariant every each in kept { keys[..at].has(each) }
    invariant every i in 0..at { kept.has(keys[i]) }

    if kept.last() == key { continue }
    if kept.size == limit { break }
    kept.push(key)
  }

  kept
}

// `rows[i][k]` is the similarity of `words[i]` and `members[k]`. So that no pair counts twice, only
// those whose member is the earlier word do.
pub type Offer {
  pub readonly members: List<u32>,
  pub readonly words: List<u32>,
  rows: List<Row>,
  for_members: List<List<u64>>,
}

// The offer was made to these lists, as they are now.
pub spec fn Shortlists.can_accept(self, offer: Offer) -> Bool {
  opaque

  is_in_order(offer.words)
    and are_rows_of(offer.rows, offer.members, offer.words, @matrix)
    and offer.for_members.size == offer.members.size
    and every lane, member in offer.members {
      @is_offer_for(member, offer.for_members[lane], offer.words)
    }
}

// `keys` has the closest of the later `words` that could get onto the member's list.
spec fn Shortlists.is_offer_for(self, member: u32, keys: [u64], words: [u32]) -> Bool {
  member < @keys.size
    and are_true_keys(keys, member, @matrix)
    and is_short(keys, @limit)
    and every word in words {
      key = key_of(@matrix, member, word)
      word <= member or is_settled(key, keys, @limit) or key >= cutoff(@keys[member], @limit)
    }
}

inline fn Shortlists.offer_for(
  self,
  member: u32,
  lane: Size,
  words: [u32],
  rows: [Row],
  edit keys: [u64],
) -> List<u64> {
  proved require is_in_order(words) and lane < group_size and rows.size == words.size
  proved require every index, word in words {
    word <= member or identical(rows[index][lane], @matrix.between(member, word))
  }

  claim @is_offer_for(member, result, words)

  var count: Size = 0
  last = to_key(@last_words[member], @bars[member])
  later = words.partition_point(word => word <= member)
  for index in later..words.size {
    invariant count <= keys.size and are_true_keys(keys[..count], member, @matrix)
    invariant every i in later..index {
      key_of(@matrix, member, words[i]) >= last
        or keys[..count].has(key_of(@matrix, member, words[i]))
    }

    keys[count] = to_key(words[index], rows[index][lane])
    proof has_parts(words[index], rows[index][lane])
    count += Int(keys[count] < last)
  }

  closest(edit keys[..count], @limit)
}

pub fn Shortlists.offer(
  self,
  members: [u32],
  take words: List<u32>,
  take rows: List<Row>,
) -> Offer {
  proved require is_in_order(words) and are_rows_of(rows, members, words, @matrix)
  claim @can_accept(result) and result.members == members and result.words == words

  var keys = List.filled(words.size, u64(0)), for_members = List<List<u64>>()
  for lane, member in members {
    for_members.push(@offer_for(member, lane, words, rows, edit keys))
  }

  Offer { members, words, rows, for_members }
}

// Adds the members that are earlier than `word`, and closer to it than its bar.
inline fn add_passing(
  edit keys: List<u64>,
  word: u32,
  row: Row,
  members: [u32; group_size],
  bar: F32,
  last: u32,
) {
  claim (old keys).is_prefix_of(keys)
  claim every k in 0..group_size {
    members[k] >= word
      or to_key(members[k], row[k]) >= to_key(last, bar)
      or keys.has(to_key(members[k], row[k]))
  }

  claim every key in keys[(old keys).size..] {
    key < to_key(last, bar)
      and any k in 0..group_size { members[k] < word and key == to_key(members[k], row[k]) }
  }

  bar_bits = bar.bits()
  mask = u64(masks.bitmask_x16(k => {
    bits = row[k].bits()
    (members[k] < word) & ((bits > bar_bits) | ((bits == bar_bits) & (members[k] < last)))
  }))

  prove every k in 0..group_size {
    has_bit(mask, k) == (members[k] < word and to_key(members[k], row[k]) < to_key(last, bar))
  }

  var passed = mask
  while passed != 0 {
    invariant (old keys).is_prefix_of(keys)
      and every k in 0..64 { has_bit(mask, k) or not has_bit(passed, k) }
    invariant every k in 0..group_size {
      has_bit(passed, k) or not has_bit(mask, k) or keys.has(to_key(members[k], row[k]))
    }

    lane = masks.first_set_bit(passed)
    passed = masks.clear_first_set_bit(passed)
    keys.push(to_key(members[lane], row[lane]))
  }
}

// Adds what's offered to the words from `first` on, each of which has a list in `found`.
simd fn Offer.add_to(
  self,
  first: Size,
  bars: [F32],
  last_words: [u32],
  edit found: [List<u64>],
  lists: ProofOnly<Shortlists>,
) {
  proved require lists.can_accept(self)
    and identical(bars, lists.bars)
    and last_words == lists.last_words
  proved require first + found.size <= bars.size and are_found(found, first, lists.matrix)
  claim are_found(found, first, lists.matrix) and have_grown(found, old found)
  claim every at, keys in found { lists.has_gathered(keys, first + at, self) }

  end = first + found.size
  var members = [u32.max_value(); group_size]
  for lane, member in @members {
    invariant every k in 0..lane {
      if first <= @members[k] < end { has_all(found[@members[k] - first], @for_members[k]) }
    }

    members[lane] = member
    if first <= member < end { found[member - first].extend(@for_members[lane]) }
  }

  spec middle = found
  start = @words.partition_point(word => word < first)
  for index in start..@words.size {
    invariant are_found(found, first, lists.matrix) and have_grown(found, middle)

    word = @words[index]
    if word >= end { break }
    spec row = @rows[index]
    prove every k in 0..group_size {
      members[k] >= word
        or (k < @members.size
          and to_key(members[k], row[k]) == key_of(lists.matrix, word, @members[k])
          and u32.wrap(to_key(members[k], row[k])) == members[k])
    } by {
      has_parts(members[k], row[k])
    }

    add_passing(edit found[word - first], word, @rows[index], members, bars[word], last_words[word])
  }
}

// Updates the lists of the words from `first` on.
fn update(
  edit keys: [List<u64>],
  first: Size,
  offers: [Offer],
  bars: [F32],
  last_words: [u32],
  limit: NeighborCount,
  lists: ProofOnly<Shortlists>,
) {
  proved require every offer in offers { lists.can_accept(offer) }
  proved require identical(bars, lists.bars)
    and last_words == lists.last_words
    and limit == lists.limit
  proved require first + keys.size <= bars.size
    and every at, list in keys { list == lists.keys[first + at] }
  claim every at, list in keys { lists.is_update(list, first + at, offers) }

  var found = List.filled(keys.size, List<u64>())
  for index, offer in offers {
    invariant found.size == keys.size and are_found(found, first, lists.matrix)
    invariant every at, list in found {
      every i in 0..index { lists.has_gathered(list, first + at, offers[i]) }
    }

    offer.add_to(first, bars, last_words, edit found, lists)
  }

  for at in 0..keys.size {
    invariant every i in 0..at { lists.is_update(keys[i], first + i, offers) }
    invariant every i in at..keys.size { keys[i] == lists.keys[first + i] }
    invariant found.size == keys.size
    invariant every i in at..keys.size {
      are_true_keys(found[i], first + i, lists.matrix)
        and every offer in offers { lists.has_gathered(found[i], first + i, offer) }
    }

    spec gathered = found[at]
    if not found[at].is_empty() {
      found[at].extend(keys[at])
      keys[at] = closest(edit found[at], limit)
    }

    proof makes_update(lists, keys[at], gathered, first + at, offers)
  }
}

// The lists are updated in this many parts, side by side.
const part_count = 32

pub fn Shortlists.accept(edit self, offers: [Offer]) {
  proved require every offer in offers { @can_accept(offer) }
  claim @follows(old self)
  claim every offer in offers {
    every member in offer.members {
      every word in offer.words {
        not (member < word < @bars.size) or @has_settled(member, word)
      }
    }
  }

  lists: ProofOnly<Shortlists> = proof_only(self)
  (bars, last_words, limit) = (@bars[..], @last_words[..], @limit)
  @keys.parallel_chunks(@keys.size / part_count + 1, (first, edit keys) => {
    invariant every word, list in @keys {
      if word < first { lists.is_update(list, word, offers) } else { list == lists.keys[word] }
    }

    update(edit keys, first, offers, bars, last_words, limit, lists)
  })

  for word, list in @keys {
    invariant @bars.size == @keys.size and @last_words.size == @keys.size

    if list.size < limit { continue }
    last = from_key(list[limit - 1])
    (@bars[word], @last_words[word]) = (last.similarity, last.word)
  }
}

// Each word's list, closest first.
pub fn Shortlists.lists(self) -> List<List<Neighbor>> {
  claim result.size == @bars.size
  claim every word, list in result { is_shortlist(list, word, @matrix, @limit) }
  claim every word, list in result {
    every other: u32 {
      if word <= u32.max_value()
          and (@has_settled(u32(word), other) or @has_settled(other, u32(word))) {
        is_not_passed_over(neighbor_of(@matrix, word, other), list, @limit)
      }
    }
  }

  lists = parallel.map(@keys, keys => keys.map(key => from_key(key)))
  prove every word, list in lists {
    is_shortlist(list, word, @matrix, @limit) and every other: u32 {
      if is_settled(key_of(@matrix, word, other), @keys[word], @limit) {
        is_not_passed_over(neighbor_of(@matrix, word, other), list, @limit)
      }
    }
  } by {
    decodes_keys(list, @keys[word], word, @matrix, @limit)
  }

  lists
}
