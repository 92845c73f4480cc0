// What the lists' keys mean, and why dropping all but the closest loses nothing.
part of shortlists

spec fn key_of(matrix: Matrix, word: Int, other: u32) -> u64 {
  to_key(other, matrix.between(word, other))
}

const no_key: u64 = to_key(nobody.word, nobody.similarity)

// Each key has another word, and its true similarity to this one.
spec fn are_true_keys(keys: [u64], word: Int, matrix: Matrix) -> Bool {
  every key in keys {
    u32.wrap(key) != word and key == key_of(matrix, word, u32.wrap(key)) and key < no_key
  }
}

spec fn is_short(list: [u64], limit: Int) -> Bool {
  list.size <= limit and every j in 0..list.size {
    every i in 0..j { list[i] < list[j] }
  }
}

// Only a lower key than this can get onto the list.
spec fn cutoff(list: [u64], limit: Int) -> u64 {
  if list.size == limit and limit > 0 { list[limit - 1] } else { no_key }
}

spec fn is_settled(key: u64, list: [u64], limit: Int) -> Bool {
  list.has(key) or key >= cutoff(list, limit)
}

spec fn has_all(keys: [u64], part: [u64]) -> Bool {
  every key in part { keys.has(key) }
}

spec fn are_closest(list: [u64], keys: [u64], limit: NeighborCount) -> Bool {
  is_short(list, limit) and has_all(keys, list) and every key in keys {
    list.has(key) or list.size == limit and list[limit - 1] < key
  }
}

spec fn are_found(found: [List<u64>], first: Int, matrix: Matrix) -> Bool {
  every at, keys in found { are_true_keys(keys, first + at, matrix) }
}

spec fn have_grown(found: [List<u64>], before: [List<u64>]) -> Bool {
  found.size == before.size and every at, keys in found { has_all(keys, before[at]) }
}

// `keys` has each earlier member that could get onto the word's list.
spec fn Shortlists.has_members(self, keys: [u64], word: Int, members: [u32]) -> Bool {
  @keys.get(word) is some(list) and every member in members {
    member >= word
      or keys.has(key_of(@matrix, word, member))
      or key_of(@matrix, word, member) >= cutoff(list, @limit)
  }
}

// `keys` has all that the offer has for the word, whether as a member or as one of its `words`.
spec fn Shortlists.has_gathered(self, keys: [u64], word: Int, offer: Offer) -> Bool {
  (every lane, member in offer.members {
    member != word or has_all(keys, offer.for_members.get(lane) else [])
  }) and every other in offer.words { other != word or @has_members(keys, word, offer.members) }
}

// The list can take the place of the word's. It settles all that that did, and all that's offered.
spec fn Shortlists.is_update(self, list: [u64], word: Int, offers: [Offer]) -> Bool {
  @keys.get(word) is some(before)
    and are_true_keys(list, word, @matrix)
    and is_short(list, @limit)
    and (before.size < @limit or list.size == @limit)
    and (every key: u64 {
      if is_settled(key, before, @limit) { is_settled(key, list, @limit) }
    })
    and every offer in offers {
      every member in offer.members {
        every other in offer.words {
          (member != word
              or other <= member
              or is_settled(key_of(@matrix, word, other), list, @limit))
            and (other != word
              or other <= member
              or is_settled(key_of(@matrix, word, member), list, @limit))
        }
      }
    }
}

proof fn has_parts(word: u32, similarity: F32) {
  claim u32.wrap(to_key(word, similarity)) == word
  claim from_key(to_key(word, similarity)).word == word
  claim identical(from_key(to_key(word, similarity)).similarity, similarity)
}

// The nth closest of all the keys is as close as the nth of any part of them.
proof fn is_as_close(list: [u64], keys: [u64], part: [u64], limit: NeighborCount, n: Int) {
  require are_closest(list, keys, limit),
    is_short(part, limit),
    has_all(keys, part),
    0 <= n < part.size
  decreases n
  claim n < list.size and list[n] <= part[n]

  if n > 0 { is_as_close(list, keys, part, limit, n - 1) }
}

proof fn keeps_settled(list: [u64], keys: [u64], part: [u64], limit: NeighborCount) {
  require are_closest(list, keys, limit), is_short(part, limit), has_all(keys, part)
  require every key in keys { key < no_key }
  claim part.size < limit or list.size == limit
  claim every key: u64 {
    if is_settled(key, part, limit) { is_settled(key, list, limit) }
  }

  if part.size == limit { is_as_close(list, keys, part, limit, limit - 1) }
}

proof fn makes_update(lists: Shortlists, list: [u64], gathered: [u64], word: Int, offers: [Offer]) {
  require 0 <= word < lists.keys.size, are_true_keys(gathered, word, lists.matrix)
  require every offer in offers {
    lists.can_accept(offer) and lists.has_gathered(gathered, word, offer)
  }

  require if gathered.is_empty() {
    list == lists.keys[word]
  } else {
    are_closest(list, gathered + lists.keys[word], lists.limit)
  }

  claim lists.is_update(list, word, offers)

  (before, limit) = (lists.keys[word], lists.limit)
  keys = gathered + before
  keeps_settled(list, keys, before, limit)
  prove every offer in offers {
    every lane, member in offer.members {
      if member == word {
        every other in offer.words {
          other <= member or is_settled(key_of(lists.matrix, word, other), list, limit)
        }
      }
    }
  } by {
    keeps_settled(list, keys, offer.for_members[lane], limit)
  }
}

proof fn decodes_keys(
  list: [Neighbor],
  keys: [u64],
  word: Int,
  matrix: Matrix,
  limit: NeighborCount,
) {
  require are_true_keys(keys, word, matrix), is_short(keys, limit)
  require list.size == keys.size, every at, key in keys { identical(list[at], from_key(key)) }
  claim is_shortlist(list, word, matrix, limit)
  claim every other: u32 {
    if is_settled(key_of(matrix, word, other), keys, limit) {
      is_not_passed_over(neighbor_of(matrix, word, other), list, limit)
    }
  } by {
    has_parts(other, matrix.between(word, other))
  }
}

pub proof fn has_real_bars(lists: Shortlists) {
  claim if lists.matrix.is_nonnegative() {
    every bar in lists.bars { bar > 0.0 }
  }
}

// A pair whose similarity is below both its words' bars needn't be measured.
pub proof fn settles_below_bars(lists: Shortlists, first: u32, second: u32) {
  require lists.matrix.is_nonnegative(), first < second < lists.bars.size
  claim if lists.matrix.between(first, second) < lists.bars[first]
      and lists.matrix.between(first, second) < lists.bars[second] {
    lists.has_settled(first, second)
  }
}
