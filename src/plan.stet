// Guesses which words will be close, from their neighbors in another sample. A search is faster
// with a good plan, and finds the same neighbors with any.
import sorted/numbers

// Exact similarities are worked out for this many words at once.
pub const group_size = 16

pub data Group {
  cluster: u32,
  members: List<u32>,  // words that probably have the same neighbors, in order
  likely: List<u32>,   // later words than the first member that may well be close to one, in order
}

pub spec fn is_in_order(words: [u32]) -> Bool {
  every j in 0..words.size {
    every i in 0..j { words[i] <= words[j] }
  }
}

pub spec fn is_grouped(word: Int, groups: [Group]) -> Bool {
  any group in groups {
    any member in group.members { member == word }
  }
}

pub type Plan { pub readonly groups: List<Group>, pub readonly word_count: Size }
  // No word is left out.
  claim every word in 0..@word_count { is_grouped(word, @groups) }
  claim every group in @groups { is_in_order(group.members) and is_in_order(group.likely) }

// A label loses this many times the votes that its size would get it by chance. Otherwise that of
// the commonest words, which are near everything, would take over. It falls from round to round,
// so that a large topic can come together once each has a label.
const size_penalties: [F64] = [16.0, 16.0, 16.0, 4.0, 2.0, 2.0]

// Gives each word the label that most of its neighbors have, as in "Chinese whispers".
fn cluster(neighbors: [List<u32>]) -> List<u32> {
  claim result.size == neighbors.size

  var labels = List.filled_by(neighbors.size, word => u32(word))
  var sizes = List.filled(neighbors.size, 1), votes = List.filled(neighbors.size, 0)
  for size_penalty in size_penalties {
    for word, list in neighbors {
      sizes[labels[word]] -= 1
      penalty = size_penalty * F64(list.size) / F64(neighbors.size)
      var winner = labels[word], best = -F64.infinity()
      for other in list {
        label = labels[other]
        votes[label] += 1
        score = F64(votes[label]) - penalty * F64(sizes[label])
        if score > best { (winner, best) = (label, score) }
      }

      for other in list { votes[labels[other]] = 0 }
      labels[word] = winner
      sizes[winner] += 1
    }
  }

  labels
}

// Puts each word in a group, and returns the groups and which one each word is in.
fn form_groups(labels: [u32], leaders: Size) -> (List<Group>, List<Size>) {
  claim every word in 0..labels.size { is_grouped(word, result.0) }

  var order = List.filled_by(labels.size, word => u32(word))
  order.sort_by_int(word => labels[word])

  // A cluster starts a new group, unless it's so small that it should share one.
  var groups = List<Group>()
  var group_of = List<Size>.filled(labels.size, 0)
  var room = 0
  var start: Size = 0
  while start < order.size {
    rest = order[start..]
    words = rest[..rest.find_where(word => labels[word] != labels[rest[0]]) else rest.size]
    if words.size > room { room = 0 }
    for index, word in words {
      invariant every at in 0..start + index { is_grouped(order[at], groups) }

      for leader in 0..min(index, leaders) by group_size {
        groups[group_of[words[leader]]].likely.push(word)
      }

      if room == 0 {
        groups.push(Group { cluster: labels[word], members: [], likely: [] })
        room = group_size
      }

      group_of[word] = groups.size - 1
      groups[groups.size - 1].members.push(word)
      room -= 1
    }

    start += words.size
  }

  (groups, group_of)
}

fn Group.tidy(edit self) {
  claim is_in_order(@members) and is_in_order(@likely)
  claim every member in old @members { @members.has(member) }

  @members.sort()
  numbers.sort_u32s(edit @likely)
  @likely.dedup()
  @likely.shrink_to_fit()
}

// Each word is also taken to be close to the first `leaders` words of its cluster.
pub fn Plan.new(neighbors: [List<u32>], leaders: Size = 0) -> Plan {
  (unlinked, group_of) = form_groups(cluster(neighbors), leaders)
  var groups = unlinked
  for word, list in neighbors {
    for other in list {
      groups[group_of[min(word, other)]].likely.push(max(u32(word), other))
    }
  }

  groups.parallel_each((at, edit group) => {
    invariant every done in 0..at {
      is_in_order(groups[done].members) and is_in_order(groups[done].likely)
    }

    group.tidy()
  })

  prove every word in 0..neighbors.size { is_grouped(word, groups) }

  // The commonest words take longest, so they should be started first.
  groups.sort_by_int(group => group.members[0])
  Plan { groups, word_count: neighbors.size }
}

// This many of the commonest words turn up everywhere, so they're most like each other.
const function_words = 8 * group_size

// Before any neighbors are known, the words that stand out near a word are the best guess at them,
// since they share its topic.
pub fn Plan.from_collocates(collocates: [List<u32>]) -> Plan {
  commonest = List.filled_by(min(function_words, collocates.size), word => u32(word))
  neighbors = List.filled_by(collocates.size, word => {
    guesses = if word < function_words { commonest[..] } else { collocates[word][..] }
    guesses.filter(other => other != word)
  })

  Plan(neighbors, leaders: 6 * group_size)
}
