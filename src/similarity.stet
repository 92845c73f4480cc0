// Works out exact similarities, for a group of words at a time.
//
// Profiles are mostly zeros, so dense dot products would waste nearly all of their work. Instead,
// the group is spread into a table, which has a row for each context and a lane for each member.
// One pass over another word's sparse profile then gives its similarity to all of them.
part proofs/similarity

import cpu/simd512
import ./context { Context }
import ./plan { group_size }
import ./profile { Profile }

pub type Row = [F32; group_size]

const zeros: Row = [F32(0); group_size]

// In 32 bits, a sum of thousands of equal products would drift by more than the tolerance.
type Sums = [F64; group_size]

const no_sums: Sums = [0.0; group_size]

// A profile's weight for a context, among its first `count`.
spec fn weight_in<C: Context>(profile: Profile<C>, context: u32, count: Int) -> F32 {
  decreases count

  if not (0 < count <= profile.values.size) { return 0.0 }
  if profile.contexts[count - 1].number() == context {
    profile.values[count - 1]
  } else {
    weight_in(profile, context, count - 1)
  }
}

// The plain dot product in 64 bits, over the first `count` contexts of `later` and in their order.
spec fn dot<C: Context>(earlier: Profile<C>, later: Profile<C>, count: Int) -> F64 {
  decreases count

  if not (0 < count <= later.values.size) { return 0.0 }
  weight = weight_in(earlier, later.contexts[count - 1].number(), earlier.values.size)
  F64(later.values[count - 1]).mul_add(F64(weight), dot(earlier, later, count - 1))
}

// The similarity of every pair of words. Only proofs have one.
pub spec data Matrix { rows: List<List<F32>> }

pub spec fn Matrix.between(self, word: Int, other: Int) -> F32 {
  opaque

  @rows.get(min(word, other))?.get(max(word, other)) else 0.0
}

// No similarity is NaN or has a minus sign.
pub spec fn Matrix.is_nonnegative(self) -> Bool {
  every word: Size {
    every other: Size { @between(word, other).bits() <= F32.infinity().bits() }
  }
}

pub spec fn Matrix.of<C: Context>(profiles: [Profile<C>]) -> Matrix {
  Matrix {
    rows: profiles.map(
      earlier => profiles.map(later => F32(dot(earlier, later, later.values.size)))
    ),
  }
}

// `rows[i][k]` is the similarity of `words[i]` and `members[k]`, wherever the member is earlier.
pub spec fn are_rows_of(rows: [Row], members: [u32], words: [u32], matrix: Matrix) -> Bool {
  rows.size == words.size and members.size <= group_size and every index, word in words {
    every lane, member in members {
      word <= member or identical(rows[index][lane], matrix.between(member, word))
    }
  }
}

// All the contexts that no member has share row 0, which keeps the table in the L2 cache.
type Table<C: Context> { row_of: List<C>, rows: List<Row> }

// Gives each of the members' contexts a row, and returns how many rows there are.
inline fn number_rows<C: Context>(edit row_of: [C], profiles: [Profile<C>], members: [u32]) -> u32 {
  proved require every row in row_of { row.number() == 0 }
  claim result >= 1 and are_apart(row_of, result)
  claim every member in members {
    member < profiles.size and has_rows(row_of, profiles[member].contexts)
  }

  var used: u32 = 1
  for member in members {
    for context in profiles[member].contexts {
      edit row = row_of[context.number()]
      is_new = u32(Int(row.number() == 0))
      row = C.from_number(row.number() | (used * is_new))
      used += is_new
    }
  }

  used
}

fn Table.new(profiles: [Profile<C>], context_count: Size, members: [u32]) -> Table<C> {
  require members.size <= group_size
  claim result.has(profiles, members)

  var row_of = List.filled(context_count, C.from_number(0))
  var rows = List.filled(number_rows(edit row_of, profiles, members), zeros)
  for lane, member in members {
    profile = profiles[member]
    for at, context in profile.contexts {
      invariant every k in 0..members.size {
        every other: u32 {
          other >= row_of.size
            or identical(
              rows[row_of[other].number()][k],
              weight_in(
                profiles[members[k]],
                other,
                if k < lane {
                  profiles[members[k]].values.size
                } else if k == lane {
                  at
                } else {
                  0
                },
              ),
            )
        }
      }

      rows[row_of[context.number()].number()][lane] = profile.values[at]
    }
  }

  Table { row_of, rows }
}

inline fn Table.add(self, profile: Profile<C>, at: Size, edit sum: Sums) {
  proved require @is_sum(sum, profile, at)
  claim @is_sum(sum, profile, at + 1)

  row = @rows[@row_of[profile.contexts[at].number()].number()]
  value = F64(profile.values[at])
  for k in 0..group_size { sum[k] = value.mul_add(F64(row[k]), sum[k]) }
}

inline fn rounded(sums: Sums) -> Row {
  claim every k in 0..group_size { identical(result[k], F32(sums[k])) }

  var row = zeros
  for k in 0..group_size { row[k] = F32(sums[k]) }
  row
}

inline fn prefetch<C: Context>(profile: Profile<C>, at: Size) {
  profile.contexts.prefetch(at)
  profile.values.prefetch(at)
}

// Each addition waits for the one before it, so two words are done side by side.
simd fn Table.multiply(self, profiles: [Profile<C>], words: [u32]) -> List<Row> {
  claim result.size == words.size
  claim every index, word in words {
    word < profiles.size and @is_product(result[index], profiles[word])
  }

  simd512.enable()
  var sums = List.filled(words.size, zeros)
  last = words.size - 1
  for pair in 0..words.size.ceil_div(2) {
    index = 2 * pair
    (left, right) = (profiles[words[index]], profiles[words[min(index + 1, last)]])
    next_left = profiles[words[min(index + 2, last)]]
    next_right = profiles[words[min(index + 3, last)]]
    shared = min(left.size(), right.size()).round_down(16)
    var left_sum = no_sums, right_sum = no_sums
    for block in 0..shared / 16 {
      start = 16 * block
      prefetch(next_left, start)
      prefetch(next_right, start)
      for at in 0..16 {
        @add(left, start + at, edit left_sum)
        @add(right, start + at, edit right_sum)
      }
    }

    for at in shared..left.size() { @add(left, at, edit left_sum) }

    for at in shared..right.size() { @add(right, at, edit right_sum) }

    sums[index] = rounded(left_sum)
    sums[min(index + 1, last)] = rounded(right_sum)
  }

  sums
}

// `result[i][k]` is the similarity of `words[i]` and `members[k]`. It's added up in the order of
// the former's profile, so its rounding doesn't depend on how the words were grouped.
pub fn similarities<C: Context>(
  profiles: [Profile<C>],
  context_count: Size,
  members: [u32],
  words: [u32],
) -> List<Row> {
  require members.size <= group_size
  claim are_rows_of(result, members, words, Matrix.of(profiles))

  if words.is_empty() { return [] }
  table = Table(profiles, context_count, members)
  rows = table.multiply(profiles, words)
  prove every index, word in words {
    every lane, member in members {
      word <= member or identical(rows[index][lane], Matrix.of(profiles).between(member, word))
    }
  } by {
    sums_to_dot(table, profiles, members, lane, profiles[word], profiles[word].values.size)
  }

  rows
}
