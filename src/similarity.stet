// Works out exact similarities, for a group of words at a time.
//
// Profiles are mostly zeros, so dense dot products would waste nearly all of their work. Instead,
// the group is spread into a table, which has a row for each context and a lane for each member.
// One pass over another word's sparse profile then gives its similarity to all of them.
import cpu/simd512
import ./context { Context }
import ./plan { group_size }
import ./profile { Profile }

pub type Row = [F32; group_size]

const zeros: Row = [F32(0); group_size]

// All the contexts that no member has share row 0, which keeps the table in the L2 cache.
type Table<C: Context> { row_of: List<C>, rows: List<Row> }

fn Table.new(profiles: [Profile<C>], context_count: Size, members: [u32]) -> Table<C> {
  var row_of = List.filled(context_count, C.from_number(0)), used: u32 = 1
  for member in members {
    for context in profiles[member].contexts {
      edit row = row_of[context.number()]
      is_new = u32(Int(row.number() == 0))
      row = C.from_number(row.number() | (used * is_new))
      used += is_new
    }
  }

  var rows = List.filled(used, zeros)
  for lane, member in members {
    profile = profiles[member]
    for at, context in profile.contexts {
      rows[row_of[context.number()].number()][lane] = profile.values[at]
    }
  }

  Table { row_of, rows }
}

inline fn Table.add(self, profile: Profile<C>, at: Size, edit sum: Row) {
  row = @rows[@row_of[profile.contexts[at].number()].number()]
  value = profile.values[at]
  for k in 0..group_size { sum[k] = value.mul_add(row[k], sum[k]) }
}

inline fn prefetch<C: Context>(profile: Profile<C>, at: Size) {
  profile.contexts.prefetch(at)
  profile.values.prefetch(at)
}

// Each addition waits for the one before it, so two words are done side by side.
simd fn Table.multiply(self, profiles: [Profile<C>], words: [u32]) -> List<Row> {
  simd512.enable()
  var sums = List.filled(words.size, zeros)
  last = words.size - 1
  for index in 0..words.size by 2 {
    (left, right) = (profiles[words[index]], profiles[words[min(index + 1, last)]])
    next_left = profiles[words[min(index + 2, last)]]
    next_right = profiles[words[min(index + 3, last)]]
    shared = min(left.size(), right.size()).round_down(16)
    var left_sum = zeros, right_sum = zeros
    for start in 0..shared by 16 {
      prefetch(next_left, start)
      prefetch(next_right, start)
      for at in 0..16 {
        @add(left, start + at, edit left_sum)
        @add(right, start + at, edit right_sum)
      }
    }

    for at in shared..left.size() { @add(left, at, edit left_sum) }
    for at in shared..right.size() { @add(right, at, edit right_sum) }
    sums[index] = left_sum
    sums[min(index + 1, last)] = right_sum
  }

  sums
}

// `result[i][k]` is the similarity of `words[i]` and `members[k]`. It's added up in the order of
// the former's profile, so its rounding doesn't depend on how the words were grouped.
pub fn similarities<C: Context>(
  profiles: [Profile<C>],
  context_count: Size,
  members: [u32],
  words: [u32],
) -> List<Row> {
  if words.is_empty() { return [] }
  Table(profiles, context_count, members).multiply(profiles, words)
}
