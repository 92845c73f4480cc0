// What a table holds, and why adding up its rows gives the plain dot product.
part of similarity

spec fn Table.weight(self, context: Int, lane: Int) -> F32 {
  if @row_of.get(context) is some(row)
      and @rows.get(row.number()) is some(weights)
      and 0 <= lane < group_size {
    weights[lane]
  } else {
    0.0
  }
}

// Each lane has its member's weight for every context.
spec fn Table.has(self, profiles: [Profile<C>], members: [u32]) -> Bool {
  members.size <= group_size and every lane, member in members {
    member < profiles.size and every context: u32 {
      context >= @row_of.size
        or identical(
          @weight(context, lane),
          weight_in(profiles[member], context, profiles[member].values.size),
        )
    }
  }
}

// Rows are numbered below `used`, and only row 0 is shared.
spec fn are_apart<C: Context>(row_of: [C], used: Int) -> Bool {
  every j, row in row_of {
    row.number() < used
      and (row.number() == 0 or every i in 0..j { row_of[i].number() != row.number() })
  }
}

spec fn has_rows<C: Context>(row_of: [C], contexts: [C]) -> Bool {
  every context in contexts {
    row_of.get(context.number()) is some(row) and row.number() != 0
  }
}

// What `Table.add` has added up in a lane, after `count` of the profile's contexts.
spec fn Table.sum(self, profile: Profile<C>, lane: Int, count: Int) -> F64 {
  decreases count

  if not (0 < count <= profile.values.size) { return 0.0 }
  F64(profile.values[count - 1]).mul_add(
    F64(@weight(profile.contexts[count - 1].number(), lane)),
    @sum(profile, lane, count - 1),
  )
}

spec fn Table.is_sum(self, sum: Sums, profile: Profile<C>, count: Int) -> Bool {
  0 <= count <= profile.values.size
    and (every at in 0..count { profile.contexts[at].number() < @row_of.size })
    and every lane in 0..group_size { identical(sum[lane], @sum(profile, lane, count)) }
}

// The row has each lane's sum over the whole profile, rounded once.
spec fn Table.is_product(self, row: Row, profile: Profile<C>) -> Bool {
  (every context in profile.contexts { context.number() < @row_of.size })
    and every lane in 0..group_size {
      identical(row[lane], F32(@sum(profile, lane, profile.values.size)))
    }
}

proof fn sums_to_dot<C: Context>(
  table: Table<C>,
  profiles: [Profile<C>],
  members: [u32],
  lane: Int,
  profile: Profile<C>,
  count: Int,
) {
  require table.has(profiles, members), 0 <= lane < members.size, 0 <= count <= profile.values.size
  require every at in 0..count { profile.contexts[at].number() < table.row_of.size }
  decreases count
  claim identical(table.sum(profile, lane, count), dot(profiles[members[lane]], profile, count))

  if count > 0 {
    sums_to_dot(table, profiles, members, lane, profile, count - 1)
  }
}
