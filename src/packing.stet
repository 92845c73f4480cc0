// Ways to put a plan's words into the screen's lanes.
import random
import ./plan { Plan, is_grouped, is_in_order }
import ./screen { Detail, Hit }

// Members of one group that are screened together, and the later words that may be close to them.
pub data Lane { group: Size, members: List<u32>, detail: Detail, hits: List<Hit> = [] }

// The lane's members are some of its group's, and it starts with the earliest.
pub spec fn Lane.is_from(self, plan: Plan) -> Bool {
  @group < plan.groups.size and every member in @members {
    @members[0] <= member and plan.groups[@group].members.has(member)
  }
}

pub spec fn are_from(lanes: [Lane], plan: Plan) -> Bool {
  every lane in lanes { lane.is_from(plan) }
}

pub spec fn has_lane(word: Int, lanes: [Lane]) -> Bool {
  any lane in lanes {
    any member in lane.members { member == word }
  }
}

// Tighter packings are screened in less time, but have looser bounds, and so more hits.
pub data Packing { words_per_lane: Size where it > 0, detail: Detail }

pub const loosest = Packing { words_per_lane: 1, detail: :fine }

pub const packings: List<Packing> = [
  loosest,
  Packing { words_per_lane: 1, detail: :coarse },
  Packing { words_per_lane: 2, detail: :fine },
  Packing { words_per_lane: 2, detail: :coarse },
  Packing { words_per_lane: 3, detail: :coarse },
  Packing { words_per_lane: 4, detail: :coarse },
  Packing { words_per_lane: 6, detail: :coarse },
  Packing { words_per_lane: 16, detail: :fine },
]

// Divides some members of a group evenly into lanes.
fn Packing.divide(self, group: Size, members: [u32]) -> List<Lane> {
  proved require is_in_order(members)
  claim every member in members { has_lane(member, result) }
  claim every lane in result {
    lane.group == group
      and every member in lane.members { lane.members[0] <= member and members.has(member) }
  }

  count = members.size.ceil_div(@words_per_lane)
  var lanes = List<Lane>(), start: Size = 0
  for index in 0..count {
    invariant start <= members.size and (index < count or start == members.size)

    end = members.size * (index + 1) / count
    lanes.push(Lane { group, members: members[start..end], detail: @detail })
    start = end
  }

  lanes
}

// The lanes for the words from `first` up to `end`. They're in the order of their first words, so
// that a panel can skip all the words before it.
pub fn Packing.lanes(self, plan: Plan, first: Size, end: Size) -> List<Lane> {
  claim are_from(result, plan)
  claim every word in first..end { word >= plan.word_count or has_lane(word, result) }

  var lanes = List<Lane>()
  for index, group in plan.groups {
    invariant every done in plan.groups[..index] {
      every word in done.members { not (first <= word < end) or has_lane(word, lanes) }
    }

    from = group.members.partition_point(word => word < first)
    members = group.members[from..group.members.partition_point(word => word < end)]
    lanes.append(@divide(index, members))
  }

  lanes.sort_by_int(lane => lane.members[0])
  lanes
}

// Up to `count` of the numbers below `size`, in order. One is drawn from each equal part, since
// evenly spaced ones could all fall in the same place of a repeating pattern.
pub fn spread(size: Size, count: Size) -> List<u32> {
  taken = min(count, size)
  var rng = random.new(0)
  List.filled_by(taken, part => {
    start = size * part / taken
    u32(start + rng.below(size * (part + 1) / taken - start))
  })
}
