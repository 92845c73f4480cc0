// Ways to put a plan's words into the screen's lanes.
import random
import ./plan { Plan }
import ./screen { Detail, Hit }

// Members of one group that are screened together, and the later words that may be close to them.
pub data Lane { group: Size, members: List<u32>, detail: Detail, hits: List<Hit> = [] }

// Tighter packings are screened in less time, but have looser bounds, and so more hits.
pub data Packing { words_per_lane: Size, detail: Detail }

pub const loosest = Packing { words_per_lane: 1, detail: :fine }

pub const packings: List<Packing> = [
  loosest,
  Packing { words_per_lane: 1, detail: :coarse },
  Packing { words_per_lane: 2, detail: :fine },
  Packing { words_per_lane: 2, detail: :coarse },
  Packing { words_per_lane: 3, detail: :coarse },
  Packing { words_per_lane: 4, detail: :coarse },
  Packing { words_per_lane: 6, detail: :coarse },
  Packing { words_per_lane: 16, detail: :fine },
]

// The lanes for the words from `first` up to `end`. They're in the order of their first words, so
// that a panel can skip all the words before it.
pub fn Packing.lanes(self, plan: Plan, first: Size, end: Size) -> List<Lane> {
  var lanes = List<Lane>()
  for index, group in plan.groups {
    from = group.members.partition_point(word => word < first)
    members = group.members[from..group.members.partition_point(word => word < end)]
    count = members.size.ceil_div(@words_per_lane)
    for lane in 0..count {
      part = members[members.size * lane / count..members.size * (lane + 1) / count]
      lanes.push(Lane { group: index, members: part, detail: @detail })
    }
  }

  lanes.sort_by_int(lane => lane.members[0])
  lanes
}

// Up to `count` of the numbers below `size`, in order. One is drawn from each equal part, since
// evenly spaced ones could all fall in the same place of a repeating pattern.
pub fn spread(size: Size, count: Size) -> List<u32> {
  taken = min(count, size)
  var rng = random.new(0)
  List.filled_by(taken, part => {
    start = size * part / taken
    u32(start + rng.below(size * (part + 1) / taken - start))
  })
}
