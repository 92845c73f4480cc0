// Compares every profile with every other, and keeps each word's closest neighbors.
//
// The pairs that a plan expects to be close are measured first, which sets a high bar for each
// word. Then the screen bounds the similarity of every pair, at a small part of the cost, and the
// few that could reach a bar are measured too. So the answer is that of measuring them all.
import bitset { BitSet }
import parallel
import sorted/numbers
import ./context { Context }
import ./packing { Lane, loosest, packings, spread }
import ./plan { Plan, is_in_order }
import ./profile { Profile }
import ./screen { Detail, Panel, Sketch, lane_count }
import ./shortlists { Neighbor, NeighborCount, Offer, Shortlists, is_shortlist }
import ./similarity { Matrix, similarities }

type Search<C: Context> {
  profiles: [Profile<C>],
  context_count: Size,
  plan: read Plan,
  shortlists: Shortlists,
  measured: List<List<u32>>,  // for each group, the words that it's been compared with, in order
}
  claim identical(@shortlists.matrix, Matrix.of(@profiles))
    and @shortlists.bars.size == @profiles.size
  claim @measured.size == @plan.groups.size
  claim every index, words in @measured {
    are_settled(@shortlists, @plan.groups[index].members, words)
  }

// Each member has been settled with each of the later `words`.
spec fn are_settled(shortlists: Shortlists, members: [u32], words: [u32]) -> Bool {
  every member in members {
    every word in words {
      not (member < word < shortlists.bars.size) or shortlists.has_settled(member, word)
    }
  }
}

// Nothing that was settled has come undone.
spec fn Search.follows(self, earlier: Search<C>) -> Bool {
  identical(@profiles, earlier.profiles)
    and @context_count == earlier.context_count
    and identical(@plan, earlier.plan)
    and @shortlists.follows(earlier.shortlists)
}

// Similarities wait in memory until they're accepted, so they're measured in waves of this many
// rows.
const wave_rows = 400_000

fn Search.offer(self, group: Size, words: [u32]) -> Offer {
  proved require is_in_order(words)
  claim @shortlists.can_accept(result) and group < @plan.groups.size
  claim result.members == @plan.groups[group].members and result.words == words

  members = @plan.groups[group].members[..]
  @shortlists.offer(members, words, similarities(@profiles, @context_count, members, words))
}

// Compares each group exactly with the words that are `wanted` for it.
fn Search.measure(edit self, wanted: [List<u32>]) {
  proved require wanted.size == @plan.groups.size and every words in wanted { is_in_order(words) }
  claim @follows(old self)
  claim every group, words in wanted {
    are_settled(@shortlists, @plan.groups[group].members, words)
  }

  var end: Size = 0
  while end < wanted.size {
    invariant end <= wanted.size and @follows(old self)
    invariant every group in 0..end {
      are_settled(@shortlists, @plan.groups[group].members, wanted[group])
    }

    first = end
    var room = wave_rows
    while end < wanted.size and room > 0 {
      room -= wanted[end].size
      end += 1
    }

    offers = parallel.filled_by(end - first, index => @offer(first + index, wanted[first + index]))
    prove every index, offer in offers {
      @shortlists.can_accept(offer)
        and offer.members == @plan.groups[first + index].members
        and offer.words == wanted[first + index]
    }

    @shortlists.accept(offers)
    prove every group in first..end {
      are_settled(@shortlists, @plan.groups[group].members, wanted[group])
    } by {
      prove are_settled(@shortlists, offers[group - first].members, offers[group - first].words)
    }
  }

  @measured.parallel_each((group, edit words) => {
    invariant @measured.size == @plan.groups.size
    invariant every index, known in @measured {
      are_settled(@shortlists, @plan.groups[index].members, known)
    }

    if not wanted[group].is_empty() {
      words.extend(wanted[group])
      numbers.sort_u32s(edit words)
    }
  })
}

// A word with an empty profile never gets a bar, and nothing is close to it.
fn Search.bar_of(self, lane: Lane) -> F32 {
  var lowest = F32.infinity()
  for member in lane.members {
    if @profiles[member].size() > 0 { lowest = min(lowest, @shortlists.bars[member]) }
  }

  lowest
}

// Drops the hits that have been measured, or that the bars have risen past.
fn Search.drop_settled(self, edit lane: Lane) {
  (measured, bar) = (@measured[lane.group][..], @bar_of(lane))
  var at: Size = 0
  lane.hits.retain(hit => {
    while at < measured.size and measured[at] < hit.word { at += 1 }
    measured.get(at) != hit.word and hit.bound >= min(bar, @shortlists.bars[hit.word])
  })

  lane.hits.shrink_to_fit()
}

// Finds the hits of one panel's lanes among `words`, which are in order.
fn Search.screen_panel(self, sketches: [Sketch], words: [u32], edit lanes: [Lane]) {
  detail: Detail = if lanes.any(lane => lane.detail is :fine) { :fine } else { :coarse }
  panel = Panel(@profiles, @context_count, lanes.map(lane => lane.members), detail)
  later = words[words.partition_point(word => lanes.all(lane => word <= lane.members[0]))..]
  found = panel.scan(lanes.map(lane => @bar_of(lane)), later, sketches, @shortlists.bars)
  for index, hits in take found {
    edit lane = lanes[index]
    lane.hits = hits
    lane.hits.remove_range(0, lane.hits.partition_point(hit => hit.word <= lane.members[0]))
    @drop_settled(edit lane)
  }
}

fn Search.screen(self, sketches: [Sketch], words: [u32], edit lanes: [Lane]) {
  lanes.parallel_chunks(lane_count, (_, edit panel) => @screen_panel(sketches, words, edit panel))
}

// A shared lane with many hits is worth a closer look before they're measured. But if nearly every
// later word is a hit, it has a word that ties with them all, or has hardly any bar.
fn Search.is_crowded(self, lane: Lane) -> Bool {
  lane.members.size > 1 and 128 <= lane.hits.size < (@profiles.size - lane.members[0]) * 9 / 10
}

// Gives each word its own lane, unless the hits turn out to be real, and would only multiply.
fn Search.unpack_panel(self, sketches: [Sketch], edit lanes: List<Lane>) {
  var suspects = BitSet(), singles = List<Lane>()
  for lane in lanes {
    for hit in lane.hits { suspects.add(hit.word) }
    for member in lane.members {
      singles.push(Lane { group: lane.group, members: [member], detail: :fine })
    }
  }

  @screen_panel(sketches, suspects.list().map(word => u32(word)), edit singles)
  if count_hits(singles) < 4 * count_hits(lanes) { lanes = singles }
}

// Words of one cluster have mostly the same hits, so they're unpacked together.
fn Search.unpack(self, sketches: [Sketch], edit lanes: List<Lane>) {
  var crowded = List.filled_by(lanes.size, index => index)
  crowded.retain(index => @is_crowded(lanes[index]))
  crowded.sort_by_int(index => @plan.groups[lanes[index].group].cluster)
  var panels = List<List<Lane>>(), room = 0
  for index in crowded {
    edit lane = lanes[index]
    if lane.members.size > room {
      panels.push([])
      room = lane_count
    }

    room -= lane.members.size
    hits = lane.hits.take()
    panels[panels.size - 1].push(Lane { ..lane, hits })
  }

  panels.parallel_each((_, edit panel) => @unpack_panel(sketches, edit panel))
  for panel in take panels { lanes.append(panel) }
}

// The words of these lanes' hits that still reach a bar with their bounds cut to `share`.
fn Search.wanted_by(self, lanes: [Lane], indexes: [Size], share: F32) -> List<u32> {
  claim is_in_order(result)

  var words = List<u32>()
  for index in indexes {
    bar = @bar_of(lanes[index])
    for hit in lanes[index].hits {
      if hit.bound * share >= min(bar, @shortlists.bars[hit.word]) { words.push(hit.word) }
    }
  }

  numbers.sort_u32s(edit words)
  words.dedup()
  words.shrink_to_fit()
  words
}

// The same for each group.
fn Search.wanted(self, lanes: [Lane], share: F32) -> List<List<u32>> {
  claim result.size == @plan.groups.size and every words in result { is_in_order(words) }

  var lanes_of = List.filled(@measured.size, List<Size>())
  for index, lane in lanes {
    if not lane.hits.is_empty() { lanes_of[lane.group].push(index) }
  }

  parallel.map(lanes_of, indexes => @wanted_by(lanes, indexes, share))
}

fn count_hits(lanes: [Lane]) -> Int { lanes.sum(lane => lane.hits.size) }

// These are in the time that it takes to screen one weight against one lane.
const measuring_cost = 250.0

fn screening_cost(detail: Detail, context_count: Size) -> F64 {
  if detail is :coarse { 1.0 } else { (F64(context_count) / 20_000.0).clamp(1.0, 2.0) }
}

// A trial takes whole groups, since a group's hits are measured together.
const trial_words = 128

// Estimates what each word of `lanes` would cost, by screening a few of them against a few words.
fn Search.cost_per_word(self, sketches: [Sketch], lanes: [Lane]) -> F64 {
  groups = Set.of(lanes.map(lane => lane.group)).keys()
  count = (trial_words * groups.size).ceil_div(lanes.sum(lane => lane.members.size))
  chosen = Set.of(spread(groups.size, count).map(index => groups[index]))
  var tried = lanes.filter(lane => chosen.has(lane.group))
  words = spread(@profiles.size, @profiles.size / 32)
  @screen(sketches, words, edit tried)
  screened = words.sum(
    word => @profiles[word].size() * tried.partition_point(lane => lane.members[0] < word)
  )
  measured = @wanted(tried, 1.0).flatten().sum(word => @profiles[word].size())
  cost =
    screening_cost(lanes[0].detail, @context_count) * F64(screened) + measuring_cost * F64(measured)
  cost / F64(tried.sum(lane => lane.members.size))
}

// This many of the commonest words are too close to everything to gain from a tighter packing.
const unpacked_words = 512

// The best packing depends on how far neighbors stand out from other words, which varies with the
// corpus and with a word's frequency. So each range of words gets the one that's cheapest in a
// trial.
fn Search.choose_lanes(self, sketches: [Sketch]) -> List<Lane> {
  var first = min(unpacked_words, @profiles.size)
  var lanes = loosest.lanes(@plan, 0, first)
  while first < @profiles.size {
    end = min(2 * first, @profiles.size)
    choices = parallel.map(packings, packing => packing.lanes(@plan, first, end))
    costs = parallel.map(choices, choice => @cost_per_word(sketches, choice))
    lanes.extend(choices[costs.find_min_by(cost => cost) else panic("there are packings")])
    first = end
  }

  lanes
}

// Measuring the highest bounds first raises the bars, which settles many of the rest for free. Each
// step is a share, as in `wanted`, and the hits for each word that make it worth a pass.
const steps_between_batches: [(F32, Int)] = [(0.6, 64), (0.8, 64), (1.0, 64)]
const last_steps: [(F32, Int)] = [(0.6, 32), (0.8, 16), (1.0, 0)]

fn Search.settle(edit self, edit lanes: [Lane], steps: [(F32, Int)]) {
  for (share, hits_per_word) in steps {
    if count_hits(lanes) <= hits_per_word * @profiles.size { continue }
    @measure(@wanted(lanes, share))
    lanes.parallel_each((_, edit lane) => @drop_settled(edit lane))
  }
}

// The screen goes through a batch of lanes with the bars as they were when it began.
const first_batch = 4 * lane_count
const largest_batch = 64 * lane_count

// Finds neighbors in samples that are much alike. The first one decides the lanes for them all.
pub type Finder {
  plan: Plan,
  limit: NeighborCount,
  lanes: List<Lane> = [],
  had_few_hits: Bool = false,  // If the last sample had, the next is screened in one batch.
}

pub fn Finder.new(take plan: Plan, limit: NeighborCount) -> Finder { Finder { plan, limit } }

// Each word's `limit` closest neighbors, closest first. Words that share no context aren't
// neighbors, so a list may be shorter. It's fastest if the longest profiles come first, because a
// pair costs as much as its later profile is long.
pub fn Finder.nearest<C: Context>(
  edit self,
  profiles: [Profile<C>],
  context_count: Size,
) -> List<List<Neighbor>> {
  claim result.size == profiles.size
  claim every word, list in result { is_shortlist(list, word, Matrix.of(profiles), @limit) }

  var search = Search {
    profiles,
    context_count,
    plan: @plan,
    shortlists: Shortlists(profiles.size, @limit, proof_only(Matrix.of(profiles))),
    measured: List.filled(@plan.groups.size, List<u32>()),
  }

  search.measure(@plan.groups.map(group => group.likely))
  sketches = parallel.map(profiles, profile => Sketch(profile))
  if @lanes.is_empty() { @lanes = search.choose_lanes(sketches) }

  words = List.filled_by(profiles.size, word => u32(word))
  var lanes = List<Lane>(), done: Size = 0, hits = 0
  var batch = if @had_few_hits { @lanes.size } else { first_batch }
  while done < @lanes.size {
    var screened = copy @lanes[done..].first_items(batch)
    done += screened.size
    search.screen(sketches, words, edit screened)
    new_hits = count_hits(screened)
    search.unpack(sketches, edit screened)
    hits += new_hits
    batch = min(batch * if new_hits < 8 * profiles.size { 8 } else { 2 }, largest_batch)
    lanes.append(screened)
    search.settle(edit lanes, steps_between_batches)
  }

  @had_few_hits = hits <= 128 * profiles.size
  search.settle(edit lanes, last_steps)
  search.shortlists.lists()
}
