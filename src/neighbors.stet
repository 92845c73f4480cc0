// Compares every profile with every other, and keeps each word's closest neighbors.
//
// The pairs that a plan expects to be close are measured first, which sets a high bar for each
// word. Then the screen bounds the similarity of every pair, at a small part of the cost, and the
// few that could reach a bar are measured too. So the answer is that of measuring them all.
part proofs/neighbors

import bitset { BitSet }
import parallel
import sorted/numbers
import ./context { Context }
import ./packing { Lane, are_from, has_lane, loosest, packings, spread }
import ./plan { Plan, is_in_order }
import ./profile { Profile }
import ./screen { Detail, Hit, Panel, Sketch, are_in_order, are_positive, has_hit, lane_count }
import ./shortlists {
  Neighbor, NeighborCount, Offer, Shortlists, has_real_bars, is_not_passed_over, is_shortlist,
  neighbor_of, settles_below_bars,
}
import ./similarity { Matrix, similarities }

// What's only tested about floats, and what the proof of the search starts from: no similarity is
// negative or above the screen's bound, and nothing is similar to an empty profile.
spec fn is_screen_sound<C: Context>(
  profiles: [Profile<C>],
  context_count: Size,
  sketches: [Sketch],
) -> Bool {
  opaque

  matrix = Matrix.of(profiles)
  matrix.is_nonnegative()
    and (every word, profile in profiles {
      profile.values.size > 0 or every other: u32 { matrix.between(word, other) == 0.0 }
    })
    and every lanes: List<List<u32>> {
      every detail: Detail {
        if lanes.size <= lane_count
            and Panel(profiles, context_count, lanes, detail) returns panel {
          panel.is_sound(sketches)
        }
      }
    }
}

fn sketch_all<C: Context>(profiles: [Profile<C>]) -> List<Sketch> {
  parallel.map(profiles, profile => Sketch(profile))
}

type Search<C: Context> {
  profiles: [Profile<C>],
  sketches: [Sketch],
  context_count: Size,
  plan: read Plan,
  shortlists: Shortlists,
  measured: List<List<u32>>,  // for each group, the words that it's been compared with, in order
}
  claim identical(@shortlists.matrix, Matrix.of(@profiles))
    and @shortlists.bars.size == @profiles.size
  claim @measured.size == @plan.groups.size
  claim every index, words in @measured {
    are_settled(@shortlists, @plan.groups[index].members, words)
  }

// Similarities wait in memory until they're accepted, so they're measured in waves of this many
// rows.
const wave_rows = 400_000

fn Search.offer(self, group: Size, words: [u32]) -> Offer {
  proved require is_in_order(words)
  claim @shortlists.can_accept(result) and group < @plan.groups.size
  claim result.members == @plan.groups[group].members and result.words == words

  members = @plan.groups[group].members[..]
  @shortlists.offer(members, words, similarities(@profiles, @context_count, members, words))
}

// Compares each group exactly with the words that are `wanted` for it.
fn Search.measure(edit self, wanted: [List<u32>]) {
  proved require wanted.size == @plan.groups.size and every words in wanted { is_in_order(words) }
  claim @follows(old self)
  claim every group, words in wanted {
    are_settled(@shortlists, @plan.groups[group].members, words)
  }

  var end: Size = 0
  while end < wanted.size {
    invariant every group in 0..end {
      are_settled(@shortlists, @plan.groups[group].members, wanted[group])
    }

    first = end
    var room = wave_rows
    while end < wanted.size and room > 0 {
      room -= wanted[end].size
      end += 1
    }

    offers = parallel.filled_by(end - first, index => @offer(first + index, wanted[first + index]))
    @shortlists.accept(offers)
  }

  @measured.parallel_each((group, edit words) => {
    invariant every index, known in @measured {
      are_settled(@shortlists, @plan.groups[index].members, known)
    }

    if not wanted[group].is_empty() {
      words.extend(wanted[group])
      numbers.sort_u32s(edit words)
    }
  })
}

// A word with an empty profile never gets a bar, and nothing is close to it.
fn Search.bar_of(self, lane: Lane) -> F32 {
  claim @is_bar_of(result, lane.members)

  var lowest = F32.infinity()
  for member in lane.members {
    if @profiles[member].size() > 0 { lowest = min(lowest, @shortlists.bars[member]) }
  }

  lowest
}

// Drops the hits that have been measured, or that the bars have risen past.
fn Search.drop_settled(self, edit lane: Lane) {
  proved require lane.is_from(@plan)
  claim @keeps_hits(lane, old lane)

  (measured, bar) = (@measured[lane.group][..], @bar_of(lane))
  spec before = lane.hits
  var at: Size = 0, kept: Size = 0
  for index in 0..lane.hits.size {
    invariant kept <= index and lane.hits.size == before.size
    invariant every i in index..before.size { identical(lane.hits[i], before[i]) }
    invariant not @is_sound() or every member in lane.members {
      every i in 0..index {
        if @shortlists.matrix.between(member, before[i].word) <= before[i].bound {
          @is_done(member, before[i].word)
            or has_hit(lane.hits[..kept], member, before[i].word, @shortlists.matrix)
        }
      }
    }

    hit = lane.hits[index]
    proof can_drop(self, bar, lane.members, hit)
    while at < measured.size and measured[at] < hit.word { at += 1 }
    if measured.get(at) != hit.word and hit.bound >= min(bar, @shortlists.bars[hit.word]) {
      lane.hits[kept] = hit
      kept += 1
    }
  }

  lane.hits.truncate(kept)
  lane.hits.shrink_to_fit()
}

// Those of `words`, which are in order, that come after some member of a lane.
fn words_after(words: [u32], lanes: [Lane], plan: ProofOnly<Plan>) -> [u32] {
  proved require are_from(lanes, plan)
  claim if is_in_order(words) {
    is_in_order(result) and every lane in lanes {
      every member in lane.members {
        every word in words { word <= member or result.has(word) }
      }
    }
  }

  var earliest = u32.max_value()
  for at, lane in lanes {
    invariant every done in lanes[..at] {
      every member in done.members { earliest <= member }
    }

    earliest = min(earliest, lane.members[0])
  }

  words[words.partition_point(word => word <= earliest)..]
}

// Gives a lane the hits that a scan found for it, apart from those that it doesn't need.
fn Search.take_hits(self, edit lane: Lane, take hits: List<Hit>, words: ProofOnly<List<u32>>) {
  proved require lane.is_from(@plan)
  proved require not (@is_sound() and is_in_order(words))
    or are_in_order(hits) and every member in lane.members {
      every word in words {
        @is_done(member, word) or has_hit(hits, member, word, @shortlists.matrix)
      }
    }

  claim @has_screened(lane, old lane, words)

  hits.remove_range(0, hits.partition_point(hit => hit.word <= lane.members[0]))
  lane.hits = hits
  @drop_settled(edit lane)
}

// Finds the hits of one panel's lanes among `words`, which are in order.
fn Search.screen_panel(self, words: [u32], edit lanes: [Lane]) {
  proved require are_from(lanes, @plan)
  claim every at, lane in lanes { @has_screened(lane, (old lanes)[at], words) }

  detail: Detail = if lanes.any(lane => lane.detail is :fine) { :fine } else { :coarse }
  panel = Panel(@profiles, @context_count, lanes.map(lane => lane.members), detail)
  later = words_after(words, lanes, proof_only(@plan))
  bars = lanes.map(lane => @bar_of(lane))
  found = panel.scan(bars, later, @sketches, @shortlists.bars)
  proof has_real_bars(@shortlists)
  prove if @is_sound() {
    panel.is_sound(@sketches) and are_positive(bars) and are_positive(@shortlists.bars)
  }

  prove every at, lane in lanes {
    every member in lane.members {
      every word in words {
        if @is_sound() and is_in_order(words) {
          @is_done(member, word) or has_hit(found[at], member, word, @shortlists.matrix)
        }
      }
    }
  } by {
    is_out_of_reach(self, bars[at], lane.members, member, word)
  }

  for index, hits in take found { @take_hits(edit lanes[index], hits, proof_only(words)) }
}

fn Search.screen(self, words: [u32], edit lanes: [Lane]) {
  proved require are_from(lanes, @plan)
  claim every at, lane in lanes { @has_screened(lane, (old lanes)[at], words) }

  lanes.parallel_chunks(lane_count, (first, edit panel) => {
    invariant every at, lane in lanes {
      if at < first {
        @has_screened(lane, (old lanes)[at], words)
      } else {
        identical(lane, (old lanes)[at])
      }
    }

    @screen_panel(words, edit panel)
  })
}

// A shared lane with many hits is worth a closer look before they're measured. But if nearly every
// later word is a hit, it has a word that ties with them all, or has hardly any bar.
fn Search.is_crowded(self, lane: Lane) -> Bool {
  lane.members.size > 1 and 128 <= lane.hits.size < (@profiles.size - lane.members[0]) * 9 / 10
}

// The words that are hits in any of the lanes.
fn hit_words(lanes: [Lane]) -> List<u32> {
  claim is_in_order(result)
  claim every lane in lanes {
    every hit in lane.hits { result.has(hit.word) }
  }

  var words = BitSet()
  for index, lane in lanes {
    invariant every done in lanes[..index] {
      every hit in done.hits { words.has(hit.word) }
    }

    for hit in lane.hits { words.add(hit.word) }
  }

  listed = words.list()
  listed.map(word => u32(word))
}

// A lane for each member of these.
fn single_lanes(lanes: [Lane], plan: ProofOnly<Plan>) -> List<Lane> {
  proved require are_from(lanes, plan)
  claim are_from(result, plan)
  claim every lane in lanes {
    every member in lane.members { has_lane(member, result) }
  }

  var singles = List<Lane>()
  for lane in lanes {
    more = lane.members.map(member => Lane { group: lane.group, members: [member], detail: :fine })
    singles.append(more)
  }

  singles
}

// Gives each word its own lane, unless the hits turn out to be real, and would only multiply.
fn Search.unpack_panel(self, edit lanes: List<Lane>) {
  proved require are_from(lanes, @plan)
  claim are_from(lanes, @plan) and @keeps_track(lanes, old lanes)

  suspects = hit_words(lanes)
  var singles = single_lanes(lanes, proof_only(@plan))
  @screen_panel(suspects, edit singles)
  prove @keeps_track(singles, lanes)
  if count_hits(singles) < 4 * count_hits(lanes) { lanes = singles }
}

// Moves the crowded lanes' hits to panels. Words of one cluster have mostly the same hits, so
// they're put together.
fn Search.take_crowded(self, edit lanes: [Lane]) -> List<List<Lane>> {
  proved require are_from(lanes, @plan)
  claim are_from(lanes, @plan) and every panel in result { are_from(panel, @plan) }
  claim are_shared_out(old lanes, lanes, result, @shortlists.matrix)

  var crowded = List.filled_by(lanes.size, index => index)
  crowded.retain(index => @is_crowded(lanes[index]))
  crowded.sort_by_int(index => @plan.groups[lanes[index].group].cluster)
  var panels = List<List<Lane>>(), room = 0
  for index in crowded {
    if lanes[index].members.size > room {
      panels.push([])
      room = lane_count
    }

    room -= lanes[index].members.size
    hits = lanes[index].hits.take()
    panels[panels.size - 1].push(Lane { ..lanes[index], hits })
  }

  panels
}

fn Search.unpack(self, edit lanes: List<Lane>) {
  proved require are_from(lanes, @plan)
  claim are_from(lanes, @plan) and @keeps_track(lanes, old lanes)

  var panels = @take_crowded(edit lanes)
  spec crowded = panels
  panels.parallel_each((index, edit panel) => {
    invariant panels.size == crowded.size and every each in panels { are_from(each, @plan) }
    invariant every at, each in panels {
      if at < index { @keeps_track(each, crowded[at]) } else { identical(each, crowded[at]) }
    }

    @unpack_panel(edit panel)
  })

  spec kept = lanes
  for index, panel in take panels {
    invariant are_from(lanes, @plan) and @keeps_track(lanes, kept)
    invariant every at in 0..index { @keeps_track(lanes, crowded[at]) }

    lanes.append(panel)
  }
}

// Adds the words of a lane's hits that still reach a bar with their bounds cut to `share`.
inline fn Search.add_wanted(self, edit words: List<u32>, lane: Lane, share: F32) {
  claim (old words).is_prefix_of(words)
  claim share != 1.0 or @has_all_hits(words, lane)

  bar = @bar_of(lane)
  for hit in lane.hits {
    proof can_drop(self, bar, lane.members, hit)
    proof keeps_whole_bound(hit.bound, share)

    if hit.bound * share >= min(bar, @shortlists.bars[hit.word]) { words.push(hit.word) }
  }
}

fn Search.wanted_by(self, lanes: [Lane], indexes: [Size], share: F32) -> List<u32> {
  claim is_in_order(result)
  claim share != 1.0
    or every index in indexes { index < lanes.size and @has_all_hits(result, lanes[index]) }

  var words = List<u32>()
  for at, index in indexes {
    invariant share != 1.0
      or every done in indexes[..at] { done < lanes.size and @has_all_hits(words, lanes[done]) }

    @add_wanted(edit words, lanes[index], share)
  }

  numbers.sort_u32s(edit words)
  words.dedup()
  words.shrink_to_fit()
  words
}

// For each group, the words of the hits that still reach a bar with their bounds cut to `share`.
fn Search.wanted(self, lanes: [Lane], share: F32) -> List<List<u32>> {
  proved require are_from(lanes, @plan)
  claim result.size == @plan.groups.size and every words in result { is_in_order(words) }
  claim share != 1.0 or every lane in lanes { @has_all_hits(result[lane.group], lane) }

  var lanes_of = List.filled(@measured.size, List<Size>())
  for index, lane in lanes {
    invariant every at in 0..index {
      lanes[at].hits.is_empty() or lanes_of[lanes[at].group].has(at)
    }

    if not lane.hits.is_empty() { lanes_of[lane.group].push(index) }
  }

  parallel.map(lanes_of, indexes => @wanted_by(lanes, indexes, share))
}

fn count_hits(lanes: [Lane]) -> Int { lanes.sum(lane => lane.hits.size) }

// These are in the time that it takes to screen one weight against one lane.
const measuring_cost = 250.0

fn screening_cost(detail: Detail, context_count: Size) -> F64 {
  if detail is :coarse { 1.0 } else { (F64(context_count) / 20_000.0).clamp(1.0, 2.0) }
}

// A trial takes whole groups, since a group's hits are measured together.
const trial_words = 128

// Estimates what each word of `lanes` would cost, by screening a few of them against a few words.
fn Search.cost_per_word(self, lanes: [Lane]) -> F64 {
  proved require are_from(lanes, @plan)

  groups = Set.of(lanes.map(lane => lane.group)).keys()
  count = (trial_words * groups.size).ceil_div(lanes.sum(lane => lane.members.size))
  chosen = Set.of(spread(groups.size, count).map(index => groups[index]))
  var tried = lanes.filter(lane => chosen.has(lane.group))
  words = spread(@profiles.size, @profiles.size / 32)
  @screen(words, edit tried)
  screened = words.sum(
    word => @profiles[word].size() * tried.partition_point(lane => lane.members[0] < word)
  )
  measured = @wanted(tried, 1.0).flatten().sum(word => @profiles[word].size())
  cost =
    screening_cost(lanes[0].detail, @context_count) * F64(screened) + measuring_cost * F64(measured)
  cost / F64(tried.sum(lane => lane.members.size))
}

// This many of the commonest words are too close to everything to gain from a tighter packing.
const unpacked_words = 512

// The best packing depends on how far neighbors stand out from other words, which varies with the
// corpus and with a word's frequency. So each range of words gets the one that's cheapest in a
// trial.
fn Search.choose_lanes(self) -> List<Lane> {
  claim are_from(result, @plan)
  claim every word in 0..min(@profiles.size, @plan.word_count) { has_lane(word, result) }

  var first = min(unpacked_words, @profiles.size)
  var lanes = loosest.lanes(@plan, 0, first)
  while first < @profiles.size {
    invariant every word in 0..min(first, @plan.word_count) { has_lane(word, lanes) }

    end = min(2 * first, @profiles.size)
    choices = parallel.map(packings, packing => packing.lanes(@plan, first, end))
    costs = parallel.map(choices, choice => @cost_per_word(choice))
    lanes.extend(choices[costs.find_min_by(cost => cost) else panic("there are packings")])
    first = end
  }

  lanes
}

// Measures the hits that reach a bar with their bounds cut to `share`. At 1, that's all that
// matter.
fn Search.measure_hits(edit self, edit lanes: [Lane], share: F32) {
  proved require are_from(lanes, @plan)
  claim @follows(old self) and are_from(lanes, @plan) and @keeps_track(lanes, old lanes)
  claim share != 1.0 or @keeps_track([], old lanes)

  wanted = @wanted(lanes, share)
  @measure(wanted)
  prove share != 1.0 or @keeps_track([], lanes)
  lanes.parallel_each((index, edit lane) => {
    invariant every at, each in lanes {
      if at < index { @keeps_hits(each, (old lanes)[at]) } else { identical(each, (old lanes)[at]) }
    }

    @drop_settled(edit lane)
  })
}

// Measuring the highest bounds first raises the bars, which settles many of the rest for free. Each
// step is a share, as in `wanted`, and the hits for each word that make it worth a pass.
const steps_between_batches: [(F32, Int)] = [(0.6, 64), (0.8, 64), (1.0, 64)]
const last_steps: [(F32, Int)] = [(0.6, 32), (0.8, 16)]

fn Search.settle(edit self, edit lanes: [Lane], steps: [(F32, Int)]) {
  proved require are_from(lanes, @plan)
  claim @follows(old self) and are_from(lanes, @plan) and @keeps_track(lanes, old lanes)

  for (share, hits_per_word) in steps {
    if count_hits(lanes) > hits_per_word * @profiles.size { @measure_hits(edit lanes, share) }
  }
}

// The screen goes through a batch of lanes with the bars as they were when it began.
const first_batch = 4 * lane_count
const largest_batch = 64 * lane_count

// Screens every lane, and measures every hit that matters. Returns how many hits there were.
fn Search.settle_all(edit self, all_lanes: [Lane], take batch: Size) -> Int {
  proved require are_from(all_lanes, @plan)
  claim @follows(old self) and @tracks_all([], all_lanes)

  words = List.filled_by(@profiles.size, word => u32(word))
  var lanes = List<Lane>(), done: Size = 0, hits = 0
  while done < all_lanes.size {
    invariant @tracks_all(lanes, all_lanes[..done])

    end = min(done + batch, all_lanes.size)
    var screened = copy all_lanes[done..end]
    @screen(words, edit screened)
    proof tracks_batch(self, screened, all_lanes[done..end], words)
    new_hits = count_hits(screened)
    @unpack(edit screened)
    hits += new_hits
    batch = min(batch * if new_hits < 8 * @profiles.size { 8 } else { 2 }, largest_batch)
    lanes.append(screened)
    done = end
    @settle(edit lanes, steps_between_batches)
  }

  @settle(edit lanes, last_steps)
  prove @tracks_all(lanes, all_lanes)
  @measure_hits(edit lanes, 1.0)
  hits
}

// Finds neighbors in samples that are much alike. The first one decides the lanes for them all.
pub type Finder {
  plan: Plan,
  pub readonly limit: NeighborCount,
  lanes: List<Lane> = [],
  had_few_hits: Bool = false,  // If the last sample had, the next is screened in one batch.
}
  claim are_from(@lanes, @plan)
  claim @lanes.is_empty() or every word in 0..@plan.word_count { has_lane(word, @lanes) }

pub fn Finder.new(take plan: Plan, limit: NeighborCount) -> Finder { Finder { plan, limit } }

// Each word's `limit` closest neighbors, closest first. Words that share no context aren't
// neighbors, so a list may be shorter. It's fastest if the longest profiles come first, because a
// pair costs as much as its later profile is long.
pub fn Finder.nearest<C: Context>(
  edit self,
  profiles: [Profile<C>],
  context_count: Size,
) -> List<List<Neighbor>> {
  require profiles.size == @plan.word_count
  claim result.size == profiles.size and @limit == old @limit
  claim every word, list in result { is_shortlist(list, word, Matrix.of(profiles), @limit) }

  // No closer neighbor is passed over, if the screen's arithmetic is right.
  claim if sketch_all(profiles) returns sketches
      and is_screen_sound(profiles, context_count, sketches) {
    every word, list in result {
      every other: u32 {
        if other != word and other < profiles.size {
          is_not_passed_over(neighbor_of(Matrix.of(profiles), word, other), list, @limit)
        }
      }
    }
  }

  sketches = sketch_all(profiles)
  var search = Search {
    profiles,
    sketches,
    context_count,
    plan: @plan,
    shortlists: Shortlists(profiles.size, @limit, proof_only(Matrix.of(profiles))),
    measured: List.filled(@plan.groups.size, List<u32>()),
  }

  search.measure(@plan.groups.map(group => group.likely))
  if @lanes.is_empty() { @lanes = search.choose_lanes() }

  hits = search.settle_all(@lanes, if @had_few_hits { @lanes.size } else { first_batch })
  @had_few_hits = hits <= 128 * profiles.size
  prove every first: u32 {
    every second: u32 { not search.is_sound() or search.is_done(first, second) }
  } by {
    prove first >= profiles.size or has_lane(first, @lanes)
  }

  search.shortlists.lists()
}
