// Finds a cheap upper bound on similarities, so that most pairs never need an exact one.
//
// A panel has a row for each context, and 128 lanes that each stand for one or more words. Adding
// up the rows that another word's sketch names bounds its similarity to all of them. Every rounding
// here is upward, so a pair whose bound is below a bar really is below it.
part proofs/screen

import masks
import cpu/simd512
import ./context { Context }
import ./plan { is_in_order }
import ./profile { Profile }
import ./similarity { Matrix }

pub const lane_count = 128

// A fine row has four bits for each lane. A coarse row has one, which stands for the lane's largest
// weight. For a rare word, a rare context weighs nearly that much anyway. So a panel may give rare
// contexts coarse rows, since it's several times slower once it outgrows the L2 cache.
pub type Detail = fine | coarse

// In a fine row, lane `32 * n + k` is the nth nibble of item k. A coarse row has 8 items, and there
// it's bit `k / 8` of the nth nibble of item `k % 8`.
type FineRow = [u16; 32]

const zeros: FineRow = [u16(0); 32]
const max_nibble = 15

// Row 0 of each kind stays empty, to pad a sketch with.
const common_rows = 8192
const rare_rows = 65_536

// Contexts are numbered commonest first.
fn is_common(context: u32) -> Bool { context < common_rows - 1 }

// A common context's row is given in units of 8 bytes, which an address can scale for free. With
// enough contexts, some rare ones share a row, which only loosens the bound.
fn row_of(context: u32) -> u16 {
  u16(
    if is_common(context) {
      8 * (context + 1)
    } else {
      (context - (common_rows - 1)) % (rare_rows - 1) + 1
    }
  )
}

// The sum of this many bits fits in a nibble, and that of this many nibbles in a byte.
const block_size = 15

// Rows whose weights are about the same, and at most `weight / 65_535`.
type Block { rows: [u16; block_size] = [0; block_size], weight: u16 = min_block_weight }
  where weight >= min_block_weight

// With at least this weight, a block that has anything in common with a lane adds to its sum.
const min_block_weight = 256

// A sketch is sorted by weight, to this many levels.
const levels = 128

// This makes up for a few roundings of an F32.
const round_up = F32(1.000001)

// No weight is negative, so their bits are in the same order as they are.
simd fn heaviest(values: [F32]) -> F32 {
  var most: u32 = 0
  for value in values { most = max(most, value.bits()) }
  F32.from_bits(most)
}

// A profile in the form that a panel reads fastest: one multiplication serves a whole block.
pub type Sketch { blocks: List<Block>, common_count: Size } where common_count <= blocks.size

pub simd fn Sketch.new<C: Context>(profile: Profile<C>) -> Sketch {
  step = heaviest(profile.values) * round_up / F32(levels)
  per_step = 1.0 / step
  rows = profile.contexts.map(context => row_of(context.number()))
  keys = List.filled_by(profile.size(), at => {
    level = (profile.values[at] * per_step).to_int_clamped(0, levels - 1)
    u8(level) + if is_common(profile.contexts[at].number()) { levels } else { 0 }
  })

  // This is a counting sort, with the common contexts first, and the heaviest first of each kind.
  var places = [0; 2 * levels], total = 0
  for key in keys { places[key] += 1 }
  for key in reverse levels..2 * levels { total += replace(edit places[key], total) }
  common_count = total.ceil_div(block_size)
  total = common_count * block_size
  for key in reverse 0..levels { total += replace(edit places[key], total) }

  var sorted = List.filled(total.round_up(block_size), (u16(0), u8(0)))
  for index, key in keys {
    sorted[places[key]] = (rows[index], key)
    places[key] += 1
  }

  var blocks = List.filled(sorted.size / block_size, Block {})
  for index, edit block in blocks {
    members = sorted.chunk(index, block_size)
    for at in 0..block_size { block.rows[at] = members[at].0 }

    top = F32(members[0].1 % levels + 1) * step * round_up
    block.weight = u16((top * 65_535.0).ceil().to_int_clamped(min_block_weight, u16.max_value()))
  }

  Sketch { blocks, common_count }
}

// Where the rare rows start in a panel. There's room before it for any u16 to name a common row.
const rare_start = 32 * (common_rows + 1)

fn Detail.row_size(self) -> Size {
  if self is :fine { 32 } else { 8 }
}

pub type Panel {
  items: List<u16>,  // the common contexts' rows, and then the rare ones'
  detail: Detail,
  units: [F32; lane_count],  // the similarity that 1 in a lane's sum stands for
  pub readonly lanes: ProofOnly<List<List<u32>>>,
  pub readonly matrix: ProofOnly<Matrix>,
}

// Each lane is a list of words, and its bound holds for every one of them.
pub fn Panel.new<C: Context>(
  profiles: [Profile<C>],
  context_count: Size,
  lanes: [List<u32>],
  detail: Detail,
) -> Panel {
  require lanes.size <= lane_count
  claim result.lanes == lanes and identical(result.matrix, Matrix.of(profiles))

  rare_contexts = max(context_count - (common_rows - 1), 0)

  // With room for every coarse row, reading one needs no guard.
  rows = if detail is :fine { min(rare_contexts + 1, rare_rows) } else { rare_rows }
  size = rare_start + rows * detail.row_size()
  var panel = Panel {
    items: List.filled(size, u16(0)),
    detail,
    units: [0.0; lane_count],
    lanes: proof_only(lanes),
    matrix: proof_only(Matrix.of(profiles)),
  }

  // Room for an exact similarity's rounding, which is less than an F32's for each context.
  slack = (F32(context_count + 16) * F32.epsilon() / 2.0).exp()
  for lane, words in lanes {
    var most = F32(0)
    for word in words { most = max(most, heaviest(profiles[word].values)) }
    step = most * round_up / F32(max_nibble)
    panel.units[lane] = step * slack * (256.0 / 65_535.0)
    for word in words { panel.raise(lane, profiles[word], 1.0 / step) }
  }

  panel
}

// Raises a lane to at least the profile's weights. Common and rare contexts are too mixed for a
// branch, so the changes are worked out in vectors first.
simd fn Panel.raise<C: Context>(edit self, lane: Size, profile: Profile<C>, per_step: F32) {
  require lane < lane_count

  (item, shift) = (lane % 32, lane / 32 * 4)
  row_size = u32(@detail.row_size())
  (common_item, rare_item) = (u32(item), rare_start + u32(item) % row_size)
  places = profile.contexts.map(context => {
    row = u32(row_of(context.number()))
    if is_common(context.number()) { 4 * row + common_item } else { row_size * row + rare_item }
  })

  (nibble, bit) = (u16(max_nibble) << shift, u16(1) << (shift + item / 8))
  (rare_field, rare_least) = if @detail is :fine { (nibble, u16(0)) } else { (bit, bit) }
  var fields = List.filled(places.size, nibble), raised = List.filled(places.size, u16(0))
  for at, context in profile.contexts {
    level = u16((profile.values[at] * per_step).to_int_clamped(0, max_nibble - 1) + 1) << shift
    fields[at] = if is_common(context.number()) { nibble } else { rare_field }
    raised[at] = (level | if is_common(context.number()) { 0 } else { rare_least }) & fields[at]
  }

  for at, place in places {
    edit packed = @items[place]
    packed = max(packed, (packed & ~fields[at]) | raised[at])
  }
}

inline fn high_half(a: u16, b: u16) -> u16 { u16((u32(a) * u32(b)) >> 16) }

// The bytes of `even` are totals for nibbles 0 and 2, and those of `odd` for 1 and 3. This adds
// each total * weight / 256 to its lane's sum, or up to 1 less. A low byte adds a little to the
// high byte's lane too, which is cheaper than masking it off.
inline fn add_weighted(edit sums: [FineRow; 4], even: FineRow, odd: FineRow, weight: u16) {
  claim every n in 0..4 {
    every k in 0..32 {
      amount = total_in(even[k], odd[k], n) * weight
      0 < amount < 256 or has_added(sums[n][k], (old sums)[n][k], amount)
    }
  }

  for k in 0..32 {
    invariant every n in 0..4 {
      every i in 0..32 {
        amount = total_in(even[i], odd[i], n) * weight
        if i < k {
          0 < amount < 256 or has_added(sums[n][i], (old sums)[n][i], amount)
        } else {
          sums[n][i] == (old sums)[n][i]
        }
      }
    }

    proof weighs_bytes(even[k], weight)
    sums[0][k] = sums[0][k].saturating_add(high_half(even[k] <<% 8, weight))
    sums[1][k] = sums[1][k].saturating_add(high_half(odd[k] <<% 8, weight))
    sums[2][k] = sums[2][k].saturating_add(high_half(even[k], weight))
    sums[3][k] = sums[3][k].saturating_add(high_half(odd[k], weight))
  }
}

// None of the wrapping operations here and below can wrap, given `block_size`.
inline fn add_fine(edit sums: [FineRow; 4], items: [u16], scale: Size, block: Block) {
  claim every n in 0..4 {
    every k in 0..32 {
      has_added(
        sums[n][k],
        (old sums)[n][k],
        fine_levels(items, scale, block, n, k, block_size) * block.weight,
      )
    }
  }

  var even = zeros, odd = zeros
  for at in 0..block_size {
    row = items[scale * block.rows[at]..scale * block.rows[at] + 32]
    for k in 0..32 {
      invariant every i in 0..32 {
        holds_levels(even[i], odd[i], items, scale, block, i, if i < k { at + 1 } else { at })
      }

      proof adds_levels(even[k], odd[k], items, scale, block, k, at, row[k])
      even[k] = even[k] +% (row[k] & 0x0f0f)
      odd[k] = odd[k] +% (row[k] >> 4)
    }
  }

  // Nibble 2 is taken out of `odd` once here, instead of out of every row.
  spec mixed = odd
  for k in 0..32 { odd[k] = odd[k] -% ((even[k] >> 4) & 0x0ff0) }
  prove every n in 0..4 {
    every k in 0..32 {
      total_in(even[k], odd[k], n) == fine_levels(items, scale, block, n, k, block_size)
    }
  } by {
    parts_levels(even[k], mixed[k], items, scale, block, k)
  }

  add_weighted(edit sums, even, odd, block.weight)
}

inline fn add_coarse(edit sums: [FineRow; 4], items: [u16], block: Block) {
  claim every n in 0..4 {
    every k in 0..32 {
      has_added(
        sums[n][k],
        (old sums)[n][k],
        max_nibble * coarse_bits(items, block, n, k, block_size) * block.weight,
      )
    }
  }

  var counts = zeros, even = zeros, odd = zeros
  for at in 0..block_size {
    invariant every k in 0..32 { holds_bits(counts[k], items, block, k, at) }

    row = items[8 * Int(block.rows[at])..8 * Int(block.rows[at]) + 8]
    for k in 0..32 {
      proof adds_bits(counts[k], items, block, k, at, row[k % 8])
      counts[k] = counts[k] +% ((row[k % 8] >> (k / 8)) & 0x1111)
    }
  }

  // A bit is added as 16 and not 15, which only takes a shift, and the weight makes up for it.
  for k in 0..32 {
    even[k] = (counts[k] <<% 4) & 0xf0f0
    odd[k] = counts[k] & 0xf0f0
  }

  weight = block.weight - block.weight / 16
  prove every n in 0..4 {
    every k in 0..32 {
      (amount, bits) =
        (total_in(even[k], odd[k], n) * weight, coarse_bits(items, block, n, k, block_size))
      amount >= max_nibble * bits * block.weight and not (0 < amount < 256)
    }
  } by {
    parts_bits(counts[k], items, block, k)
    makes_up_weight(coarse_bits(items, block, n, k, block_size), block.weight)
  }

  add_weighted(edit sums, even, odd, weight)
}

// The plain version of what a lane adds up: the levels in the rows that the sketch's first `count`
// blocks name, each times its block's weight. A coarse bit stands for the highest level.
spec fn Panel.weighted_levels(self, sketch: Sketch, n: Int, k: Int, count: Int) -> Int {
  decreases count
  claim result >= 0

  if not (0 < count <= sketch.blocks.size and rare_start <= @items.size) { return 0 }
  (block, rare) = (sketch.blocks[count - 1], @items[rare_start..])
  @weighted_levels(sketch, n, k, count - 1)
    + if count <= sketch.common_count {
      fine_levels(@items[..rare_start], 4, block, n, k, block_size) * block.weight
    } else if @detail is :fine {
      fine_levels(rare, 32, block, n, k, block_size) * block.weight
    } else {
      max_nibble * coarse_bits(rare.first_items(8 * rare_rows), block, n, k, block_size)
        * block.weight
    }
}

// A sum that doesn't fit stays at the largest u16. `next` is fetched meanwhile.
inline fn Panel.add_up(self, sketch: Sketch, next: [Block]) -> [u16; lane_count] {
  // However the lanes are packed and rounded, no total is too low.
  claim every n in 0..4 {
    every k in 0..32 {
      result[32 * n + k] == u16.max_value()
        or 256 * result[32 * n + k] >= @weighted_levels(sketch, n, k, sketch.blocks.size)
    }
  }

  var sums = [zeros; 4]
  (blocks, common, rare) = (sketch.blocks[..], @items[..rare_start], @items[rare_start..])
  for index in 0..sketch.common_count {
    invariant @has_summed(sums, sketch, index)

    next.prefetch(index)
    add_fine(edit sums, common, 4, blocks[index])
  }

  match @detail {
    :fine => for index in sketch.common_count..blocks.size {
      invariant @has_summed(sums, sketch, index)

      next.prefetch(index)
      add_fine(edit sums, rare, 32, blocks[index])
    }
    :coarse => {
      rows = rare[..8 * rare_rows]
      for index in sketch.common_count..blocks.size {
        invariant @has_summed(sums, sketch, index)

        next.prefetch(index)
        add_coarse(edit sums, rows, blocks[index])
      }
    }
  }

  // Each block that added to a sum may have been rounded down by 1.
  lost = u16(min(blocks.size, u16.max_value()))
  var totals = [u16(0); lane_count]
  for n in 0..4 {
    invariant every m in 0..n {
      every i in 0..32 {
        totals[32 * m + i] == sums[m][i].saturating_add(min(sums[m][i], lost))
      }
    }

    for k in 0..32 {
      totals[32 * n + k] = sums[n][k].saturating_add(min(sums[n][k], lost))
    }
  }

  totals
}

// The similarity of `word` to any word in a lane is at most `bound`.
pub data Hit { word: u32, bound: F32 }

inline fn bound_of(total: u16, unit: F32) -> F32 {
  (if total == u16.max_value() { F32.infinity() } else { F32(total) }) * unit
}

// No similarity is above the bound that its lane's total stands for. A lane without a unit has only
// empty profiles.
spec fn Panel.are_bounds(self, totals: [u16; lane_count], word: u32) -> Bool {
  @lanes.size <= lane_count and every lane, members in @lanes {
    every member in members {
      similarity = @matrix.between(member, word)
      word <= member
        or similarity <= bound_of(totals[lane], @units[lane])
          and (@units[lane] > 0.0 or similarity == 0.0)
    }
  }
}

// The screen's arithmetic is right for this panel. That's only tested, and `scan` starts from it.
pub spec fn Panel.is_sound(self, sketches: [Sketch]) -> Bool {
  every word: u32 {
    every next: List<Block> {
      if word < sketches.size and @add_up(sketches[word], next) returns totals {
        @are_bounds(totals, word)
      }
    }
  }
}

// The hits have the word, with a bound on its similarity to the member.
pub spec fn has_hit(hits: [Hit], member: u32, word: u32, matrix: Matrix) -> Bool {
  any hit in hits {
    hit.word == word and matrix.between(member, word) <= hit.bound
  }
}

// Each member is a hit with each of the later `words`, or else below both their bars.
pub spec fn misses_none(
  hits: [Hit],
  members: [u32],
  lane_bar: F32,
  words: [u32],
  bars: [F32],
  matrix: Matrix,
) -> Bool {
  every member in members {
    every word in words {
      word <= member
        or has_hit(hits, member, word, matrix)
        or bars.get(word) is some(bar)
          and matrix.between(member, word) < lane_bar
          and matrix.between(member, word) < bar
    }
  }
}

pub spec fn are_positive(bars: [F32]) -> Bool {
  every bar in bars { bar > 0.0 }
}

pub spec fn are_in_order(hits: [Hit]) -> Bool {
  every j in 0..hits.size {
    every i in 0..j { hits[i].word <= hits[j].word }
  }
}

// The lowest bound that makes a hit in a lane. A sum that didn't fit has to be one.
fn limit_of(bar: F32, unit: F32) -> F32 {
  if unit > 0.0 { min(bar, 65_535.0 * unit) } else { F32.infinity() }
}

inline fn reaches(total: u16, unit: F32, limit: F32, bar: F32) -> Bool {
  F32(total) * unit >= if bar < limit { bar } else { limit }
}

proof fn is_below_bars(similarity: F32, total: u16, unit: F32, lane_bar: F32, bar: F32) {
  require lane_bar > 0.0,
    bar > 0.0,
    similarity <= bound_of(total, unit),
    unit > 0.0 or similarity == 0.0
  claim reaches(total, unit, limit_of(lane_bar, unit), bar)
    or similarity < lane_bar and similarity < bar

  if total == u16.max_value() { prove identical(F32(total), 65_535.0) }
}

// Adds a word's hits in the 64 lanes from `first` on.
inline fn Panel.add_hits(
  self,
  edit hits: [List<Hit>],
  word: u32,
  first: Size,
  totals: [u16; lane_count],
  limits: [F32; lane_count],
  bar: F32,
) {
  require first + 64 <= lane_count
  claim every lane in 0..min(hits.size, lane_count) {
    identical(
      hits[lane],
      if first <= lane < first + 64 and reaches(totals[lane], @units[lane], limits[lane], bar) {
        (old hits)[lane] + [Hit { word, bound: bound_of(totals[lane], @units[lane]) }]
      } else {
        (old hits)[lane]
      },
    )
  }

  mask =
    masks.bitmask_x64(k => reaches(totals[first + k], @units[first + k], limits[first + k], bar))

  var passed = mask
  while passed != 0 {
    invariant every k in 0..64 { has_bit(mask, k) or not has_bit(passed, k) }
    invariant every lane in 0..min(hits.size, lane_count) {
      identical(
        hits[lane],
        if has_bit(mask, lane - first) and not has_bit(passed, lane - first) {
          (old hits)[lane] + [Hit { word, bound: bound_of(totals[lane], @units[lane]) }]
        } else {
          (old hits)[lane]
        },
      )
    }

    lane = first + masks.first_set_bit(passed)
    passed = masks.clear_first_set_bit(passed)
    hits[lane].push(Hit { word, bound: bound_of(totals[lane], @units[lane]) })
  }
}

// For each lane, those of `words` whose bound reaches their own bar or the lane's. Every bar has to
// be above 0.
pub simd fn Panel.scan(
  self,
  lane_bars: [F32],
  words: [u32],
  sketches: [Sketch],
  bars: [F32],
) -> List<List<Hit>> {
  require lane_bars.size <= lane_count
  proved require lane_bars.size == @lanes.size
  claim result.size == lane_bars.size
  claim if is_in_order(words) {
    every found in result { are_in_order(found) }
  }

  claim if @is_sound(sketches) and are_positive(lane_bars) and are_positive(bars) {
    every lane, found in result {
      misses_none(found, @lanes[lane], lane_bars[lane], words, bars, @matrix)
    }
  }

  simd512.enable()
  var hits = List.filled(lane_bars.size, List<Hit>()), limits = [F32.infinity(); lane_count]
  for lane, bar in lane_bars { limits[lane] = limit_of(bar, @units[lane]) }

  spec is_sound = @is_sound(sketches) and are_positive(lane_bars) and are_positive(bars)
  for index, word in words {
    invariant if is_in_order(words) {
      every found in hits {
        are_in_order(found) and every hit in found { index > 0 and hit.word <= words[index - 1] }
      }
    }

    invariant if is_sound {
      every lane, found in hits {
        misses_none(found, @lanes[lane], lane_bars[lane], words[..index], bars, @matrix)
      }
    }

    totals = @add_up(sketches[word], sketches[words[min(index + 2, words.size - 1)]].blocks)
    prove if is_sound { @are_bounds(totals, word) }
    spec before = hits
    bar = bars[word]
    @add_hits(edit hits, word, 0, totals, limits, bar)
    @add_hits(edit hits, word, 64, totals, limits, bar)
    prove every lane, found in hits {
      identical(
        found,
        if reaches(totals[lane], @units[lane], limits[lane], bar) {
          before[lane] + [Hit { word, bound: bound_of(totals[lane], @units[lane]) }]
        } else {
          before[lane]
        },
      )
    }

    prove every lane, found in hits {
      every member in @lanes[lane] {
        if is_sound and member < word {
          has_hit(found, member, word, @matrix)
            or @matrix.between(member, word) < lane_bars[lane]
              and @matrix.between(member, word) < bar
        }
      }
    } by {
      is_below_bars(@matrix.between(member, word), totals[lane], @units[lane], lane_bars[lane], bar)
    }
  }

  hits
}
