// What a panel's packed arithmetic adds up, one lane at a time and in whole numbers.
part of screen

spec fn nibble(item: u16, n: Int) -> Int { Int((item >> (4 * n.clamp(0, 3))) & 15) }

// The sum of lane `32 * n + k`'s levels in a block's first `count` fine rows.
spec fn fine_levels(items: [u16], scale: Int, block: Block, n: Int, k: Int, count: Int) -> Int {
  decreases count
  claim 0 <= result <= max_nibble * max(count, 0)

  if not (0 < count <= block_size) { return 0 }
  fine_levels(items, scale, block, n, k, count - 1)
    + nibble(items.get(scale * block.rows[count - 1] + k) else 0, n)
}

spec fn coarse_bit(item: u16, n: Int, k: Int) -> Int {
  Int((item >> (4 * n + k / 8).clamp(0, 15)) & 1)
}

// How many of a block's first `count` coarse rows have that lane's bit.
spec fn coarse_bits(items: [u16], block: Block, n: Int, k: Int, count: Int) -> Int {
  decreases count
  claim 0 <= result <= max(count, 0)

  if not (0 < count <= block_size) { return 0 }
  coarse_bits(items, block, n, k, count - 1)
    + coarse_bit(items.get(8 * block.rows[count - 1] + k % 8) else 0, n, k)
}

// The sum has stuck at its limit, or has grown by `amount / 256` less at most 1. If it lost any,
// it grew.
spec fn has_added(sum: u16, before: u16, amount: Int) -> Bool {
  sum == u16.max_value()
    or sum >= before and (amount == 0 or sum > before and 256 * (sum - before + 1) >= amount)
}

// Byte `n / 2` of `even` or `odd`, which holds the total for nibble n.
spec fn total_in(even: u16, odd: u16, n: Int) -> Int {
  both = if n % 2 == 0 { even } else { odd }
  if n < 2 { both % 256 } else { both / 256 }
}

// Adding 1 for each of `count` blocks, or just for those that the sum shows, makes up for rounding.
spec fn is_enough(sum: u16, count: Int, amount: Int) -> Bool {
  sum == u16.max_value() or 256 * (sum + min(Int(sum), count)) >= amount
}

spec fn Panel.has_summed(self, sums: [FineRow; 4], sketch: Sketch, count: Int) -> Bool {
  every n in 0..4 {
    every k in 0..32 {
      is_enough(sums[n][k], count, @weighted_levels(sketch, n, k, count))
    }
  }
}

// Four lanes' levels, as `add_fine` packs them into two numbers.
spec fn holds_levels(
  even: u16,
  odd: u16,
  items: [u16],
  scale: Int,
  block: Block,
  k: Int,
  count: Int,
) -> Bool {
  even
      == fine_levels(items, scale, block, 0, k, count)
        + 256 * fine_levels(items, scale, block, 2, k, count)
    and odd
      == fine_levels(items, scale, block, 1, k, count)
        + 16 * fine_levels(items, scale, block, 2, k, count)
        + 256 * fine_levels(items, scale, block, 3, k, count)
}

// Four lanes' bits, as `add_coarse` counts them in one number.
spec fn holds_bits(counts: u16, items: [u16], block: Block, k: Int, count: Int) -> Bool {
  counts
    == coarse_bits(items, block, 0, k, count)
      + 16 * coarse_bits(items, block, 1, k, count)
      + 256 * coarse_bits(items, block, 2, k, count)
      + 4096 * coarse_bits(items, block, 3, k, count)
}

proof fn adds_levels(
  even: u16,
  odd: u16,
  items: [u16],
  scale: Int,
  block: Block,
  k: Int,
  at: Int,
  item: u16,
) {
  require 0 <= at < block_size,
    holds_levels(even, odd, items, scale, block, k, at),
    items.get(scale * block.rows[at] + k) == item
  claim holds_levels(even +% (item & 0x0f0f), odd +% (item >> 4), items, scale, block, k, at + 1)
}

proof fn parts_levels(even: u16, odd: u16, items: [u16], scale: Int, block: Block, k: Int) {
  require holds_levels(even, odd, items, scale, block, k, block_size)
  claim every n in 0..4 {
    total_in(even, odd -% ((even >> 4) & 0x0ff0), n)
      == fine_levels(items, scale, block, n, k, block_size)
  }
}

proof fn adds_bits(counts: u16, items: [u16], block: Block, k: Int, at: Int, item: u16) {
  require 0 <= k < 32,
    0 <= at < block_size,
    holds_bits(counts, items, block, k, at),
    items.get(8 * block.rows[at] + k % 8) == item
  claim holds_bits(counts +% ((item >> (k / 8)) & 0x1111), items, block, k, at + 1)

  picks_bits(item, k)
}

proof fn parts_bits(counts: u16, items: [u16], block: Block, k: Int) {
  require holds_bits(counts, items, block, k, block_size)
  claim every n in 0..4 {
    total_in((counts <<% 4) & 0xf0f0, counts & 0xf0f0, n)
      == 16 * coarse_bits(items, block, n, k, block_size)
  }

  spreads_nibbles(
    counts,
    coarse_bits(items, block, 0, k, block_size),
    coarse_bits(items, block, 1, k, block_size),
    coarse_bits(items, block, 2, k, block_size),
    coarse_bits(items, block, 3, k, block_size),
  )
}

proof fn makes_up_weight(bits: Int, weight: u16) {
  require 0 <= bits <= block_size, weight >= min_block_weight
  claim 16 * bits * (weight - weight / 16) >= max_nibble * bits * weight
  claim not (0 < 16 * bits * (weight - weight / 16) < 256)
}

proof fn weighs_bytes(both: u16, weight: u16) {
  claim 256 * (high_half(both <<% 8, weight) + 1) > (both % 256) * weight
  claim 256 * (high_half(both, weight) + 1) > (both / 256) * weight
}

proof fn picks_bits(item: u16, k: Int) {
  require 0 <= k < 32
  claim (item >> (k / 8)) & 0x1111
    == coarse_bit(item, 0, k)
      + 16 * coarse_bit(item, 1, k)
      + 256 * coarse_bit(item, 2, k)
      + 4096 * coarse_bit(item, 3, k) by bits
}

proof fn spreads_nibbles(counts: u16, a: Int, b: Int, c: Int, d: Int) {
  require 0 <= a < 16,
    0 <= b < 16,
    0 <= c < 16,
    0 <= d < 16,
    counts == a + 16 * b + 256 * c + 4096 * d
  claim (counts <<% 4) & 0xf0f0 == 16 * a + 4096 * c
    and counts & 0xf0f0 == 16 * b + 4096 * d by bits
}
