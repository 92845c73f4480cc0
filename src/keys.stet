// A short spelling as two numbers, which are quick to hash and compare.
import ./words { is_ascii, is_spelling, is_word_byte }

pub const max_key_size = 16

// The bytes of a short spelling, padded with zeros. No word has a zero byte, or is empty.
pub data Key { low: u64 = 0, high: u64 = 0 }

pub spec fn is_short(spelling: [u8]) -> Bool {
  1 <= spelling.size <= max_key_size and every byte in spelling { byte != 0 }
}

spec fn byte_of(number: u64, k: Int) -> u8 { u8.wrap(number >> (8 * k.clamp(0, 7))) }

// Whether a number holds the eight bytes from `start` on, padded with zeros.
spec fn holds(number: u64, bytes: [u8], start: Int) -> Bool {
  every k in 0..8 { byte_of(number, k) == (bytes.get(start + k) else 0) }
}

pub spec fn Key.spells(self, spelling: [u8]) -> Bool {
  is_short(spelling) and holds(@low, spelling, 0) and holds(@high, spelling, 8)
}

fn low_bytes(count: Int) -> u64 {
  if count >= 8 { u64.max_value() } else { (u64(1) << (8 * max(count, 0))) - 1 }
}

const key_masks: List<Key> =
  List.filled_by(max_key_size + 1, size => Key { low: low_bytes(size), high: low_bytes(size - 8) })

pub inline fn Key.new(text: [u8], start: Size, size: Size) -> Key {
  proved require start + size <= text.size and is_short(text[start..start + size])
  claim result.spells(text[start..start + size])

  mask = key_masks[size]
  (low, high) = if start + max_key_size <= text.size {
    (text.load_le64(start), text.load_le64(start + 8))
  } else {
    (text[start..].load_le64_padded(), text[min(start + 8, text.size)..].load_le64_padded())
  }

  prove mask.low == low_bytes(size) and mask.high == low_bytes(size - 8)
  prove holds(low, text, start)
  prove holds(high, text, start + 8)
  proof keeps_low_bytes(low, size)
  proof keeps_low_bytes(high, size - 8)
  Key { low: low & mask.low, high: high & mask.high }
}

// Puts an ASCII word in lower case. Its digits and apostrophes already have the bit that's set.
pub inline fn Key.folded(self, size: Size, spelling: ProofOnly<List<u8>>) -> Key {
  proved require @spells(spelling) and spelling.size == size
  proved require is_spelling(spelling)
  claim result.spells(folded(spelling))

  proof tests_high_bits(@low, @high)
  if (@low | @high) & 0x8080_8080_8080_8080 != 0 { return self }
  (mask, case_bits) = (key_masks[size], u64(0x2020_2020_2020_2020))
  prove mask.low == low_bytes(size) and mask.high == low_bytes(size - 8)
  proof sets_case_bits(@low, size)
  proof sets_case_bits(@high, size - 8)
  prove every at in 0..size {
    folded(spelling)[at] == spelling[at] | 0x20 and folded(spelling)[at] != 0
  } by {
    lowers_word_byte(spelling[at])
  }

  Key { low: @low | (mask.low & case_bits), high: @high | (mask.high & case_bits) }
}

// The spelling that a word is looked up by.
pub spec fn folded(spelling: [u8]) -> [u8] {
  if is_ascii(spelling) { spelling.lower_ascii() } else { spelling }
}

proof fn keeps_low_bytes(number: u64, count: Int) {
  require -8 <= count <= 16
  claim every k in 0..8 {
    byte_of(number & low_bytes(count), k) == if k < count { byte_of(number, k) } else { 0 }
  } by bits
}

proof fn sets_case_bits(number: u64, count: Int) {
  require -8 <= count <= 16
  claim every k in 0..8 {
    byte_of(number | (low_bytes(count) & 0x2020_2020_2020_2020), k)
      == if k < count { byte_of(number, k) | 0x20 } else { byte_of(number, k) }
  } by bits
}

proof fn tests_high_bits(low: u64, high: u64) {
  claim ((low | high) & 0x8080_8080_8080_8080 == 0)
    == every k in 0..8 { byte_of(low, k) < 128 and byte_of(high, k) < 128 } by bits
}

proof fn lowers_word_byte(byte: u8) {
  require byte < 128, is_word_byte(byte)
  claim byte | 0x20 == byte.lower_ascii() and byte.lower_ascii() != 0
}

// Two spellings have the same key only if they're the same.
pub proof fn tells_apart(a: Key, first: [u8], b: Key, second: [u8]) {
  require a.spells(first), b.spells(second)
  claim (a == b) == (first == second)
  claim a.low != 0
}

pub proof fn has_one_key(key: Key, spelling: [u8]) {
  require key.spells(spelling)
  claim key.low != 0
  claim every other: List<u8> {
    if key.spells(other) { other == spelling }
  }

  claim every other: Key {
    if other.spells(spelling) { other == key }
  }
}
