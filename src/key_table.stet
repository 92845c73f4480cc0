// A hash table of short spellings, with inline keys.
import ./keys { Key }
import ./lexicon { Spelled }

type Slot { key: Key = Key {}, spelled: Spelled = Spelled { word: 0, is_normal: false } }

fn Slot.is_used(self) -> Bool { @key.low != 0 }

inline fn home(key: Key, size: Size) -> Size {
  mixed = key.low ^ (key.high *% 0xc2b2_ae3d_27d4_eb4f)
  Int(((mixed ^ (mixed >> 29)) *% 0x9e37_79b9_7f4a_7c15).mul_high(u64(size)))
}

// Whether a search that starts at `from`, and wraps around, passes `at` before it gets to `to`.
spec fn is_between(from: Int, at: Int, to: Int) -> Bool {
  if from <= to { from <= at < to } else { at >= from or at < to }
}

// A search for the key gets as far as `to`.
spec fn is_reached(slots: [Slot], key: Key, to: Int) -> Bool {
  every at, slot in slots {
    if is_between(home(key, slots.size), at, to) { slot.is_used() and slot.key != key }
  }
}

spec fn is_searchable(slots: [Slot]) -> Bool {
  slots.size > 0 and slots.size & (slots.size - 1) == 0 and every at, slot in slots {
    if slot.is_used() { is_reached(slots, slot.key, at) }
  }
}

spec fn has_entry(slots: [Slot], key: Key, spelled: Spelled) -> Bool {
  key.low != 0 and slots.has(Slot { key, spelled })
}

// The slot that has the key, or else the empty one that it would go in.
inline fn place(slots: [Slot], key: Key) -> Size {
  proved require is_searchable(slots)
  claim result < slots.size and is_reached(slots, key, result)
  claim slots[result].key == key or not slots[result].is_used()
  claim every at, slot in slots {
    if slot.is_used() and slot.key == key { at == result }
  }

  var at = home(key, slots.size)
  while slots[at].key != key and slots[at].is_used() {
    // Every slot that was passed has another key, so this one can't be in any of them.
    invariant is_reached(slots, key, at)

    proof wraps_around(at, slots.size)
    at = (at + 1) & (slots.size - 1)
  }

  at
}

inline fn put(edit slots: [Slot], slot: Slot) {
  proved require is_searchable(slots) and slot.is_used()
  claim is_searchable(slots)
  claim every key: Key {
    every spelled: Spelled {
      has_entry(slots, key, spelled)
        == if key == slot.key {
          spelled == slot.spelled
        } else {
          has_entry(old slots, key, spelled)
        }
    }
  }

  at = place(slots, slot.key)
  slots[at] = slot
}

pub type KeyTable {
  slots: List<Slot>,
  used: Size,
  pub readonly entries: ProofOnly<SpecMap<Key, Spelled>>,
}
  claim is_searchable(@slots)
  claim every key: Key {
    every spelled: Spelled {
      has_entry(@slots, key, spelled) == (@entries.get(key) == spelled)
    }
  }

pub fn KeyTable.new() -> KeyTable {
  claim every key: Key { result.entries.get(key) is none }

  KeyTable {
    slots: List.filled(64, Slot {}),
    used: 0,
    entries: proof_only(SpecMap<Key, Spelled>()),
  }
}

pub inline fn KeyTable.prefetch(self, key: Key) { @slots.prefetch(home(key, @slots.size)) }

pub inline fn KeyTable.get(self, key: Key) -> Spelled? {
  claim result == @entries.get(key)
  claim if key.low == 0 { result is none }

  slot = @slots[place(@slots, key)]
  if slot.is_used() { slot.spelled } else { none }
}

fn doubled(slots: [Slot]) -> List<Slot> {
  proved require is_searchable(slots)
  claim is_searchable(result)
  claim every key: Key {
    every spelled: Spelled {
      has_entry(result, key, spelled) == has_entry(slots, key, spelled)
    }
  }

  var larger = List.filled(2 * slots.size, Slot {})
  for slot in slots {
    if slot.is_used() { put(edit larger, slot) }
  }

  larger
}

pub fn KeyTable.insert(edit self, key: Key, spelled: Spelled) {
  proved require key.low != 0
  claim every other: Key {
    @entries.get(other) == if other == key { some(spelled) } else { (old @entries).get(other) }
  }

  @used += 1
  if 8 * @used > 5 * @slots.size { @slots = doubled(@slots) }
  put(edit @slots, Slot { key, spelled })
  @entries = proof_only(@entries.with_entry(key, spelled))
}

proof fn wraps_around(at: Size, size: Size) {
  require at < size, size & (size - 1) == 0
  claim (at + 1) & (size - 1) == if at + 1 == size { 0 } else { at + 1 } by bits
}
