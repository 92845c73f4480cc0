// Numbers words in the order that they're met. All spellings with one normal form are one word.
import ./words { Span, normal_form }

pub type WordId = u32

const max_key_size = 16

// The bytes of a short spelling, padded with zeros. No word has a zero byte, or is empty.
type Key { low: u64 = 0, high: u64 = 0 }

fn low_bytes(count: Int) -> u64 {
  if count >= 8 { u64.max_value() } else { (u64(1) << (8 * max(count, 0))) - 1 }
}

const key_masks: List<Key> =
  List.filled_by(max_key_size + 1, size => Key { low: low_bytes(size), high: low_bytes(size - 8) })

inline fn Key.new(text: [u8], start: Size, size: Size) -> Key {
  mask = key_masks[size]
  (low, high) = if start + max_key_size <= text.size {
    (text.load_le64(start), text.load_le64(start + 8))
  } else {
    (text[start..].load_le64_padded(), text[min(start + 8, text.size)..].load_le64_padded())
  }

  Key { low: low & mask.low, high: high & mask.high }
}

// Puts an ASCII word in lower case. Its digits and apostrophes already have the bit that's set.
inline fn Key.folded(self, size: Size) -> Key {
  if (@low | @high) & 0x8080_8080_8080_8080 != 0 { return self }
  (mask, case_bits) = (key_masks[size], u64(0x2020_2020_2020_2020))
  Key { low: @low | (mask.low & case_bits), high: @high | (mask.high & case_bits) }
}

// A word, and whether it was spelled exactly as its normal form.
pub data Spelled { word: WordId, is_normal: Bool }

type Slot { key: Key = Key {}, spelled: Spelled = Spelled { word: 0, is_normal: false } }

pub type Lexicon {
  pub readonly forms: List<Text>,  // by WordId
  // A hash table of the short ASCII forms, and the short spellings that aren't ASCII.
  slots: List<Slot>,
  used: Size,
  other_forms: Map<Text, WordId>,
  long_spellings: Map<Text, Spelled>,
}

pub fn Lexicon.new() -> Lexicon {
  Lexicon {
    forms: [],
    slots: List.filled(64, Slot {}),
    used: 0,
    other_forms: Map(),
    long_spellings: Map(),
  }
}

inline fn Lexicon.home(self, key: Key) -> Size {
  mixed = key.low ^ (key.high *% 0xc2b2_ae3d_27d4_eb4f)
  Int(((mixed ^ (mixed >> 29)) *% 0x9e37_79b9_7f4a_7c15).mul_high(u64(@slots.size)))
}

// The slot that has the key, or else the empty one that it would go in.
inline fn Lexicon.place(self, key: Key) -> Size {
  var at = @home(key)
  while @slots[at].key != key and @slots[at].key.low != 0 { at = (at + 1) & (@slots.size - 1) }
  at
}

fn Lexicon.insert(edit self, key: Key, spelled: Spelled) {
  @used += 1
  if 8 * @used > 5 * @slots.size {
    larger = List.filled(2 * @slots.size, Slot {})
    for slot in replace(edit @slots, larger) {
      if slot.key.low != 0 { @slots[@place(slot.key)] = slot }
    }
  }

  @slots[@place(key)] = Slot { key, spelled }
}

fn key_of_form(form: Str) -> Key? {
  if 1 <= form.size <= max_key_size and form.is_ascii() and not form.has(0) {
    Key(form, 0, form.size)
  } else {
    none
  }
}

pub fn Lexicon.find(self, form: Str) -> WordId? {
  key = key_of_form(form) else return @other_forms.get(form)
  slot = @slots[@place(key)]
  if slot.key == key { slot.spelled.word } else { none }
}

pub fn Lexicon.number(edit self, take form: Text) -> WordId {
  if @find(form) is some(known) { return known }
  word = WordId(@forms.size)
  if key_of_form(form) is some(key) {
    @insert(key, Spelled { word, is_normal: true })
  } else {
    @other_forms[form] = word
  }

  @forms.push(form)
  word
}

fn Lexicon.number_slowly(edit self, spelling: Str) -> Spelled {
  is_long = spelling.size > max_key_size
  if is_long and @long_spellings.get(spelling) is some(known) { return known }

  form = normal_form(spelling)
  is_normal = form == spelling
  spelled = Spelled { word: @number(form), is_normal }
  if is_long {
    @long_spellings[spelling] = spelled
  } else if not spelling.is_ascii() {
    @insert(Key(spelling, 0, spelling.size), spelled)
  }

  spelled
}

// A rare word's slot isn't in the cache, so each is fetched this many words ahead.
const prefetch_distance = 32

// Numbers the words of `text` that are at `spans`.
pub fn Lexicon.number_all(edit self, text: Str, spans: [Span]) -> List<Spelled> {
  var keys = List.filled(spans.size, Key {})
  var found = List.filled(spans.size, Spelled { word: 0, is_normal: false })
  for index, span in spans {
    size = span.end - span.start
    if size > max_key_size { continue }
    spelling = Key(text, span.start, size)
    key = spelling.folded(size)
    keys[index] = key
    found[index].is_normal = (key.low == spelling.low) & (key.high == spelling.high)
  }

  for index, key in keys {
    if keys.get(index + prefetch_distance) is some(ahead) { @slots.prefetch(@home(ahead)) }
    slot = @slots[@place(key)]
    found[index] = if slot.key.low != 0 {
      Spelled {
        word: slot.spelled.word,
        is_normal: slot.spelled.is_normal & found[index].is_normal,
      }
    } else {
      @number_slowly(text[spans[index].start..spans[index].end])
    }
  }

  found
}
