// Numbers words in the order that they're met. All spellings with one normal form are one word.
import parallel
import ./key_table { KeyTable }
import ./keys { Key, folded, has_one_key, is_short, max_key_size, tells_apart }
import ./variants { Variants }
import ./words { Span, form_of, is_ascii, is_spelling, is_word, normal_form, spelling_at }

pub type WordId = u32

// A word, and whether it was spelled exactly as its normal form.
pub data Spelled { word: WordId, is_normal: Bool }

// The word has the spelling's normal form. If it's said to be spelled that way, it is.
pub spec fn is_spelled(spelled: Spelled, spelling: [u8], forms: [Text]) -> Bool {
  spelled.word < forms.size
    and forms[spelled.word].bytes == form_of(spelling)
    and (not spelled.is_normal or forms[spelled.word].bytes == spelling)
}

// An ASCII spelling is only in the table if it's a form.
spec fn is_filed(spelled: Spelled, spelling: [u8], forms: [Text]) -> Bool {
  if is_ascii(spelling) {
    spelled.word < forms.size and forms[spelled.word].bytes == spelling
  } else {
    is_spelled(spelled, spelling, forms)
  }
}

pub spec fn are_distinct(forms: [Text]) -> Bool {
  every j in 0..forms.size {
    every i in 0..j { forms[i] != forms[j] }
  }
}

pub type Lexicon {
  pub readonly forms: List<Text>,  // by WordId
  // The short ASCII forms, and the short spellings that aren't ASCII.
  table: KeyTable,
  other_forms: Map<Text, WordId>,
  long_spellings: Map<Text, Spelled>,
}
  // No word has two numbers.
  claim are_distinct(@forms)
  // Every form can be found.
  claim every form in @forms {
    if is_short(form.bytes) and is_ascii(form.bytes) {
      every key: Key {
        if key.spells(form.bytes) { @table.entries.get(key) is not none }
      }
    } else {
      @other_forms.has(form)
    }
  }
  // Whatever is found is right.
  claim every key: Key {
    every spelling: List<u8> {
      if key.spells(spelling) and @table.entries.get(key) is some(spelled) {
        is_filed(spelled, spelling, @forms)
      }
    }
  }
  claim every form, word in @other_forms { @forms.get(word) == form }
  claim every spelling, spelled in @long_spellings { is_spelled(spelled, spelling.bytes, @forms) }

pub fn Lexicon.new() -> Lexicon {
  claim result.forms.is_empty()

  Lexicon { forms: [], table: KeyTable(), other_forms: Map(), long_spellings: Map() }
}

fn key_of_form(form: Str) -> Key? {
  claim (result is not none) == (is_short(form.bytes) and is_ascii(form.bytes))
  claim if result is some(key) { key.spells(form.bytes) }

  if 1 <= form.size <= max_key_size and form.is_ascii() and not form.has(0) {
    Key(form, 0, form.size)
  } else {
    none
  }
}

pub fn Lexicon.find(self, form: Str) -> WordId? {
  claim match result {
    some(word) => @forms.get(word) == form
    none => every known in @forms { known != form }
  }

  key = key_of_form(form) else return @other_forms.get(form)
  @table.get(key)?.word
}

pub fn Lexicon.number(edit self, take form: Text) -> WordId {
  claim @forms.get(result) == form and (old @forms).is_prefix_of(@forms)

  if @find(form) is some(known) { return known }
  word = WordId(@forms.size)
  if key_of_form(form) is some(key) {
    proof has_one_key(key, form.bytes)
    @table.insert(key, Spelled { word, is_normal: true })
  } else {
    @other_forms[form] = word
  }

  @forms.push(form)
  word
}

// `numbers` gives each word of `from` its number in `to`.
pub spec fn translates(numbers: [WordId], from: [Text], to: [Text]) -> Bool {
  numbers.size == from.size and every word, form in from { to.get(numbers[word]) == form }
}

// Numbers another lexicon's forms. Most are known already, and those are found on all cores.
pub fn Lexicon.number_forms(edit self, forms: [Text]) -> List<WordId> {
  claim translates(result, forms, @forms) and (old @forms).is_prefix_of(@forms)

  known = parallel.map(forms, form => @find(form))
  var numbers = List<WordId>()
  for word, form in forms {
    invariant translates(numbers, forms[..word], @forms) and (old @forms).is_prefix_of(@forms)

    numbers.push(known[word] else @number(form))
  }

  numbers
}

// Numbers each form's head, which the text may never have used.
pub fn Lexicon.number_heads(edit self, variants: Variants) -> List<WordId> {
  claim translates(result, variants.heads_of(old @forms), @forms)

  var numbers = List<WordId>()
  for word in 0..@forms.size {
    invariant numbers.size == word and (old @forms).is_prefix_of(@forms)

    head = variants.head(@forms[word])
    numbers.push(if head == @forms[word] { WordId(word) } else { @number(head) })
  }

  numbers
}

fn Lexicon.number_slowly(edit self, spelling: Str) -> Spelled {
  proved require spelling.size > 0 and is_spelling(spelling.bytes)
  claim is_spelled(result, spelling.bytes, @forms) and (old @forms).is_prefix_of(@forms)

  is_long = spelling.size > max_key_size
  if is_long and @long_spellings.get(spelling) is some(known) { return known }

  form = normal_form(spelling)
  is_normal = form == spelling
  spelled = Spelled { word: @number(form), is_normal }
  if is_long {
    @long_spellings[spelling] = spelled
  } else if not spelling.is_ascii() {
    key = Key(spelling, 0, spelling.size)
    proof has_one_key(key, spelling.bytes)
    @table.insert(key, spelled)
  }

  spelled
}

// A rare word's slot isn't in the cache, so each is fetched this many words ahead.
const prefetch_distance = 32

// What a spelling is looked up by, and whether that's the spelling itself. A long one has no key.
spec fn is_keyed(key: Key, is_same: Bool, spelling: [u8]) -> Bool {
  if spelling.size > max_key_size {
    key.low == 0
  } else {
    key.spells(folded(spelling)) and (not is_same or folded(spelling) == spelling)
  }
}

// Numbers the words of `text` that are at `spans`.
pub fn Lexicon.number_all(edit self, text: Str, spans: [Span]) -> List<Spelled> {
  proved require every span in spans { is_word(text, span) }
  claim result.size == spans.size and (old @forms).is_prefix_of(@forms)
  claim every index, span in spans { is_spelled(result[index], spelling_at(text, span), @forms) }

  var keys = List.filled(spans.size, Key {})
  var found = List.filled(spans.size, Spelled { word: 0, is_normal: false })
  for index, span in spans {
    invariant keys.size == spans.size and found.size == spans.size
    invariant every i in 0..index {
      is_keyed(keys[i], found[i].is_normal, spelling_at(text, spans[i]))
    }

    invariant every i in index..spans.size { keys[i].low == 0 }

    size = span.end - span.start
    if size > max_key_size { continue }
    spelling = Key(text, span.start, size)
    key = spelling.folded(size, proof_only(spelling_at(text, span)))
    proof tells_apart(key, folded(spelling_at(text, span)), spelling, spelling_at(text, span))
    keys[index] = key
    found[index].is_normal = (key.low == spelling.low) & (key.high == spelling.high)
  }

  for index, key in keys {
    invariant found.size == spans.size and (old @forms).is_prefix_of(@forms)
    invariant every i in 0..index { is_spelled(found[i], spelling_at(text, spans[i]), @forms) }
    invariant every i in index..spans.size {
      is_keyed(keys[i], found[i].is_normal, spelling_at(text, spans[i]))
    }

    if keys.get(index + prefetch_distance) is some(ahead) { @table.prefetch(ahead) }
    spec spelling = spelling_at(text, spans[index])
    prove is_ascii(folded(spelling)) == is_ascii(spelling)
    found[index] = if @table.get(key) is some(known) {
      prove is_filed(known, folded(spelling), @forms)
      Spelled { word: known.word, is_normal: known.is_normal & found[index].is_normal }
    } else {
      @number_slowly(text[spans[index].start..spans[index].end])
    }
  }

  found
}
