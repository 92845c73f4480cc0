// Numbers words and counts their uses.
import ./lexicon { Lexicon, Spelled, WordId, are_distinct, is_spelled, translates }
import ./variants { Variants }
import ./words { Span, forms_at, is_word, spelling_at }

// `uses` has the normal form of each use of a word. Every word that's used has one count, which is
// exactly the number of its uses.
pub spec fn are_exact(forms: [Text], counts: [Size], uses: [[u8]]) -> Bool {
  counts.size == forms.size
    and are_distinct(forms)
    and (every word, form in forms { counts[word] == uses.count_of(form.bytes) })
    and every use in uses {
      any form in forms { form.bytes == use }
    }
}

pub type Counter {
  pub readonly lexicon: Lexicon,
  pub readonly counts: List<Size> = [],  // by WordId
  pub readonly uses: ProofOnly<List<List<u8>>> = proof_only([]),
}
  claim are_exact(@lexicon.forms, @counts, @uses)

pub fn Counter.new() -> Counter {
  claim result.uses.is_empty()

  Counter { lexicon: Lexicon() }
}

// Counts the words of `text` that are at `spans`, and returns their numbers.
pub fn Counter.add(edit self, text: Str, spans: [Span]) -> List<Spelled> {
  proved require every span in spans { is_word(text, span) }
  claim @uses == old @uses + forms_at(text, spans)
  claim result.size == spans.size and (old @lexicon.forms).is_prefix_of(@lexicon.forms)
  claim every index, span in spans {
    is_spelled(result[index], spelling_at(text, span), @lexicon.forms)
  }

  words = @lexicon.number_all(text, spans)
  @counts.grow_to(@lexicon.forms.size, 0)
  proof new_words_are_unused(old @lexicon.forms, old @counts, @uses, @lexicon.forms, @counts)
  for index, spelled in words {
    invariant @uses == old @uses + forms_at(text, spans)[..index]

    // The counts are exact after each word.
    invariant are_exact(@lexicon.forms, @counts, @uses)

    @counts.prefetch(words[min(index + 32, words.size - 1)].word)
    @counts[spelled.word] += 1
    @uses = proof_only(@uses + [@lexicon.forms[spelled.word].bytes])
  }

  words
}

// Adds another counter's words and their counts. Returns what those words are numbered here.
pub fn Counter.join(edit self, other: Counter) -> List<WordId> {
  claim @uses == old @uses + other.uses and (old @lexicon.forms).is_prefix_of(@lexicon.forms)
  claim translates(result, other.lexicon.forms, @lexicon.forms)

  numbers = @lexicon.number_forms(other.lexicon.forms)
  @counts.grow_to(@lexicon.forms.size, 0)
  proof new_words_are_unused(old @lexicon.forms, old @counts, @uses, @lexicon.forms, @counts)
  spec forms = @lexicon.forms
  spec before = @counts
  for word, count in other.counts {
    invariant every id, form in forms {
      @counts[id]
        == before[id]
          + if other.lexicon.forms[..word].has(form) { other.uses.count_of(form.bytes) } else { 0 }
    }

    @counts[numbers[word]] += count
  }

  prove every form in forms {
    other.lexicon.forms.has(form) or other.uses.count_of(form.bytes) == 0
  }

  @uses = proof_only(@uses + other.uses)
  numbers
}

// Moves each variant's uses to its head. Returns each form's head, by number.
pub fn Counter.merge_variants(edit self, variants: Variants) -> List<WordId> {
  claim @uses == variants.words_of(old @uses)
  claim translates(result, variants.heads_of(old @lexicon.forms), @lexicon.forms)

  heads = @lexicon.number_heads(variants)
  var counts = List<Size>.filled(@lexicon.forms.size, 0)
  spec forms = old @lexicon.forms
  for word, head in heads {
    invariant every id, form in @lexicon.forms {
      counts[id] == uses_among(@uses, forms[..word], form, variants)
    }

    prove every form in @lexicon.forms {
      uses_among(@uses, forms[..word + 1], form, variants)
        == uses_among(@uses, forms[..word], form, variants)
          + if variants.word_of(forms[word]) == form.bytes { @counts[word] } else { 0 }
    } by {
      adds_form(@uses, forms, word, form, variants)
    }

    counts[head] += @counts[word]
  }

  prove every form in @lexicon.forms {
    uses_among(@uses, forms, form, variants) == variants.words_of(@uses).count_of(form.bytes)
  }

  @counts = counts
  @uses = proof_only(variants.words_of(@uses))
  heads
}

proof fn new_words_are_unused(
  forms: [Text],
  counts: [Size],
  uses: [[u8]],
  more_forms: [Text],
  more_counts: [Size],
) {
  require are_exact(forms, counts, uses), forms.is_prefix_of(more_forms), are_distinct(more_forms)
  require more_counts.size == more_forms.size
  require every word, count in more_counts { count == (counts.get(word) else 0) }
  claim are_exact(more_forms, more_counts, uses)
}

// How many of a word's uses have one of these forms.
pub spec fn uses_among(uses: [[u8]], forms: [Text], word: [u8], variants: Variants) -> Int {
  uses.count(use => variants.word_of(use) == word and any form in forms { form.bytes == use })
}

pub proof fn adds_form(uses: [[u8]], forms: [Text], at: Int, word: [u8], variants: Variants) {
  require 0 <= at < forms.size, are_distinct(forms)
  decreases uses.size
  claim uses_among(uses, forms[..at + 1], word, variants)
    == uses_among(uses, forms[..at], word, variants)
      + if variants.word_of(forms[at]) == word { uses.count_of(forms[at].bytes) } else { 0 }

  if uses.size > 0 { adds_form(uses[..uses.size - 1], forms, at, word, variants) }
}

pub proof fn has_all_forms(uses: [[u8]], forms: [Text], word: [u8], variants: Variants) {
  require every use in uses {
    if variants.word_of(use) == word {
      any form in forms { form.bytes == use }
    }
  }

  decreases uses.size
  claim uses_among(uses, forms, word, variants) == variants.words_of(uses).count_of(word)

  if uses.size > 0 { has_all_forms(uses[..uses.size - 1], forms, word, variants) }
}
