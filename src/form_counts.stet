// How a merged word's uses are divided among its forms.
import ./counter { Counter, adds_form, has_all_forms, uses_among }
import ./variants { Variants }

pub data FormCount { form: Text, count: Size }

// The list has each form of the word that's among the `uses`, once, with its exact count.
pub spec fn are_forms_of(list: [FormCount], word: [u8], uses: [[u8]], variants: Variants) -> Bool {
  list.all_distinct(each => each.form)
    and (every each in list {
      variants.word_of(each.form) == word
        and 0 < each.count
        and each.count == uses.count_of(each.form.bytes)
    })
    and every use in uses {
      if variants.word_of(use) == word {
        any each in list { each.form.bytes == use }
      }
    }
}

pub type FormTable {
  by_head: Map<Text, List<FormCount>>,  // only for the words that have variants
  pub readonly uses: ProofOnly<List<List<u8>>>,
  pub readonly variants: ProofOnly<Variants>,
}
  claim every head, list in @by_head { are_forms_of(list, head, @uses, @variants) }
  claim every use in @uses {
    @variants.word_of(use) == use
      or any head, _ in @by_head { head.bytes == @variants.word_of(use) }
  }

// The counter's variants mustn't have been merged yet.
pub fn FormTable.new(counter: Counter, variants: Variants) -> FormTable {
  claim result.uses == counter.uses and identical(result.variants, variants)

  var by_head = Map<Text, List<FormCount>>()
  for id, form in counter.lexicon.forms {
    invariant every head, list in by_head {
      variants.has(head) and list.all_distinct(each => each.form) and every each in list {
        counter.lexicon.forms[..id].has(each.form)
          and variants.word_of(each.form) == head.bytes
          and 0 < each.count
          and each.count == counter.uses.count_of(each.form.bytes)
      }
    }

    invariant every at, done in counter.lexicon.forms[..id] {
      if counter.counts[at] > 0 and variants.has(done) {
        by_head.get(variants.heads_of(counter.lexicon.forms)[at]) is some(list)
          and any each in list { each.form == done }
      }
    }

    count = counter.counts[id]
    if count > 0 and variants.has(form) {
      by_head.get_or_insert(variants.head(form), []).push(FormCount { form, count })
    }
  }

  FormTable { by_head, uses: proof_only(counter.uses), variants: proof_only(variants) }
}

// The forms of a word that has `count` uses in all, commonest first and then by spelling.
pub fn FormTable.get(self, word: Str, count: Size) -> List<FormCount> {
  proved require count > 0 and count == @variants.words_of(@uses).count_of(word.bytes)
  claim are_forms_of(result, word, @uses, @variants) and result.sum(each => each.count) == count

  list = @by_head.get(word) else return [FormCount { form: word, count }]
  proof forms_add_up(list, word, @uses, @variants, list.size)
  proof has_all_forms(@uses, list.map(each => each.form), word, @variants)
  list.sorted_by(each => (-each.count, each.form[..]))
}

proof fn forms_add_up(list: [FormCount], word: [u8], uses: [[u8]], variants: Variants, end: Int) {
  require are_forms_of(list, word, uses, variants), 0 <= end <= list.size
  decreases end
  claim list[..end].sum(each => each.count)
    == uses_among(uses, list.map(each => each.form)[..end], word, variants)

  if end > 0 {
    forms_add_up(list, word, uses, variants, end - 1)

    // The last form adds just its own uses.
    adds_form(uses, list.map(each => each.form), end - 1, word, variants)
  }
}
