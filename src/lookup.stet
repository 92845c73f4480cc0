// A word that's asked for by name, and why it may not be ranked.
import ./period { Period }
import ./variants { Variants }
import ./vocabulary { Both, MinCount, count_uses, is_eligible, is_enough, is_ignored }
import ./words { is_one_word, normal_form }

pub data Lookup { typed: Text, head: Text }

pub fn Lookup.new(typed: Str, variants: Variants) -> Lookup {
  Lookup { typed, head: variants.head(normal_form(typed)) }
}

pub data IsIgnored { word: Text }
pub data NotOneWord { typed: Text }
pub data TooRare { word: Text, counts: Both<Size> }

pub fn Lookup.require_ranked(self, periods: Both<Period>, min_count: MinCount) {
  claim succeeds == is_eligible(@head, periods, min_count)

  if is_ignored(@head, periods) { fail IsIgnored { word: @head } }
  counts = count_uses(periods, @head)

  // This needs the counts, since what isn't one word may still have a word's normal form.
  is_unused = counts.earlier == 0 and counts.later == 0
  if is_unused and not is_one_word(@typed) { fail NotOneWord { typed: @typed } }
  if not is_enough(counts, min_count) { fail TooRare { word: @head, counts } }
}
