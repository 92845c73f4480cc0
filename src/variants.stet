// Which forms count as one word.
import ./word_list { Line }
import ./words { Span, form_of, spelling_at }

pub type Variants { heads: Map<List<u8>, Text> }  // for every form that's merged, heads included
  // Chains have been followed to their end.
  claim every _, head in @heads { @heads.get(head.bytes) == head }

pub fn Variants.new() -> Variants { Variants { heads: Map() } }

// The word that a normal form counts as.
pub spec fn Variants.word_of(self, form: [u8]) -> [u8] {
  if @heads.get(form) is some(head) { head.bytes } else { form }
}

pub spec fn Variants.word_at(self, text: [u8], span: Span) -> [u8] {
  @word_of(form_of(spelling_at(text, span)))
}

pub spec fn Variants.words_of(self, uses: [[u8]]) -> [[u8]] { uses.map(form => @word_of(form)) }

// `words_of`, for a lexicon's forms.
pub spec fn Variants.heads_of(self, forms: [Text]) -> [Text] {
  claim result.size == forms.size and every at, form in forms { result[at].bytes == @word_of(form) }

  forms.map(form => @heads.get(form) else form)
}

pub fn Variants.head(self, form: Str) -> Str {
  claim result.bytes == @word_of(form) and @word_of(result) == result.bytes

  if @heads.get(form) is some(head) { head } else { form }
}

// Whether the form is a variant, or has one.
pub fn Variants.has(self, form: Str) -> Bool { @heads.has(form) }

// Why some lines don't give each form one head.
pub type Conflict = two_heads(word: Text, first: Text, second: Text) | circle(word: Text)

// The words that each variant is listed under.
type Links = Map<Text, List<Text>>

spec fn is_linked(links: Links, variant: Text, head: Text) -> Bool {
  links.get(variant) is some(above) and above.has(head)
}

// Some line lists the word under another.
pub spec fn is_variant(word: Text, lines: [Line]) -> Bool {
  any line in lines { line.has(word) and line[0] != word }
}

fn links_of(lines: [Line]) -> Links {
  claim every line in lines {
    every form in line { form == line[0] or is_linked(result, form, line[0]) }
  }

  claim every word, _ in result { is_variant(word, lines) }

  var links = Links()
  for index, line in lines {
    invariant every word, _ in links { is_variant(word, lines) }
    invariant every done in lines[..index] {
      every form in done { form == done[0] or is_linked(links, form, done[0]) }
    }

    for at, variant in line {
      invariant every word, _ in links { is_variant(word, lines) }
      invariant every done in lines[..index] {
        every form in done { form == done[0] or is_linked(links, form, done[0]) }
      }

      invariant every form in line[..at] { form == line[0] or is_linked(links, form, line[0]) }

      if variant != line[0] { links.get_or_insert(variant, []).push(line[0]) }
    }
  }

  links
}

// Each form so far has the head of all that it's listed under, or is a head if there are none.
spec fn Variants.follows(self, links: Links) -> Bool {
  every word: Text {
    if @heads.get(word.bytes) is some(head) {
      (links.has(word) or head == word) and every other: Text {
        if is_linked(links, word, other) { @heads.get(other.bytes) == head and head != word }
      }
    }
  }
}

// Each line has a head and then its variants.
pub fn resolve(lines: [Line]) -> Variants {
  // All the forms on a line count as one word, and none of its variants is that word.
  claim if succeeds {
    every line in lines {
      every form in line {
        result.word_of(form) == result.word_of(line[0])
          and (form == line[0] or result.word_of(form) != form.bytes)
      }
    }
  }

  // No other form is merged into anything.
  claim if succeeds {
    every form: Text {
      is_variant(form, lines) or result.word_of(form) == form.bytes
    }
  }

  links = links_of(lines)
  var variants = Variants()

  // A chain may be too long for recursion. A word stays on this stack while those that it's listed
  // under are settled, so meeting it again in that time closes a circle.
  var waiting = links.keys(), met = Set<Text>()
  while waiting.pop() is some(word) {
    invariant variants.follows(links)
    invariant every variant, _ in links {
      variants.heads.has(variant.bytes) or waiting.has(variant)
    }

    if variants.has(word) { continue }
    above = links.get(word) else []
    unsettled = above.filter(other => not variants.has(other))
    if unsettled.is_empty() {
      variants.settle(word, above)
    } else {
      if not met.add(word) { fail Conflict.circle(word) }
      waiting.push(word)
      waiting.append(unsettled)
    }
  }

  variants
}

// Gives `word` the head of the words that it's listed under. With none, it's a head itself.
fn Variants.settle(edit self, word: Str, above: [Text]) {
  proved require not @has(word) and every other in above { @has(other) }
  claim fails
    or @heads.get(word.bytes) is some(head)
      and (above.size > 0 or head == word)
      and every other in above { @heads.get(other.bytes) == head and head != word }
  claim every other: Text {
    other == word or @heads.get(other.bytes) == (old @heads).get(other.bytes)
  }

  head: Text = if above.first() is some(first) { @head(first) } else { word }
  for other in above {
    if @head(other) != head { fail Conflict.two_heads(word, head, @head(other)) }
  }

  @heads[word.bytes] = head
}
