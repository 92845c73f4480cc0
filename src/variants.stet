// Which forms count as one word.
import ./word_list { Line }
import ./words { Span, form_of, spelling_at }

pub type Variants { heads: Map<List<u8>, Text> }  // for every form that's merged, heads included
  // Chains have been followed to their end.
  claim every _, head in @heads { @heads.get(head.bytes) == head }

pub fn Variants.new() -> Variants { Variants { heads: Map() } }

// The word that a normal form counts as.
pub spec fn Variants.word_of(self, form: [u8]) -> [u8] {
  if @heads.get(form) is some(head) { head.bytes } else { form }
}

pub spec fn Variants.word_at(self, text: [u8], span: Span) -> [u8] {
  @word_of(form_of(spelling_at(text, span)))
}

pub spec fn Variants.words_of(self, uses: [[u8]]) -> [[u8]] { uses.map(form => @word_of(form)) }

// `words_of`, for a lexicon's forms.
pub spec fn Variants.heads_of(self, forms: [Text]) -> [Text] {
  claim result.size == forms.size and every at, form in forms { result[at].bytes == @word_of(form) }

  forms.map(form => @heads.get(form) else form)
}

pub fn Variants.head(self, form: Str) -> Str {
  claim result.bytes == @word_of(form) and @word_of(result) == result.bytes

  if @heads.get(form) is some(head) { head } else { form }
}

// Whether the form is a variant, or has one.
pub fn Variants.has(self, form: Str) -> Bool { @heads.has(form) }

// Why some lines don't give each form one head.
pub type Conflict = two_heads(word: Text, first: Text, second: Text) | circle(word: Text)

// The words that each variant is listed under.
type Links = Map<Text, List<Text>>

fn links_of(lines: [Line]) -> Links {
  var links = Links()
  for line in lines {
    for variant in line {
      if variant != line[0] { links.get_or_insert(variant, []).push(line[0]) }
    }
  }

  links
}

// Each line has a head and then its variants.
pub fn resolve(lines: [Line]) -> Variants {
  links = links_of(lines)
  var variants = Variants()

  // A chain may be too long for recursion. A word stays on this stack while those that it's listed
  // under are settled, so meeting it again in that time closes a circle.
  var waiting = links.keys(), met = Set<Text>()
  while waiting.pop() is some(word) {
    if variants.has(word) { continue }
    above = links.get(word) else []
    unsettled = above.filter(other => not variants.has(other))
    if unsettled.is_empty() {
      variants.settle(word, above)
    } else {
      if not met.add(word) { fail Conflict.circle(word) }
      waiting.push(word)
      waiting.append(unsettled)
    }
  }

  variants
}

// Gives `word` the head of the words that it's listed under. With none, it's a head itself.
fn Variants.settle(edit self, word: Str, above: [Text]) {
  head: Text = if above.first() is some(first) { @head(first) } else { word }
  for other in above {
    if @head(other) != head { fail Conflict.two_heads(word, head, @head(other)) }
  }

  @heads[word.bytes] = head
}
