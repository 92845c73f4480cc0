// All the texts of one period, as pages of numbered words.
import parallel
import ./counter { Counter, are_exact }
import ./lexicon { WordId, are_distinct, translates }
import ./page { Page }
import ./sentences { Layout, Splitter }
import ./words { Span, finds_only_words, forms_at, is_word, words_from }

// A file as it was read. Only proofs keep its text.
pub data Document { name: Text, text: Text }

// The normal form of every word in the documents, in order.
pub spec fn uses_in(documents: [Document]) -> [[u8]] {
  documents.flat_map(document => forms_at(document.text, words_from(document.text, 0)))
}

// Where a page's first sentence starts. `file` is an index, and `offset` is in bytes.
pub data Place { file: Size, offset: Size, line: Size }

const page_sentences = 64

// A word's count is exactly the number of its uses, and every use has a count.
spec fn are_on_pages(counts: [Size], pages: [Page]) -> Bool {
  uses = pages.flat_map(page => page.words())
  counts.sum() == uses.size
    and every word, count in counts { count == uses.count(used => used == word) }
}

// Some consecutive files of a period, with their own numbers for words. Several can be read at
// once.
pub type Volume {
  pub readonly documents: ProofOnly<List<Document>> = proof_only([]),
  files: List<Text> = [],
  pages: List<Page> = [],
  places: List<Place> = [],
  counter: Counter,
}
  claim @counter.uses == uses_in(@documents)
  tested claim are_on_pages(@counter.counts, @pages)

pub fn Volume.new() -> Volume {
  claim result.documents.is_empty()

  Volume { counter: Counter() }
}

// The sentences that will make the next page, and their words.
type Draft { sentences: List<Span> = [], sizes: List<u8> = [], spans: List<Span> = [] }

// Counts the draft's words and empties it. `place` is moved on from the file's previous page.
fn Draft.finish(edit self, text: Str, edit counter: Counter, edit place: Place) -> Page {
  proved require every span in @spans { is_word(text, span) }
  claim @spans.is_empty() and counter.uses == old counter.uses + forms_at(text, old @spans)

  start = @sentences[0].start
  place.line += text[place.offset..start].count("\n")
  place.offset = start
  page = Page(text, @sentences, @sizes, @spans, counter.add(text, @spans))
  @sentences.clear()
  @sizes.clear()
  @spans.clear()
  page
}

pub fn Volume.add(edit self, name: Str, text: Str, layout: Layout) {
  claim @documents == old @documents + [Document { name, text }]

  var draft = Draft {}, place = Place { file: @files.size, offset: 0, line: 1 }
  var splitter = Splitter(text, layout), spans = List<Span>()
  proof finds_only_words(text, 0)
  while splitter.next(edit spans) is some(sentence) {
    invariant every span in draft.spans + splitter.remaining() { is_word(text, span) }
    invariant @counter.uses + forms_at(text, draft.spans + splitter.remaining())
      == old @counter.uses + forms_at(text, words_from(text, 0))
    invariant splitter.remaining().size > 0 or draft.spans.is_empty()

    draft.sentences.push(sentence)
    draft.sizes.push(u8(spans.size))
    draft.spans.extend(spans)
    if draft.sentences.size == page_sentences or splitter.is_finished() {
      @pages.push(draft.finish(text, edit @counter, edit place))
      @places.push(place)
    }
  }

  @files.push(name)
  @documents = proof_only(@documents + [Document { name, text }])
}

// Each period numbers its own words, commonest first.
pub type Period {
  pub readonly documents: ProofOnly<List<Document>>,
  pub readonly files: List<Text>,
  pub readonly pages: List<Page>,
  pub readonly places: List<Place>,   // for each page
  pub readonly starts: List<Size>,    // the words before each page, and last the words in all
  pub readonly forms: List<Text>,     // by WordId
  pub readonly counts: List<Size>,    // by WordId
  pub readonly debuts: List<WordId>,  // the words in the order of their first uses
}
  // Each word has one count, which is exactly the number of its uses in the files.
  claim are_exact(@forms, @counts, uses_in(@documents))
  claim is_commonest_first(@counts)
  tested claim are_on_pages(@counts, @pages)

spec fn is_commonest_first(counts: [Size]) -> Bool {
  every j in 0..counts.size {
    every i in 0..j { counts[i] >= counts[j] }
  }
}

// Counts all the volumes' words together. `numbers` says what each volume's are numbered there.
fn merge_counters(volumes: [Volume]) -> (Counter, List<List<WordId>>) {
  require volumes.size > 0
  claim result.0.uses == uses_in(volumes.flat_map(volume => volume.documents))
  claim result.1.size == volumes.size
  claim every index, volume in volumes {
    translates(result.1[index], volume.counter.lexicon.forms, result.0.lexicon.forms)
  }

  var merged = copy volumes[0].counter
  var numbers: List<List<WordId>> = [List.filled_by(merged.counts.size, word => WordId(word))]
  for index in 1..volumes.size {
    invariant merged.uses == uses_in(volumes[..index].flat_map(volume => volume.documents))
    invariant numbers.size == index
    invariant every i in 0..index {
      translates(numbers[i], volumes[i].counter.lexicon.forms, merged.lexicon.forms)
    }

    numbers.push(merged.merge(volumes[index].counter))
  }

  (merged, numbers)
}

// The words again, commonest first, and each one's new number.
data Ordered { forms: List<Text>, counts: List<Size>, numbers: List<WordId> }

fn order_by_count(counter: Counter) -> Ordered {
  claim are_exact(result.forms, result.counts, counter.uses) and is_commonest_first(result.counts)
  claim translates(result.numbers, counter.lexicon.forms, result.forms)

  (forms, counts) = (counter.lexicon.forms[..], counter.counts[..])
  var order = List.filled_by(counts.size, word => WordId(word))
  spec unsorted = order
  order.sort_by_int(word => -counts[word])
  prove order.all_distinct(word => word)
  prove every word in order { word < counts.size }
  prove every word in 0..counts.size {
    any rank in 0..order.size { order[rank] == word }
  } by {
    prove order.has(unsorted[word])
  }

  var numbers = List.filled(order.size, WordId(0))
  for rank, word in order {
    invariant numbers.size == order.size
      and every earlier in 0..rank { numbers[order[earlier]] == earlier }

    numbers[word] = WordId(rank)
  }

  prove every word in 0..counts.size { order.get(numbers[word]) == WordId(word) }
  Ordered {
    forms: parallel.map(order, word => forms[word]),
    counts: order.map(word => counts[word]),
    numbers,
  }
}

pub fn Period.new(take volumes: List<Volume>) -> Period {
  require volumes.size > 0
  claim result.documents == volumes.flat_map(volume => volume.documents)

  spec documents = volumes.flat_map(volume => volume.documents)
  (counter, numbers) = merge_counters(volumes)
  Ordered { forms, counts, numbers: debuts } = order_by_count(counter)
  var files = List<Text>(), pages = List<Page>(), places = List<Place>()
  for index, volume in take volumes {
    ranks = numbers[index].map(word => debuts[word])
    var own_pages = take volume.pages
    own_pages.parallel_each((_, edit page) => page.renumber(ranks))
    for place in volume.places {
      places.push(Place { ..place, file: files.size + place.file })
    }

    pages.append(own_pages)
    files.extend(volume.files)
  }

  var starts: List<Size> = [0]
  for index, page in pages { starts.push(starts[index] + page.codes.size) }
  Period { documents: proof_only(documents), files, pages, places, starts, forms, counts, debuts }
}

// How many words the period has.
pub fn Period.size(self) -> Size { @starts[@starts.size - 1] }

// How many different words have at least `min_count` uses. They have the lowest numbers.
pub fn Period.common_count(self, min_count: Int) -> Size {
  claim result <= @counts.size
  claim every word, count in @counts { (word < result) == (count >= min_count) }

  @counts.partition_point(count => count >= min_count)
}

// This searches all the words, so it's for looking up a few.
pub fn Period.count(self, word: Str) -> Size {
  claim result == uses_in(@documents).count_of(word.bytes)

  if @forms.find(word) is some(id) { @counts[id] } else { 0 }
}
