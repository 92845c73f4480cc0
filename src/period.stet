// All the texts of one period, as pages of numbered words.
import parallel
import ./counter { Counter, are_exact }
import ./form_counts { FormTable }
import ./ignored { Ignored }
import ./lexicon { Spelled, WordId, are_distinct, translates }
import ./line_breaks { Numbering, breaks_add_up, count_line_breaks, line_at }
import ./page { Origin, Page, words_before }
import ./sentences { Layout, Splitter }
import ./variants { Variants }
import ./words { Span, finds_only_words, forms_at, is_word, reads_as, words_from }

// A file as it was read. Only proofs keep its text.
pub data Document { name: Text, text: Text }

// The normal form of every word in the documents, in order.
pub spec fn uses_in(documents: [Document]) -> [[u8]] {
  documents.flat_map(document => forms_at(document.text, words_from(document.text, 0)))
}

// Where a page's first sentence starts. `file` is an index, and `offset` is in bytes.
pub data Place { file: Size, offset: Size, line: Size, numbering: Numbering }

const page_sentences = 64

spec fn is_place_in(place: Place, text: Str) -> Bool {
  place.offset <= text.size
    and place.line == line_at(text, place.offset)
    and place.numbering == Numbering(text)
}

// The page was made from the file that its place names, and starts where that says.
pub spec fn is_placed(origin: Origin, place: Place, documents: [Document]) -> Bool {
  place.file < documents.size
    and documents[place.file].text == origin.text
    and is_place_in(place, origin.text)
    and place.offset == origin.start()
}

spec fn are_placed(pages: [Page], places: [Place], documents: [Document]) -> Bool {
  places.size == pages.size
    and every index, page in pages { is_placed(page.origin, places[index], documents) }
}

spec fn are_numbered_by(pages: [Page], heads: [Text], variants: Variants) -> Bool {
  every page in pages {
    page.is_numbered_by(heads) and identical(page.origin.variants, variants)
  }
}

// The normal form of every word on the pages, in order.
spec fn uses_on(pages: [Page]) -> [[u8]] {
  pages.flat_map(page => forms_at(page.origin.text, page.origin.spans))
}

spec fn documents_in(volumes: [Volume]) -> [Document] {
  volumes.flat_map(volume => volume.documents)
}

// Some consecutive files of a period, with their own numbers for forms, which aren't merged yet.
// Several can be read at once.
pub type Volume {
  pub readonly documents: ProofOnly<List<Document>> = proof_only([]),
  pub readonly variants: ProofOnly<Variants>,
  files: List<Text> = [],
  pages: List<Page> = [],
  places: List<Place> = [],
  counter: Counter,
  is_head: List<Bool> = [],  // by WordId
}
  claim marks_heads(@is_head, @counter.lexicon.forms, @variants)
  claim @counter.uses == uses_in(@documents)
  claim uses_on(@pages) == @counter.uses
    and are_numbered_by(@pages, @variants.heads_of(@counter.lexicon.forms), @variants)
  claim @files == @documents.map(document => document.name)
    and are_placed(@pages, @places, @documents)

pub fn Volume.new(variants: Variants) -> Volume {
  claim result.documents.is_empty() and identical(result.variants, variants)

  Volume { variants: proof_only(variants), counter: Counter() }
}

spec fn marks_heads(is_head: [Bool], forms: [Text], variants: Variants) -> Bool {
  is_head.size == forms.size
    and every word, form in forms { is_head[word] == (variants.word_of(form) == form.bytes) }
}

fn mark_new_heads(edit is_head: List<Bool>, forms: [Text], variants: Variants) {
  proved require is_head.size <= forms.size
    and marks_heads(is_head, forms[..is_head.size], variants)
  claim marks_heads(is_head, forms, variants)

  for form in forms[is_head.size..] { is_head.push(variants.head(form) == form) }
}

// The sentences that will make the next page, and their words.
type Draft { sentences: List<Span> = [], sizes: List<u8> = [], spans: List<Span> = [] }

spec fn Draft.origin(self, text: Str, variants: Variants) -> Origin {
  Origin { text, sentences: @sentences, sizes: @sizes, spans: @spans, variants }
}

fn Draft.add(edit self, sentence: Span, spans: [Span], text: Str, variants: ProofOnly<Variants>) {
  proved require @origin(text, variants).is_divided()
  proved require every span in spans { sentence.has(span) and words_from(text, 0).has(span) }
  proved require reads_as(text, sentence, spans)
  claim @origin(text, variants).is_divided() and @spans == old @spans + spans

  spec before = @origin(text, variants)
  @sentences.push(sentence)
  @sizes.push(u8(spans.size))
  @spans.extend(spans)
  spec after = @origin(text, variants)
  prove after.words_of(before.sizes.size) == spans
  prove every index in 0..before.sizes.size { after.words_of(index) == before.words_of(index) }
}

// Counts the draft's words and empties it. `place` is moved on from the file's previous page.
fn Draft.finish(
  edit self,
  text: Str,
  variants: Variants,
  edit counter: Counter,
  edit is_head: List<Bool>,
  edit place: Place,
) -> Page {
  proved require @origin(text, variants).is_divided()
  proved require is_place_in(place, text)
  proved require marks_heads(is_head, counter.lexicon.forms, variants)
  claim marks_heads(is_head, counter.lexicon.forms, variants)
  claim @origin(text, variants).is_divided()
  claim @spans.is_empty() and counter.uses == old counter.uses + forms_at(text, old @spans)
  claim (old counter.lexicon.forms).is_prefix_of(counter.lexicon.forms)
  claim result.is_numbered_by(variants.heads_of(counter.lexicon.forms))
  claim identical(result.origin, (old self).origin(text, variants))
  claim place.file == old place.file
    and is_place_in(place, text)
    and place.offset == result.origin.start()

  start = @sentences[0].start
  passed = text[place.offset..start]
  proof breaks_add_up(text.bytes[..place.offset], passed, place.numbering)
  place.line += count_line_breaks(passed, place.numbering)
  place.offset = start
  proof finds_only_words(text, 0)
  words = counter.add(text, @spans)
  mark_new_heads(edit is_head, counter.lexicon.forms, variants)
  page = Page(text, @sentences, @sizes, @spans, words, is_head, proof_only(variants))
  @sentences.clear()
  @sizes.clear()
  @spans.clear()
  page
}

pub fn Volume.add(edit self, name: Str, text: Str, layout: Layout, variants: Variants) {
  proved require identical(variants, @variants)
  claim identical(@variants, variants)
  claim @documents == old @documents + [Document { name, text }]

  spec documents = @documents + [Document { name, text }]
  var draft = Draft {}
  var place = Place { file: @files.size, offset: 0, line: 1, numbering: Numbering(text) }
  var splitter = Splitter(text, layout), spans = List<Span>()
  while splitter.next(edit spans) is some(sentence) {
    invariant every span in splitter.remaining() { words_from(text, 0).has(span) }
    invariant @counter.uses + forms_at(text, draft.spans + splitter.remaining())
      == old @counter.uses + forms_at(text, words_from(text, 0))
    invariant splitter.remaining().size > 0 or draft.spans.is_empty()
    invariant uses_on(@pages) == @counter.uses
      and are_numbered_by(@pages, @variants.heads_of(@counter.lexicon.forms), @variants)
    invariant are_placed(@pages, @places, documents)
    invariant place.file == @documents.size and is_place_in(place, text)

    draft.add(sentence, spans, text, proof_only(variants))
    if draft.sentences.size == page_sentences or splitter.is_finished() {
      @pages.push(draft.finish(text, variants, edit @counter, edit @is_head, edit place))
      @places.push(place)
    }
  }

  @files.push(name)
  @documents = proof_only(documents)
}

// Each period numbers its own words, commonest first, but with the ignored ones last. A variant's
// uses all have its head's number, and any other form is its own head.
pub type Period {
  pub readonly documents: ProofOnly<List<Document>>,
  pub readonly variants: ProofOnly<Variants>,
  pub readonly ignored: Ignored,
  pub readonly files: List<Text>,
  pub readonly pages: List<Page>,
  pub readonly places: List<Place>,    // for each page
  pub readonly starts: List<Size>,     // the words before each page, and last the words in all
  pub readonly heads: List<Text>,      // by WordId
  pub readonly counts: List<Size>,     // by WordId
  pub readonly debuts: List<WordId>,   // the words in order of first use, for a profile's bands
  pub readonly form_table: FormTable,  // the forms that were merged into each head
}
  // Each word has one count, which is exactly the number of its uses in the files.
  claim are_exact(@heads, @counts, @variants.words_of(uses_in(@documents)))
  claim @form_table.uses == uses_in(@documents) and identical(@form_table.variants, @variants)
  claim is_commonest_first(@heads, @counts, @ignored)
  claim @starts.last() is some(size) and size == uses_in(@documents).size
  // The pages hold just those uses, in order.
  claim uses_on(@pages) == uses_in(@documents) and are_numbered_by(@pages, @heads, @variants)
  claim @files == @documents.map(document => document.name)
    and are_placed(@pages, @places, @documents)

// How often the files use the word or a variant of it.
pub spec fn Period.uses_of(self, word: [u8]) -> Int {
  @variants.words_of(uses_in(@documents)).count_of(word)
}

spec fn is_commonest_first(heads: [Text], counts: [Size], ignored: Ignored) -> Bool {
  heads.size == counts.size and every j in 0..counts.size {
    every i in 0..j {
      ignored.has(heads[j]) or not ignored.has(heads[i]) and counts[i] >= counts[j]
    }
  }
}

// A volume whose counter has been joined to the others. `form_ids` says what the forms on its
// pages are numbered there.
type Joined {
  documents: ProofOnly<List<Document>>,
  variants: ProofOnly<Variants>,
  files: List<Text>,
  pages: List<Page>,
  places: List<Place>,
  forms: ProofOnly<List<Text>>,
  form_ids: List<WordId>,
}
  claim uses_on(@pages) == uses_in(@documents)
    and are_numbered_by(@pages, @variants.heads_of(@forms), @variants)
  claim @files == @documents.map(document => document.name)
    and are_placed(@pages, @places, @documents)

// Adds a volume's counts to `total`. The first one's counter is moved there, to save copying it.
fn join(take volume: Volume, edit total: Counter) -> Joined {
  claim total.uses == old total.uses + uses_in(volume.documents)
    and result.documents == volume.documents
    and identical(result.variants, volume.variants)
  claim (old total.lexicon.forms).is_prefix_of(total.lexicon.forms)
  claim translates(result.form_ids, result.forms, total.lexicon.forms)

  Volume { documents, variants, files, pages, places, counter, .. } = take volume
  forms: ProofOnly<List<Text>> = proof_only(counter.lexicon.forms)
  form_ids = if total.counts.is_empty() {
    total = counter
    List.filled_by(total.counts.size, word => WordId(word))
  } else {
    total.join(counter)
  }

  Joined { documents, variants, files, pages, places, forms, form_ids }
}

// The volumes were made with these variants, and their `form_ids` are numbers in `forms`.
spec fn are_joined(volumes: [Joined], forms: [Text], variants: Variants) -> Bool {
  every volume in volumes {
    identical(volume.variants, variants) and translates(volume.form_ids, volume.forms, forms)
  }
}

spec fn have_same_documents(joined: [Joined], volumes: [Volume]) -> Bool {
  joined.size == volumes.size
    and every at, done in joined { done.documents == volumes[at].documents }
}

// Also returns the counts of all the volumes' forms.
fn join_all(take volumes: List<Volume>, variants: ProofOnly<Variants>) -> (List<Joined>, Counter) {
  proved require every volume in volumes { identical(volume.variants, variants) }
  claim have_same_documents(result.0, volumes) and result.1.uses == uses_in(documents_in(volumes))
  claim are_joined(result.0, result.1.lexicon.forms, variants)

  spec given = volumes
  var joined = List<Joined>(), total = Counter()
  for index, volume in take volumes {
    invariant total.uses == uses_in(documents_in(given[..index]))

    joined.push(join(volume, edit total))
  }

  (joined, total)
}

// A period's words in its own order. `word_ids` has the word that each of a counter's forms became.
data Ordered { heads: List<Text>, counts: List<Size>, word_ids: List<WordId> }

fn order_by_count(counter: Counter, ignored: Ignored) -> Ordered {
  claim are_exact(result.heads, result.counts, counter.uses)
    and is_commonest_first(result.heads, result.counts, ignored)
  claim translates(result.word_ids, counter.lexicon.forms, result.heads)

  (forms, counts) = (counter.lexicon.forms[..], counter.counts[..])
  var order = List.filled_by(counts.size, word => WordId(word))
  spec unsorted = order
  order.sort_by_int(word => if ignored.has(forms[word]) { 1 } else { -counts[word] })
  prove order.all_distinct(word => word)
  prove every word in order { word < counts.size }
  prove every word in 0..counts.size {
    any rank in 0..order.size { order[rank] == word }
  } by {
    prove order.has(unsorted[word])
  }

  var word_ids = List.filled(order.size, WordId(0))
  for rank, word in order {
    invariant word_ids.size == order.size
      and every earlier in 0..rank { word_ids[order[earlier]] == earlier }

    word_ids[word] = WordId(rank)
  }

  prove every word in 0..counts.size { order.get(word_ids[word]) == WordId(word) }
  Ordered {
    heads: parallel.map(order, word => forms[word]),
    counts: order.map(word => counts[word]),
    word_ids,
  }
}

fn merge_and_order(take counter: Counter, variants: Variants, ignored: Ignored) -> Ordered {
  claim are_exact(result.heads, result.counts, variants.words_of(counter.uses))
    and is_commonest_first(result.heads, result.counts, ignored)
  claim translates(result.word_ids, variants.heads_of(counter.lexicon.forms), result.heads)

  head_ids = counter.merge_variants(variants)
  var ordered = order_by_count(counter, ignored)
  ordered.word_ids = head_ids.map(head => ordered.word_ids[head])
  ordered
}

fn renumbered(
  take pages: List<Page>,
  numbers: [WordId],
  from: ProofOnly<List<Text>>,
  to: ProofOnly<List<Text>>,
  variants: ProofOnly<Variants>,
) -> List<Page> {
  proved require are_numbered_by(pages, from, variants) and translates(numbers, from, to)
  claim are_numbered_by(result, to, variants) and uses_on(result) == uses_on(pages)
  claim result.size == pages.size
    and every index, page in pages { identical(result[index].origin, page.origin) }

  pages.parallel_each((_, edit page) => page.renumber(numbers))

  pages
}

// The files and pages of all the volumes, as one sequence.
data Gathered { files: List<Text>, pages: List<Page>, places: List<Place> }

// `word_ids` gives each of the joined `forms` its head's number, which its uses get on the pages.
fn gather_pages(
  take volumes: List<Joined>,
  word_ids: [WordId],
  given: ProofOnly<List<Volume>>,
  forms: ProofOnly<List<Text>>,
  heads: ProofOnly<List<Text>>,
  variants: ProofOnly<Variants>,
) -> Gathered {
  proved require have_same_documents(volumes, given) and are_joined(volumes, forms, variants)
  proved require translates(word_ids, variants.heads_of(forms), heads)
  claim uses_on(result.pages) == uses_in(documents_in(given))
    and are_numbered_by(result.pages, heads, variants)
  claim result.files == documents_in(given).map(document => document.name)
    and are_placed(result.pages, result.places, documents_in(given))

  var files = List<Text>(), pages = List<Page>(), places = List<Place>()
  for index, volume in take volumes {
    spec done = documents_in(given[..index])

    invariant uses_on(pages) == uses_in(done) and are_numbered_by(pages, heads, variants)
    invariant files == done.map(document => document.name) and are_placed(pages, places, done)

    prove documents_in(given[..index + 1]) == done + volume.documents
    own_ids = volume.form_ids.map(form => word_ids[form])
    own_heads: ProofOnly<List<Text>> = proof_only(variants.heads_of(volume.forms))
    prove translates(own_ids, own_heads, heads)
    Joined { files: own_files, pages: own_pages, places: own_places, .. } = take volume
    places.append(own_places.map(place => Place { ..place, file: files.size + place.file }))
    pages.append(renumbered(own_pages, own_ids, own_heads, heads, variants))
    files.append(own_files)
  }

  Gathered { files, pages, places }
}

fn starts_of(pages: [Page]) -> List<Size> {
  claim result.last() is some(size) and size == uses_on(pages).size

  var starts: List<Size> = [0]
  for index, page in pages { starts.push(starts[index] + page.codes.size) }

  starts
}

fn without_repeats(words: [WordId], word_count: Size) -> List<WordId> {
  var is_met = List.filled(word_count, false)
  words.filter(word => not replace(edit is_met[word], true))
}

pub fn Period.new(take volumes: List<Volume>, variants: Variants, ignored: Ignored) -> Period {
  proved require every volume in volumes { identical(volume.variants, variants) }
  claim result.documents == documents_in(volumes)
  claim identical(result.variants, variants) and identical(result.ignored, ignored)

  given: ProofOnly<List<Volume>> = proof_only(volumes)
  (joined, total) = join_all(volumes, proof_only(variants))
  forms: ProofOnly<List<Text>> = proof_only(total.lexicon.forms)
  form_table = FormTable(total, variants)
  Ordered { heads, counts, word_ids } = merge_and_order(total, variants, ignored)
  debuts = without_repeats(word_ids, heads.size)  // Forms are numbered as they're met.
  Gathered { files, pages, places } =
    gather_pages(joined, word_ids, given, forms, proof_only(heads), proof_only(variants))
  starts = starts_of(pages)
  Period {
    documents: proof_only(documents_in(given)),
    variants: proof_only(variants),
    ignored,
    files,
    pages,
    places,
    starts,
    heads,
    counts,
    debuts,
    form_table,
  }
}

// How many words the period has.
pub fn Period.size(self) -> Size {
  claim result == uses_in(@documents).size

  @starts[@starts.size - 1]
}

// How many different words have at least `min_count` uses and aren't ignored. They have the lowest
// numbers.
pub fn Period.common_count(self, min_count: Int) -> Size {
  claim result <= @counts.size
  claim every word, count in @counts {
    (word < result) == (count >= min_count and not @ignored.has(@heads[word]))
  }

  kept = @heads.partition_point(head => not @ignored.has(head))
  @counts[..kept].partition_point(count => count >= min_count)
}

// This searches all the words, so it's for looking up a few.
pub fn Period.count(self, word: Str) -> Size {
  claim result == @uses_of(word)

  if @heads.find(word) is some(id) { @counts[id] } else { 0 }
}
