// All the texts of one period, as pages of numbered words.
import parallel
import ./lexicon { Lexicon, WordId }
import ./page { Page }
import ./sentences { Layout, Splitter }
import ./words { Span, finds_only_words, is_word }

// Where a page's first sentence starts. `file` is an index, and `offset` is in bytes.
pub data Place { file: Size, offset: Size, line: Size }

const page_sentences = 64

// A word's count is exactly the number of its uses, and every use has a count.
spec fn are_exact(counts: [Size], pages: [Page]) -> Bool {
  uses = pages.flat_map(page => page.words())
  counts.sum() == uses.size
    and every word, count in counts { count == uses.count(used => used == word) }
}

// Some consecutive files of a period, with their own numbers for words. Several can be read at
// once.
pub type Volume {
  files: List<Text> = [],
  pages: List<Page> = [],
  places: List<Place> = [],
  lexicon: Lexicon,
  counts: List<Size> = [],
}
  tested claim are_exact(@counts, @pages)

pub fn Volume.new() -> Volume { Volume { lexicon: Lexicon() } }

// The sentences that will make the next page, and their words.
type Draft { sentences: List<Span> = [], sizes: List<u8> = [], spans: List<Span> = [] }

// Empties the draft. `place` is moved on from the file's previous page to this one.
fn Volume.add_page(edit self, text: Str, edit draft: Draft, edit place: Place) {
  proved require every span in draft.spans { is_word(text, span) }
  claim draft.spans.is_empty()

  start = draft.sentences[0].start
  place.line += text[place.offset..start].count("\n")
  place.offset = start
  words = @lexicon.number_all(text, draft.spans)
  @counts.grow_to(@lexicon.forms.size, 0)
  for index, spelled in words {
    @counts.prefetch(words[min(index + 32, words.size - 1)].word)
    @counts[spelled.word] += 1
  }

  @pages.push(Page(text, draft.sentences, draft.sizes, draft.spans, words))
  @places.push(place)
  draft.sentences.clear()
  draft.sizes.clear()
  draft.spans.clear()
}

pub fn Volume.add(edit self, name: Str, text: Str, layout: Layout) {
  var draft = Draft {}, place = Place { file: @files.size, offset: 0, line: 1 }
  @files.push(name)
  var splitter = Splitter(text, layout), spans = List<Span>()
  proof finds_only_words(text, 0)
  while splitter.next(edit spans) is some(sentence) {
    invariant every span in draft.spans + splitter.remaining() { is_word(text, span) }

    draft.sentences.push(sentence)
    draft.sizes.push(u8(spans.size))
    draft.spans.extend(spans)
    if draft.sentences.size == page_sentences { @add_page(text, edit draft, edit place) }
  }

  if not draft.sentences.is_empty() { @add_page(text, edit draft, edit place) }
}

// Each period numbers its own words, commonest first.
pub type Period {
  pub readonly files: List<Text>,
  pub readonly pages: List<Page>,
  pub readonly places: List<Place>,   // for each page
  pub readonly starts: List<Size>,    // the words before each page, and last the words in all
  pub readonly forms: List<Text>,     // by WordId
  pub readonly counts: List<Size>,    // by WordId
  pub readonly debuts: List<WordId>,  // the words in the order of their first uses
}
  tested claim are_exact(@counts, @pages)

// For each volume, what its words are numbered in the first one's lexicon, which gains the others'.
fn merge_lexicons(edit merged: Lexicon, others: [Volume]) -> List<List<WordId>> {
  var numbers: List<List<WordId>> = [List.filled_by(merged.forms.size, word => WordId(word))]
  for volume in others {
    forms = volume.lexicon.forms[..]
    known = parallel.map(forms, form => merged.find(form))
    numbers.push(List.filled_by(forms.size, word => known[word] else merged.number(forms[word])))
  }

  numbers
}

pub fn Period.new(take volumes: List<Volume>) -> Period {
  require volumes.size > 0

  var lexicon = replace(edit volumes[0].lexicon, Lexicon())
  numbers = merge_lexicons(edit lexicon, volumes[1..])
  var counts = List<Size>.filled(lexicon.forms.size, 0)
  for index, volume in volumes {
    for word, count in volume.counts { counts[numbers[index][word]] += count }
  }

  var order = List.filled_by(counts.size, word => WordId(word))
  order.sort_by_int(word => -counts[word])
  var debuts = List.filled(order.size, WordId(0))
  for rank, word in order { debuts[word] = WordId(rank) }

  var files = List<Text>(), pages = List<Page>(), places = List<Place>()
  for index, volume in take volumes {
    ranks = numbers[index].map(word => debuts[word])
    var own_pages = take volume.pages
    own_pages.parallel_each((_, edit page) => page.renumber(ranks))
    for place in volume.places {
      places.push(Place { ..place, file: files.size + place.file })
    }

    pages.append(own_pages)
    files.extend(volume.files)
  }

  var starts: List<Size> = [0]
  for index, page in pages { starts.push(starts[index] + page.codes.size) }
  forms = parallel.map(order, word => lexicon.forms[word])
  Period { files, pages, places, starts, forms, counts: order.map(word => counts[word]), debuts }
}

// How many words the period has.
pub fn Period.size(self) -> Size { @starts[@starts.size - 1] }

// How many different words have at least `min_count` uses. They have the lowest numbers.
pub fn Period.common_count(self, min_count: Int) -> Size {
  @counts.partition_point(count => count >= min_count)
}

// This searches all the words, so it's for looking up a few.
pub fn Period.count(self, word: Str) -> Size {
  if @forms.find(word) is some(id) { @counts[id] } else { 0 }
}
