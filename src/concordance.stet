// What stands around each use of a word.
//
// Jumping from one use of a word to the next would wait for memory every time. So the pages are
// read in order, and each use's window is copied to the end of its word's list. The lists take
// several times the memory of the text, so they're made in several passes.
import masks
import parallel
import ./context { Context }
import ./lexicon { WordId }
import ./page { Page }
import ./period { Period }
import ./sample { Sample }
import ./sentences { max_sentence_words }

// How many words on each side of a word count as near it.
pub type Window = Int where it >= 1

// A sentence of a page, or a piece of one where the sample breaks off. A window stops at its ends,
// so two halves never share a word.
type Stretch { start: u16, size: u8 }

fn add_stretches(edit stretches: List<Stretch>, page: Page, first_word: Size, sample: Sample) {
  var sentence: Size = 0, sentence_end: Size = 0
  sample.each_run(first_word, first_word + page.codes.size, (from, to) => {
    var start = from - first_word
    while start < to - first_word {
      while sentence_end <= start {
        sentence_end += page.sizes[sentence]
        sentence += 1
      }

      end = min(sentence_end, to - first_word)
      stretches.push(Stretch { start: u16(start), size: u8(end - start) })
      start = end
    }
  })
}

// How often a word is used, and the most contexts that those uses could have near them.
type Demand { uses: Int = 0, room: Int = 0 }

// A short window has up to this many words on each side. Each list has spare room for one.
const step = 4

// Words are tested this many at a time.
const block = 32

// Consecutive pages, which one core goes through.
type Shelf<C: Context> {
  pages: [Page],
  stretches: List<Stretch> = [],
  stretch_ends: List<Size> = [],  // for each page
  demands: List<Demand>,          // by WordId, and last for all the words that aren't contexts
  // The lists of the current pass are parts of `near`.
  near: List<C> = [],
  starts: List<Size> = [],
  ends: List<Size> = [],
}

// Visits each stretch, with its page's words. Those begin at `step`, and have padding around them.
inline fn each_stretch<C: Context>(
  pages: [Page],
  stretches: [Stretch],
  stretch_ends: [Size],
  context_count: Size,
  visit: fn([C], Size, Size),
) {
  limit = C.from_number(u32(context_count))
  var words = List<C>(), first: Size = 0
  for index, page in pages {
    words.grow_to(step + page.codes.size + block, limit)
    C.read(page, limit, edit words[step..step + page.codes.size])
    next = pages[min(index + 1, pages.size - 1)].codes[..]
    for at, stretch in stretches[first..stretch_ends[index]] {
      next.prefetch(64 * at)
      next.prefetch(64 * at + 32)
      visit(words, step + stretch.start, step + stretch.start + stretch.size)
    }

    first = stretch_ends[index]
  }
}

fn Shelf.new(
  period: Period,
  first: Size,
  end: Size,
  context_count: Size,
  reach: u8,
  sample: Sample,
) -> Shelf<C> {
  pages = period.pages[first..end]
  var stretches = List<Stretch>(), stretch_ends = List<Size>()
  for index, page in pages {
    add_stretches(edit stretches, page, period.starts[first + index], sample)
    stretch_ends.push(stretches.size)
  }

  var demands = List.filled(context_count + 1, Demand {})
  each_stretch<C>(pages, stretches, stretch_ends, context_count, (words, from, to) => {
    room = min(2 * Int(reach), to - from - 1)
    for word in words[from..to] {
      edit demand = demands[word.number()]
      demand.uses += 1
      demand.room += room
    }
  })

  Shelf { pages, stretches, stretch_ends, demands }
}

// Copies the `before` words before `at`, nearest first, and then the `after` words after it.
fn copy_window<C: Context>(words: [C], at: Size, before: Size, after: Size, edit near: [C]) {
  for k in 0..before { near[k] = words[at - 1 - k] }
  near[before..before + after].copy_from(words[at + 1..at + 1 + after])
}

// The same for up to `step` words on each side. It copies that many, which takes no branch.
inline fn copy_short_window<C: Context>(words: [C], at: Size, before: Size, edit near: [C]) {
  require before <= step, near.size == 2 * step

  around = words[at - step..at + step + 1]
  for k in 0..step { near[k] = around[step - 1 - k] }
  near[before..before + step].copy_from(around[step + 1..])
}

// The words whose numbers leave `remainder` when they're divided by 2 to the power of `shift`. So
// each pass has its share of the long lists, and of the many short ones.
pub data Pass { remainder: u32, shift: u8 where it < 32 }

pub inline fn Pass.has(self, word: WordId) -> Bool { word & ((u32(1) << @shift) - 1) == @remainder }
inline fn Pass.place(self, word: WordId) -> u32 { word >> @shift }

// No list starts here.
const unwanted = 0

simd fn Shelf.gather(edit self, pass: Pass, words: [WordId], reach: u8) {
  var size: Size = unwanted + 1
  @starts = List<Size>.filled(pass.place(WordId(@demands.size)) + 1, unwanted)
  for word in words {
    @starts[pass.place(word)] = size
    size += @demands[word].room + 2 * step
  }

  @ends = @starts
  if size > @near.size {
    @near = []
    @near = List.filled(size + size / 16, C.from_number(0))
  }

  if reach <= step { @fill(pass, reach, true) } else { @fill(pass, reach, false) }
}

inline fn Shelf.fill(edit self, pass: Pass, reach: u8, is_short: Bool) {
  limit = u32(@demands.size - 1)
  edit near = @near[..]
  edit ends = @ends[..]
  each_stretch<C>(@pages, @stretches, @stretch_ends, @demands.size - 1, (words, from, to) => {
    for base in from..to by block {
      tested = words[base..base + block]
      in_pass = masks.bitmask_x32(k => pass.has(tested[k].number()) & (tested[k].number() != limit))
      var rest = u64(in_pass) & ((u64(1) << min(to - base, block)) - 1)
      while rest != 0 {
        at = base + masks.first_set_bit(rest)
        rest = masks.clear_first_set_bit(rest)
        edit end = ends[pass.place(words[at].number())]
        if end == unwanted { continue }
        (before, after) = (min(at - from, Int(reach)), min(to - 1 - at, Int(reach)))
        start = end
        near.prefetch(start + 32)
        end = start + before + after
        if is_short {
          copy_short_window(words, at, before, edit near[start..start + 2 * step])
        } else {
          copy_window(words, at, before, after, edit near[start..])
        }
      }
    }
  })
}

const shelf_count = 12

pub type Concordance<C: Context> {
  pub readonly uses: List<Int>,  // how often the sample has each context
  rooms: List<Int>,
  shelves: List<Shelf<C>>,
  reach: u8,
  pass: Pass = Pass { remainder: 0, shift: 0 },
}

pub fn Concordance.new(
  period: Period,
  context_count: Size,
  window: Window,
  sample: Sample,
) -> Concordance<C> {
  reach = u8(min(window, max_sentence_words))
  count = min(shelf_count, period.pages.size)
  shelves = parallel.filled_by(count, index => {
    (first, end) = (period.pages.size * index / count, period.pages.size * (index + 1) / count)
    Shelf<C>.new(period, first, end, context_count, reach, sample)
  })

  uses = List.filled_by(context_count, word => shelves.sum(shelf => shelf.demands[word].uses))
  rooms = List.filled_by(context_count, word => shelves.sum(shelf => shelf.demands[word].room))
  Concordance { uses, rooms, shelves, reach }
}

// Enough passes that each has at most `room` contexts near these words, on average.
pub fn Concordance.passes(self, words: [WordId], room: Int) -> List<Pass> {
  total = words.sum(word => @rooms[word])
  var shift: u8 = 0
  while total >> shift > room and 1 << shift < @rooms.size { shift += 1 }
  List.filled_by(1 << shift, remainder => Pass { remainder: u32(remainder), shift })
}

// Divides words into about `count` batches that have as many contexts near them.
pub fn Concordance.batches(self, words: [WordId], count: Size) -> List<List<WordId>> {
  share = max(words.sum(word => @rooms[word]) / count, @rooms.size)
  var batches = List<List<WordId>>(), filled = share
  for word in words {
    if filled >= share {
      batches.push([])
      filled = 0
    }

    batches[batches.size - 1].push(word)
    filled += @rooms[word]
  }

  batches
}

// Makes the lists of `words`, which have to be in the pass, in place of the previous pass's.
pub fn Concordance.gather(edit self, pass: Pass, words: [WordId]) {
  @pass = pass
  reach = @reach
  @shelves.parallel_each((_, edit shelf) => shelf.gather(pass, words, reach))
}

// Visits a word's list, in the text's order and a piece at a time. A word that isn't a context
// appears as the number of contexts.
pub inline fn Concordance.each_near(self, word: WordId, visit: fn([C])) {
  place = @pass.place(word)
  for shelf in @shelves {
    // The next word's list comes after this one.
    for line in 1..=3 { shelf.near.prefetch(shelf.ends[place] + 32 * line) }
    visit(shelf.near[shelf.starts[place]..shelf.ends[place]])
  }
}
