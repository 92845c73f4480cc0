import random
import unicode
import ./fixtures {
  any_text, each_sentence, line_endings, mouse_text, period_of_files, variants_of,
}
import ./ignored { Ignored }
import ./sentences { Layout }
import ./study { Company }
import ./variants { Variants }
import ./words { Span, find_words, normal_form }

test "marked words don't crowd out the leads" {
  noises: List<Size> = [9, 0, 9, 9, 0, 0]
  ranking = noises.map(noise => Shift { word: 0, change: 5, trials: [noise] })
  selection = Selection { top: 2, lookups: [], hide_noise: false, examples: 0 }
  expect selection.places(ranking, []) == [0, 1, 4]
  expect Selection { ..selection, hide_noise: true }.places(ranking, []) == [1, 4]
}

fn neighbors(words: [u32]) -> List<Neighbor> {
  words.map(word => Neighbor { word, similarity: 0.5 })
}

test "examples are chosen for the neighbors that only their period has, if there are any" {
  words = List.filled_by(3, at => Word {
    text: "{at}",
    ids: Both { earlier: u32(10 + at), later: u32(20 + at) },
    counts: Both { earlier: 1, later: 1 },
  })

  earlier = Company { neighbors: [neighbors([1, 2])], trials: [] }
  later = Company { neighbors: [neighbors([1])], trials: [] }
  study = Study { words, company: Both { earlier, later }, ranking: [] }
  expect subject(study, :earlier, 0) == Subject { word: 10, neighbors: [12] }
  expect subject(study, :later, 0) == Subject { word: 20, neighbors: [21] }
}

fn periods_of(
  earlier: [Text],
  later: [Text],
  layout: Layout = :prose,
  variants: Variants = Variants(),
  ignored: Ignored = Ignored.nothing(),
) -> Both<Period> {
  Both {
    earlier: period_of_files(earlier, layout, variants, ignored),
    later: period_of_files(later, layout, variants, ignored),
  }
}

test "examples are chosen by all the company that's within the window" {
  text = "Cat often naps. Cat often eats. Dog often eats.{" Something else.".repeat(9)}"
  periods = periods_of([text], [text])
  method = Method { min_count: 1, window: 2, neighbors: 1, splits: 1, passage: 5, seed: 1 }
  selection = Selection {
    top: 0,
    lookups: [Lookup("cat", Variants())],
    hide_noise: false,
    examples: 1,
  }

  usage = Report(periods, method, selection).entries[0].usage.earlier
  expect usage.examples.map(example => example.text) == ["Cat often eats."]
}

// The report on these texts with `ending` for each LF. Its quotes and offsets are then put back as
// they'd be with LFs.
fn report_with(texts: Both<Text>, ending: Str, layout: Layout, limit: WordLimit? = none) -> Report {
  files = Both {
    earlier: texts.earlier.replace("\n", ending),
    later: texts.later.replace("\n", ending),
  }

  periods = periods_of([files.earlier], [files.later], layout)
  method = Method { min_count: 1, window: 3, neighbors: 2, splits: 1, passage: 9, seed: 1 }
  selection = Selection { top: 99, lookups: [], hide_noise: false, examples: 3, quote_words: limit }
  var report = Report(periods, method, selection)
  for edit entry in report.entries {
    restore_line_feeds(edit entry.usage.earlier, files.earlier, ending)
    restore_line_feeds(edit entry.usage.later, files.later, ending)
  }

  report
}

fn restore_line_feeds(edit usage: Usage, file: Str, ending: Str) {
  for edit example in usage.examples {
    example.offset = file[..example.offset].replace(ending, "\n").size
    example.text = example.text.replace(ending, "\n")
  }
}

// If the drawn text ends in a broken word, that takes the next one as its second part.
fn text_with_line_feeds(seed: Int) -> Text {
  "{any_text(seed).replace("\r", "")} and enough words\nto compare"
}

test "the kind of line break makes no difference to the report" (seed: Int, layout: Layout) {
  texts = Both { earlier: text_with_line_feeds(seed), later: text_with_line_feeds(seed +% 1) }
  reports = line_endings.map(ending => report_with(texts, ending, layout))
  for report in reports { expect report == reports[0] }
}

test "the kind of line break makes no difference to shortened examples" (seed: Int) {
  texts = Both { earlier: text_with_line_feeds(seed), later: text_with_line_feeds(seed +% 1) }
  reports = line_endings.map(ending => report_with(texts, ending, :prose, limit: 3))
  for report in reports { expect report == reports[0] }
}

const drawn_method = Method {
  min_count: 4,
  window: 2,
  neighbors: 3,
  splits: 2,
  passage: 9,
  seed: 1,
}

const everything = Selection { top: 99, lookups: [], hide_noise: false, examples: 0 }

// Puts one of the `gaps` before about a third of the letters and digits that are inside words.
fn hyphenated(text: Str, gaps: [Text], seed: Int) -> Text {
  var rng = random.new(seed), out = "", end: Size = 0
  for word in find_words(text) {
    out.add(text[end..word.start])
    for (at, c) in unicode.char_indices(text[word.start..word.end]) {
      if at > 0 and (unicode.is_letter(c) or unicode.is_digit(c)) and rng.chance(0.3) {
        out.add(gaps[rng.below(gaps.size)])
      }

      out.push_char(c)
    }

    end = word.end
  }

  out + text[end..]
}

test "words that are broken across lines give the report that they would on one line" (
  seed: Int,
  layout: Layout,
) {
  awkward = "Prof. O'Neil and Messrs. Day met cafe\u{301}s in 1850, auf\u{200c}lage"
  text = "{any_text(seed).replace("\u{ad}", "")} {awkward}"
  breaks = line_endings.flat_map(ending => ["\u{ad}{ending}", "\u{ad} \t{ending}\t "])
  method = Method { ..drawn_method, min_count: 1 }
  texts = [text, hyphenated(text, ["\u{ad}"], seed), hyphenated(text, breaks, seed)]
  reports = texts.map(earlier => Report(periods_of([earlier], [text], layout), method, everything))
  expect reports[2] == reports[0] and reports[2] == reports[1]
}

// A period's three files. `spell` may write each use of a word in another way.
fn drawn_files(era: Era, seed: Int, spell: fn(Str) -> Text) -> List<Text> {
  text = mouse_text(era is :earlier, seed +% Int(era))
  var files = List<Text>.filled(3, "")
  for index, line in text.lines().first_items(21) {
    files[index / 7].add("{line.trim_suffix(".").words().map(word => spell(word)).join(" ")}.\n")
  }

  files
}

fn drawn_corpus(seed: Int, spell: fn(Str) -> Text) -> Both<List<Text>> {
  Both { earlier: drawn_files(:earlier, seed, spell), later: drawn_files(:later, seed, spell) }
}

fn report_on(
  corpus: Both<List<Text>>,
  selection: Selection,
  list: Str = "",
  unwanted: [Text] = [],
) -> Report {
  variants = variants_of(list)
  ignored = Ignored(unwanted, false, variants)
  periods = periods_of(corpus.earlier, corpus.later, :prose, variants, ignored)
  Report(periods, drawn_method, selection)
}

const drawn_list = "mice myce\nmouse mice\ncat zat\nwave awave vvavé\nship shippe"

// The ways that `drawn_list` lets a word be written. Some leave out the head, or sort far from it.
fn spellings(word: Str) -> List<Text> {
  match word {
    "mouse" => ["mouse", "mice", "MYCE", "mouſe"]
    "cat" => ["zat"]
    "wave" => ["wave", "awave", "vvavé"]
    else => [word]
  }
}

fn varied_corpus(seed: Int) -> Both<List<Text>> {
  var rng = random.new(seed)
  drawn_corpus(seed, word => spellings(word)[rng.below(spellings(word).size)])
}

test "merging gives the report that writing each variant as its head would" (seed: Int) {
  expect report_on(varied_corpus(seed), everything, drawn_list)
    == report_on(drawn_corpus(seed, word => word), everything)
}

test "every sentence with a variant can be quoted, as it was written" (seed: Int) {
  corpus = varied_corpus(seed)
  for entry in report_on(corpus, Selection { ..everything, examples: 99 }, drawn_list).entries {
    for era in Era.all {
      text = corpus.get(era).join("")
      wanted: List<Text> = text.lines()
        .filter(line => {
          line.trim_suffix(".").words().any(word => spellings(entry.word).has(word))
        })
        .map(line => line)

      examples = entry.usage.get(era).examples
      expect Set.of(examples.map(example => example.text)) == Set.of(wanted)
      for example in examples {
        source = corpus.get(era)[example.file.to_int() else panic("no such file")]
        expect source[example.offset..].starts_with(example.text)
      }
    }
  }
}

test "each form's count is exact, commonest first and then by spelling" (seed: Int) {
  corpus = varied_corpus(seed)
  for entry in report_on(corpus, Selection { ..everything, show_forms: true }, drawn_list).entries {
    for era in Era.all {
      var counts = Map<Text, Int>()
      for written in corpus.get(era).join("").replace(".", "").words() {
        if spellings(entry.word).has(written) {
          counts.increment(written.lower_ascii().replace("ſ", "s"))
        }
      }

      var expected = counts.map((form, count) => FormCount { form, count })
      expected.sort_with((a, b) => a.count > b.count or a.count == b.count and a.form < b.form)
      expect entry.usage.get(era).forms == expected
      expect entry.usage.get(era).count == counts.values().sum()
    }
  }
}

test "ignoring a word gives the report that making it too rare would" (seed: Int) {
  unwanted: List<Text> = ["mouse", "key", "salt"]
  var written = 0
  thinned = drawn_corpus(seed, word => {
    written += 1
    if unwanted.has(word) { "rare{written}" } else { word }
  })

  expected = report_on(thinned, everything)
  lost = report_on(varied_corpus(seed), everything, drawn_list).ranked - expected.ranked
  selection = Selection { ..everything, show_ignored: true }
  expect report_on(varied_corpus(seed), selection, drawn_list, ["myce", "key", "salt", "unicorn"])
    == Report { ..expected, ignored: lost }
}

// Shortens a whole example by going back to its file, and sliding along its words one at a time.
fn plainly_shortened(
  whole: Example,
  file: Str,
  word: Str,
  variants: Variants,
  limit: Int,
) -> Example {
  var spans = List<Span>()
  each_sentence(file, :prose, (sentence, found) => {
    if sentence.start == whole.offset { spans.extend(found) }
  })

  if spans.size <= limit { return Example { ..whole, shortened: false } }

  is_use = spans.map(span => variants.head(normal_form(file[span.start..span.end])) == word)
  var first = 0
  if not is_use[..limit].has(true) {
    while not is_use[first + limit / 2] and first + limit < spans.size { first += 1 }
  }

  offset = if first == 0 { whole.offset } else { spans[first].start }
  text = file[offset..spans[first + limit - 1].end]
  Example { file: whole.file, line: 1 + file[..offset].count("\n"), offset, text, shortened: true }
}

test "a limit on words cuts each example as a plain version does, and changes nothing else" (
  seed: Int,
) {
  (variants, limit) = (variants_of("cat café\nmat first"), 1 + seed.floor_mod(9))
  texts = Both { earlier: text_with_line_feeds(seed), later: text_with_line_feeds(seed +% 1) }
  periods = periods_of([texts.earlier], [texts.later], :prose, variants)
  method = Method { ..drawn_method, min_count: 1, neighbors: 2 }
  selection = Selection { ..everything, examples: 3 }
  var expected = Report(periods, method, selection)
  for edit entry in expected.entries {
    for edit example in entry.usage.earlier.examples {
      example = plainly_shortened(example, texts.earlier, entry.word, variants, limit)
    }

    for edit example in entry.usage.later.examples {
      example = plainly_shortened(example, texts.later, entry.word, variants, limit)
    }
  }

  expect Report(periods, method, Selection { ..selection, quote_words: limit }) == expected
}
