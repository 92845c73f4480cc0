// Corpora that several modules' tests use.
import random
import ./ignored { Ignored }
import ./lexicon { WordId }
import ./period { Period, Volume }
import ./sentences { Layout, Splitter }
import ./variants { Variants, resolve }
import ./word_list
import ./words { Span }

pub fn variants_of(list: Str) -> Variants { resolve(word_list.parse("list", list)) }

// The files are named 0, 1, 2 and so on, and each volume has two.
pub fn period_of_files(
  texts: [Text],
  layout: Layout = :prose,
  variants: Variants = Variants(),
  ignored: Ignored = Ignored.nothing(),
) -> Period {
  var volumes = List.filled(texts.size / 2 + 1, Volume(variants))
  for index, text in texts { volumes[index / 2].add("{index}", text, layout, variants) }
  Period(volumes, variants, ignored)
}

pub fn period_of(text: Str) -> Period { period_of_files([text]) }

pub fn id_of(period: Period, word: Str) -> WordId {
  WordId(period.heads.find(word) else panic("the text has the word"))
}

// Calls `handle` with each sentence and its words.
pub fn each_sentence(text: Str, layout: Layout, handle: fn(Span, [Span])) {
  var splitter = Splitter(text, layout), spans = List<Span>()
  while splitter.next(edit spans) is some(sentence) { handle(sentence, spans) }
}

// With so few words, generated sentences often repeat them.
pub type Animal = ant | bee | cat | dog | eel

pub fn prose(sentences: [List<Animal>]) -> Text {
  sentences.map(sentence => "{sentence.map(word => word.name).join(" ")}.\n").join("")
}

const farm: List<Text> = ["barn", "hay", "cat", "owl", "grain", "field"]
const office: List<Text> = ["screen", "cable", "click", "desk", "file", "key"]
const sea: List<Text> = ["ship", "sail", "wave", "salt", "mast", "tide"]

// Sentences on three topics, with "mouse" in those about the farm or else those about the office.
pub fn mouse_text(is_on_farm: Bool, seed: Int) -> Text {
  var rng = random.new(seed), text = ""
  var topics = [farm, office, sea]
  topics[if is_on_farm { 0 } else { 1 }].push("mouse")
  for sentence in 0..240 {
    text.add("{rng.sample(topics[sentence % 3], 5).join(" ")}.\n")
  }

  text
}

const pieces: List<Text> = [
  "cat",
  "Cat",
  "CAT",
  "a",
  "I",
  "Mr",
  "3",
  "ﬁrſt",
  "café",
  "e\u{301}",
  "один",
  "abcdefghijklmnop",
  " ",
  " ",
  " ",
  " ",
  "  ",
  "'",
  "’",
  "\u{ad}",
  "\u{ad}\n",
  "ca\u{ad} \n\tt",
  ".",
  ". ",
  ", ",
  "!” ",
  "…",
  "\n",
  "\r\n",
  "\n\n",
  "\u{a0}",
  "\u{feff}",
  "\u{0}",
  "the cat sat on the mat ",
]

// A jumble of all that matters to finding words and sentences, now and then with a very long one.
pub fn any_text(seed: Int) -> Text {
  var rng = random.new(seed), text = ""
  for _ in 0..rng.below(80) {
    text.add(
      if rng.chance(0.004) {
        "la ".repeat(190 + rng.below(20))
      } else {
        pieces[rng.below(pieces.size)]
      }
    )
  }

  text
}

// Every kind of line break but U+2029, which also ends a paragraph.
pub const line_endings: List<Text> = ["\n", "\r\n", "\r", "\u{2028}"]
