// Corpora that several modules' tests use.
import ./period { Document, Period }

pub fn period_of(text: Str, name: Str = "text") -> Period {
  Period([Document { name, text }], :prose)
}

// With so few words, generated sentences often repeat them.
pub type Animal = ant | bee | cat | dog | eel

pub fn prose(sentences: [List<Animal>]) -> Text {
  sentences.map(sentence => "{sentence.map(word => word.name).join(" ")}.\n").join("")
}
