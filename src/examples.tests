import random
import ./fixtures { Animal, each_sentence, id_of, line_endings, period_of, period_of_files, prose }

// Examples of "cat" that show what it has in common with "dog".
fn cat_examples(period: Period, count: Size, limit: WordLimit? = none) -> List<Example> {
  subject = Subject { word: id_of(period, "cat"), neighbors: [id_of(period, "dog")] }
  choose(period, [subject], period.common_count(1), 2, count, limit)[0]
}

fn cat_texts(text: Str, count: Size) -> List<Text> {
  filler = " Something else entirely.".repeat(20)
  cat_examples(period_of("{text}{filler}"), count).map(example => example.text)
}

test "examples show the shared company, and each shows another part of it" {
  text = "Cat purrs. Cat eats. Cat eats! Cat naps. Dog eats. Dog eats. Dog naps. Owl naps."
  expect cat_texts(text, 2) == ["Cat eats.", "Cat naps."]
}

test "a full sentence is preferred to a fragment" {
  expect cat_texts("Cat eats. Dog eats. The CAT  sat on\r\n\tthe mat.", 1)
    == ["The CAT  sat on\r\n\tthe mat."]
}

test "a comfortable sentence has 6 to 35 words" {
  (size, is_comfortable) = each((5, false), (6, true), (35, true), (36, false))
  sentence = "Cat{" la".repeat(size - 1)}."
  expected = if is_comfortable { sentence } else { "Cat eats." }
  expect cat_texts("Cat eats. Dog eats. {sentence}", 1) == [expected]
}

test "a sentence that could take over a terminal isn't quoted" {
  control = each("\u{1b}[2J", "\u{8}", "\u{b}", "\u{85}", "\u{9b}", "\u{202e}")
  expect cat_texts("Cat {control} eats. Dog eats. Cat naps.", 3) == ["Cat naps."]
}

test "a sentence is passed over for a control character even in the part that would be cut" {
  period = period_of("Cat eats \u{1b}[2J fish. Dog eats. Cat naps here.")
  expect cat_examples(period, 3, limit: 2).map(example => example.text) == ["Cat naps"]
}

test "an example leaves out what stands between it and the sentence before" {
  between = each("\n\n* * *\n\n", " . . ", "\u{a0}", "\u{2028}", "\u{85}", "\n\u{1a}\n\n")
  expect cat_texts("Dog eats.{between}Cat eats.", 1) == ["Cat eats."]
}

test "each sentence with the word can be quoted once, with its place" (
  texts: List<List<List<Animal>>>,
) {
  files: List<Text> = ["dog cat."] + texts.map(text => prose(text))
  var wanted = Set<Text>()
  for file in files {
    each_sentence(file, :prose, (span, _) => {
      text = file[span.start..span.end]
      if text.contains("cat") { wanted.add(text) }
    })
  }

  found = cat_examples(period_of_files(files), wanted.size + 1)
  expect found.size == wanted.size and Set.of(found.map(example => example.text)) == wanted
  for example in found {
    source = files[example.file.to_int() else panic("no such file")]
    expect source[example.offset..].starts_with(example.text)
    expect source[..example.offset].count("\n") == example.line - 1
  }
}

// Looks through all the sentences again for each example.
fn plain_choice(sentences: [List<Animal>], take worth: List<F32>, window: Int) -> List<Text> {
  var chosen = List<Text>()
  loop {
    var options = List<(Text, Bool, List<Animal>)>()
    for sentence in sentences {
      text = prose([sentence])
      for at, word in sentence {
        if word is not :cat or chosen.has(text.trim()) { continue }
        near = sentence[..at].last_items(window) + sentence[at + 1..].first_items(window)
        options.push((text.trim(), 6 <= sentence.size <= 35, near))
      }
    }

    options.sort_by(((_, fits, near)) => (not fits, -near.sum(word => F64(worth[Int(word)]))))
    (text, _, near) = options.first() else return chosen
    chosen.push(text)
    for word in near { worth[Int(word)] = 0.0 }
  }
}

test "each example is the best that's left, and the first of those that tie" (seed: Int) {
  var rng = random.new(seed)
  sentences: List<List<Animal>> = [Animal.all.list()] + List.filled_by(
    rng.below(20),
    _ => List.filled_by(1 + rng.below(8), _ => Animal.all[rng.below(5)]),
  )
  (period, window) = (period_of(prose(sentences)), 1 + rng.below(3))
  worth = Animal.all.map(_ => F32(rng.below(4)))
  var by_id = List.filled(worth.size, F32(0))
  for animal in Animal.all { by_id[id_of(period, animal.name)] = worth[Int(animal)] }
  cat = id_of(period, "cat")
  uses = find_uses(period, [Subject { word: cat, neighbors: [] }])[0]
  expect choose_among(period, cat, uses, by_id, window, 99).map(example => example.text)
    == plain_choice(sentences, worth, window)
}

test "sentences with any line breaks are quoted, on the right line of each file" (seed: Int) {
  var rng = random.new(seed), files = List<Text>(), expected = List<Example>()
  for file in 0..3 {
    kinds = rng.sample(line_endings, 1 + rng.below(2))
    between = kinds + ["\u{2029}", "\u{85}", "\u{c}", " "]
    var text = "Dog eats…", written = List<(Size, Text)>()
    for number in 0..=rng.below(140) {
      text.add(between[rng.below(between.size)])
      sentence = "Cat{kinds[rng.below(kinds.size)]}{file} {number}."
      written.push((text.size, sentence))
      text.add(sentence)
    }

    counted = if text.has('\n') { "\n" } else { "\r\u{2028}\u{2029}" }
    for (offset, sentence) in written {
      line = 1 + counted.char_list().sum(c => text[..offset].count("{c}"))
      expected.push(Example { file: "{file}", line, offset, text: sentence })
    }

    files.push(text)
  }

  found = cat_examples(period_of_files(files), expected.size + 1)
  expect found.sorted_by(example => (example.file[..], example.offset)) == expected
}
