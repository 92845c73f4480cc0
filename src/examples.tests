import ./fixtures { Animal, period_of, prose }
import ./period { Document }
import ./profile { profiles }

// Examples of "cat" that show what it has in common with "dog".
fn cat_examples(period: Period, count: Size) -> List<Example> {
  ids = ["cat", "dog"].map(word => period.ids.get(word) else panic("the text has both words"))
  concordance = Concordance(period.stream, ids, 1, 2)
  worth = evidence(profiles(concordance, whole), concordance.context_count, 0, [1])
  choose(period, concordance, 0, worth, count)
}

fn cat_texts(text: Str, count: Size) -> List<Text> {
  filler = " Something else entirely.".repeat(20)
  cat_examples(period_of("{text}{filler}"), count).map(example => example.text)
}

test "examples show the shared company, and each shows another part of it" {
  text = "Cat purrs. Cat eats. Cat eats! Cat naps. Dog eats. Dog eats. Dog naps. Owl naps."
  expect cat_texts(text, 2) == ["Cat eats.", "Cat naps."]
}

test "a full sentence is preferred to a fragment" {
  expect cat_texts("Cat eats. Dog eats. The CAT  sat on\r\n\tthe mat.", 1)
    == ["The CAT  sat on\r\n\tthe mat."]
}

test "a sentence that could take over a terminal isn't quoted" {
  expect cat_texts("Cat \u{1b}[2J eats. Cat\reats. Dog eats. Cat naps.", 3) == ["Cat naps."]
}

test "each sentence with the word can be quoted once, with its place" (
  texts: List<List<List<Animal>>>,
) {
  var documents: List<Document> = [Document { name: "0", text: "dog cat." }]
  for text in texts {
    documents.push(Document { name: "{documents.size}", text: prose(text) })
  }

  period = Period(documents, :prose)
  var wanted = Set<Text>()
  for sentence in period.sentences {
    text = documents[sentence.document].text[sentence.span.start..sentence.span.end]
    if text.contains("cat") { wanted.add(text) }
  }

  found = cat_examples(period, wanted.size + 1)
  expect found.size == wanted.size and Set.of(found.map(example => example.text)) == wanted
  for example in found {
    source = documents.first_where(each => each.name == example.file) else panic("no such file")
    expect source.text[example.offset..].starts_with(example.text)
    expect source.text[..example.offset].count("\n") == example.line - 1
  }
}
