import random
import ./fixtures { Animal, variants_of }

test "chains are followed to their end, by any number of routes" {
  variants = variants_of("loved loued\nlove love loved loue loue\nloue loued\nalone")
  expect ["love", "loved", "loued", "loue"].all(form => variants.head(form) == "love")
  expect ["alone", "unlisted"].all(form => variants.head(form) == form)
}

test "a word can't end at two heads" {
  expect variants_of("leaf leaves\nleave left\nleft leaves\nleaves leaues") fails :two_heads(
    "leaves",
    "leaf",
    "leave",
  )
}

test "a circle is refused, even if there's a way out of it" {
  expect variants_of("a b tail\nb a\n{each("", "head a")}") fails :circle("a" | "b")
}

// The words that can be reached from `word` in one step or more.
fn plain_ancestors(word: Str, lines: [Line]) -> Set<Text> {
  var found = Set<Text>()
  for _ in lines {
    for line in lines {
      if line.any(form => form != line[0] and (form == word or found.has(form))) {
        found.add(line[0])
      }
    }
  }

  found
}

fn plain_ends(word: Str, lines: [Line]) -> List<Text> {
  (plain_ancestors(word, lines).keys() + [word]).filter(
    end => plain_ancestors(end, lines).is_empty()
  )
}

test "any lines are resolved or refused as a plain search would have it" (seed: Int) {
  var rng = random.new(seed)
  words: List<Text> = Animal.all.map(animal => animal.name)
  lines = List.filled_by(rng.below(7), _ => List.filled_by(rng.below(4), _ => words[rng.below(5)]))
  variants = resolve(lines) catch e {
    match e {
      :circle(word) => expect plain_ancestors(word, lines).has(word)
      :two_heads(word, first, second) => {
        ends = plain_ends(word, lines)
        expect first != second and ends.has(first) and ends.has(second)
      }
    }

    return
  }

  for word in words {
    expect not plain_ancestors(word, lines).has(word)
    expect plain_ends(word, lines) == [variants.head(word)]
  }
}
