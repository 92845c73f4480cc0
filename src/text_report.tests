import random
import ./examples { Example }
import ./fixtures { line_endings }
import ./report { NamedNeighbor }

fn usage_with(example: Example) -> Usage {
  neighbor = NamedNeighbor { word: "cat", similarity: 0.5, shared: false }
  Usage { count: 1200, neighbors: [neighbor], examples: [example] }
}

fn printed(example: Example, change: Size, noise: Size) -> Text {
  later = Usage { count: 7, neighbors: [], examples: [] }
  usage = Both { earlier: usage_with(example), later }
  var out = ""
  add_entry(edit out, Entry {
    rank: 3,
    word: "mouse",
    change,
    noise,
    within_noise: change <= noise,
    usage,
  })

  out
}

const plain_example = Example { file: "a", line: 4, offset: 9, text: "Mouse eats." }

test "an entry shows its change, its noise and its mark" {
  expect printed(plain_example, 1, 5) == """

    3. mouse  [within noise]
      1 of 1 neighbor changed, noise 5; uses: 1,200 old, 7 new
      old: cat
           a:4
           > Mouse eats.
      new: [no neighbors]

    """
  expect printed(plain_example, 1, 0).starts_with("\n3. mouse\n")
}

type Piece = word | space | tab | line_feed | both_breaks

test "a quote can be read back from its lines unchanged" (pieces: List<Piece>) {
  text = pieces.map(piece => ["é", " ", "\t", "\n", "\r\n"][Int(piece)]).join("")
  lines = printed(Example { ..plain_example, text }, 1, 0).split('\n').list()
  expect lines.filter_map(line => line.strip_prefix("{indent}> ")).join("\n") == text
}

test "each of a quote's lines is printed on its own, and can't overwrite another" (seed: Int) {
  pieces = line_endings + ["\u{2029}", "é", " "]
  var rng = random.new(seed), text = "", expected = ""
  for _ in 0..rng.below(12) {
    piece = pieces[rng.below(pieces.size)]
    if text.ends_with("\r") and piece == "\n" { continue }  // CR LF is a piece of its own.
    text.add(piece)
    expected.add(match piece {
      "é" | " " => piece
      "\r\n" => "\r\n{indent}> "
      else => "\n{indent}> "
    })
  }

  shown = printed(Example { ..plain_example, text }, 1, 0)
  expect shown.contains("a:4\n{indent}> {expected}\n  new:")
  expect shown.replace("\r\n", "\n").char_list().all(c => c == '\n' or not c.is_unsafe_to_print())
}

test "a file's name can't take over the terminal, or start a line" {
  shown = printed(Example { ..plain_example, file: "a\u{1b}[2J\n1. forged" }, 1, 0)
  expect not shown.has(0x1b) and not shown.contains("\n1. forged")
}
