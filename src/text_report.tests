import ./examples { Example }
import ./report { NamedNeighbor }

fn usage_with(example: Example) -> Usage {
  neighbor = NamedNeighbor { word: "cat", similarity: 0.5, shared: false }
  Usage { count: 1200, neighbors: [neighbor], examples: [example] }
}

fn printed(example: Example, change: Size, noise: Size) -> Text {
  later = Usage { count: 7, neighbors: [], examples: [] }
  usage = Both { earlier: usage_with(example), later }
  var out = ""
  add_entry(edit out, Entry {
    rank: 3,
    word: "mouse",
    change,
    noise,
    within_noise: change <= noise,
    usage,
  })

  out
}

const plain_example = Example { file: "a", line: 4, offset: 9, text: "Mouse eats." }

test "an entry shows its change, its noise and its mark" {
  expect printed(plain_example, 1, 5) == """

    3. mouse  [within noise]
      1 of 1 neighbor changed, noise 5; uses: 1,200 old, 7 new
      old: cat
           a:4
           > Mouse eats.
      new: [no neighbors]

    """
  expect printed(plain_example, 1, 0).starts_with("\n3. mouse\n")
}

type Piece = word | space | tab | line_feed | both_breaks

test "a quote can be read back from its lines unchanged" (pieces: List<Piece>) {
  text = pieces.map(piece => ["é", " ", "\t", "\n", "\r\n"][Int(piece)]).join("")
  lines = printed(Example { ..plain_example, text }, 1, 0).split('\n').list()
  expect lines.filter_map(line => line.strip_prefix("{indent}> ")).join("\n") == text
}

test "a file's name can't take over the terminal, or start a line" {
  shown = printed(Example { ..plain_example, file: "a\u{1b}[2J\n1. forged" }, 1, 0)
  expect not shown.has(0x1b) and not shown.contains("\n1. forged")
}
