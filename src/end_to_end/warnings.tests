// The warnings that the noise may be misjudged.
import server/scenarios { run_command }
import ./outputs { Heading, long_passage, many_neighbors, mouse_entry, short_passage, text_output }
import ./toy_corpus { toy, with_periods, with_toy }

// Thirty words in a ring, each used twice.
const ring = List.filled_by(30, at => "w{at} w{(at + 1) % 30}.\n").join("")

test "more than 25 neighbors get a warning" with scenarios {
  heading = Heading { words: (1200, 1200), sentences: (600, 600), ranked: 30, beyond_noise: 0 }
  with_periods(ring.repeat(20), ring.repeat(20), () => {
    expect run_command("old.txt new.txt --min-count 20 --neighbors 26 --top 0")
      == text_output(heading, "", stderr: many_neighbors)
  })
}

test "a passage of under 500 words gets a warning" with scenarios {
  heading = Heading { words: (1010, 1010), sentences: (505, 505), min_count: 100 }
  entry =
    mouse_entry(["old.txt:1", "> Mouse eats."], ["new.txt:1", "> Mouse clicks."], uses: (101, 101))
  with_periods(toy("Mouse eats", 101), toy("Mouse clicks", 101), () => {
    expect run_command("old.txt new.txt --neighbors 2 --top 1 --passage 499")
      == text_output(heading, entry, stderr: short_passage)
  })
}

test "a passage of half a period gets a warning, even if it's the default" with scenarios {
  heading = Heading { words: (1500, 1000), sentences: (750, 500), min_count: 100 }
  entry =
    mouse_entry(["old.txt:1", "> Mouse eats."], ["new.txt:1", "> Mouse clicks."], uses: (150, 100))
  with_periods(toy("Mouse eats", 150), toy("Mouse clicks", 100), () => {
    expect run_command("old.txt new.txt --neighbors 2 --top 1")
      == text_output(heading, entry, stderr: long_passage)
  })
}

test "on each side of every limit, just the warnings that apply are given, in order"
    with scenarios {
  (earlier, later) = each((1000, 1000), (1000, 1200), (1200, 1000), (1001, 1001), (998, 1200))
  format = each("", "--json")
  with_periods(ring + "w0. ".repeat(earlier - 60), ring + "w0. ".repeat(later - 60), () => {
    for neighbors in [25, 26] {
      for passage in [499, 500, 501, Int.max_value()] {
        var expected = ""
        if neighbors == 26 { expected.add(many_neighbors) }
        if passage == 499 { expected.add(short_passage) }
        if 2 * i128(passage) >= min(earlier, later) { expected.add(long_passage) }

        options = "--neighbors {neighbors} --passage {passage} {format}"
        ran = run_command("old.txt new.txt --min-count 1 --splits 1 --top 0 {options}")
        expect ran.stderr == expected
        expect ran.exit_code == 0 and ran.stdout.contains("noise")
        expect not ran.stdout.contains("warning")
      }
    }
  })
}

test "a run that fails gives no warning" with scenarios {
  rest = each("new.txt", "new.txt --word elf", "x")
  with_toy(() => {
    ran = run_command("old.txt {rest} --neighbors 26 --passage 499")
    expect ran.exit_code != 0 and not ran.stderr.contains("warning")
  })
}
