// These tests run the real main on a simulated machine.
import server/scenarios { CommandResult, run_command, start_command, write_file }
import ./end_to_end/outputs { entry_titles, long_passage, many_neighbors, refusal, short_passage }

const old_text = "Cat eats. Owl eats. Mouse eats.\nKey clicks. Pen clicks.\n"
const new_text = "Cat eats. Owl eats.\nKey clicks. Pen clicks. MOUSE clicks!\n"
const small = "--min-count 2 --neighbors 2 --passage 10"

pub fn with_command(scene: fn()) { scenarios.run(main, autostart: false, scene) }

fn with_corpus(scene: fn()) {
  with_command(() => {
    write_file("old", old_text.repeat(2))
    write_file("new", new_text.repeat(4))
    scene()
  })
}

test "the report" with scenarios {
  expected = """
    Old period: 20 words, 10 sentences, 1 file
    New period: 40 words, 20 sentences, 1 file
    Ranked: 7 words with 2 or more uses in each period
    Beyond noise: 5 words

    Noise is the most neighbors that changed between random halves of one period.
    A neighbor in (parentheses) is one in both periods.

    1. mouse
      2 of 2 neighbors changed, noise 0; uses: 2 old, 4 new
      old: cat, owl
      new: key, pen

    2. cat
      1 of 2 neighbors changed, noise 0; uses: 2 old, 4 new
      old: mouse, (owl)
      new: (owl)

    """
  with_corpus(() => {
    expect run_command("old new {small} --top 2 --examples 0")
      == CommandResult { stdout: expected, stderr: short_passage + long_passage }
    expect run_command("old new {small}").stdout.contains("\n6. clicks  [within noise]\n")
  })
}

test "--hide-noise leaves out the marked words" with scenarios {
  with_corpus(() => {
    expect entry_titles(run_command("old new {small}")).size == 7
    expect entry_titles(run_command("old new {small} --hide-noise"))
      == ["1. mouse", "2. cat", "3. key", "4. owl", "5. pen"]
  })
}

test "--json has the same findings, with similarities and offsets" with scenarios {
  with_corpus(() => {
    document = json.parse(run_command("old new {small} --json").stdout)
    entry = document.at("entries").item(0)
    expect entry.at("word").text() == "mouse" and not entry.at("within_noise").bool()
    later = entry.at("usage").at("later")
    expect later.at("count").int() == 4
    expect later.at("neighbors").item(0).json() == `{"word":"key","similarity":1,"shared":false}`
    expect later.at("examples").json()
      == `[{"file":"new","line":2,"offset":44,"text":"MOUSE clicks!"}]`
  })
}

test "each option reaches the method" with scenarios {
  with_corpus(() => {
    printed = run_command("old new {small} --window 9 --splits 7 --seed -3 --json").stdout
    expect json.parse(printed).at("method").json()
      == `{"min_count":2,"window":9,"neighbors":2,"splits":7,"passage":10,"seed":-3}`
  })
}

test "a period may be a tree of files, and hidden ones are left out" with scenarios {
  with_corpus(() => {
    for name in ["a", "deep/b", ".notes", "deep/.c", ".git/d"] {
      write_file("tree/{name}", old_text)
    }

    expect run_command("tree new {small}").stdout
      .starts_with("Old period: 20 words, 10 sentences, 2 files\n")
  })
}

test "input that can't be compared is refused" with scenarios {
  with_corpus(() => {
    write_file("tree/latin1", [u8(0xe9)])
    write_file("empty", "")
    expect run_command("old x") == refusal(2, `"x": no such file or folder`)
    expect run_command("old tree") == refusal(2, `"tree/latin1": it isn't UTF-8 text`)
    for both in ["old old", "tree tree/latin1", "tree/latin1 tree"] {
      expect run_command(both)
        == refusal(2, "OLD and NEW overlap, so some text would be in both periods")
    }

    too_few = "too few words to compare: 0 with 2 or more uses in each period"
    expect run_command("old empty {small}")
      == refusal(1, "{too_few}. Add text, or lower --min-count or --neighbors")
    for option in ["min-count", "window", "neighbors", "splits", "passage"] {
      expect run_command("old new --{option} 0").exit_code == 2
    }
  })
}

test "a reader that goes away ends the tool with 141" with scenarios {
  with_corpus(() => {
    process = start_command("old new {small}")
    process.close_output()
    expect process.wait_for_exit(1m) == 141
  })
}

test "of several unreadable inputs, the first is reported" with scenarios {
  with_corpus(() => {
    for name in ["tree/a", "tree/b", "latin1"] { write_file(name, [u8(0xe9)]) }
    for later in ["latin1", "missing"] {
      expect run_command("tree {later}") == refusal(2, `"tree/a": it isn't UTF-8 text`)
    }
  })
}

test "every file is in one run, in order" (sizes: List<u16>) {
  files = List.filled_by(sizes.size, at => Source { name: "{at}", path: "file", size: sizes[at] })
  runs = share_out(files, 20_000)
  expect runs.size > 0 and runs.flatten().map(file => file.name) == files.map(file => file.name)
}

fn toy_report(
  old_line: Int,
  new_line: Int,
  old_quote: Str = "Mouse eats",
  new_quote: Str = "Mouse clicks",
) -> CommandResult {
  stdout = """
    Old period: 200 words, 100 sentences, 1 file
    New period: 200 words, 100 sentences, 1 file
    Ranked: 7 words with 20 or more uses in each period
    Beyond noise: 5 words

    Noise is the most neighbors that changed between random halves of one period.
    A neighbor in (parentheses) is one in both periods.

    1. mouse
      2 of 2 neighbors changed, noise 0; uses: 20 old, 20 new
      old: cat, owl
           old.txt:{old_line}
           > {old_quote}
      new: key, pen
           new.txt:{new_line}
           > {new_quote}

    """
  CommandResult { stdout, stderr: short_passage }
}

// A line of README.md's toy.
const toy_line = "Cat eats. Owl eats. Mouse eats. Key clicks. Pen clicks.\n"
const moved_line = toy_line.replace("Mouse eats", "Mouse clicks")

// Thirty words in a ring, each used twice.
const ring = List.filled_by(30, at => "w{at} w{(at + 1) % 30}.\n").join("")

test "more than 25 neighbors get a warning" with scenarios {
  stdout = """
    Old period: 1,200 words, 600 sentences, 1 file
    New period: 1,200 words, 600 sentences, 1 file
    Ranked: 30 words with 20 or more uses in each period
    Beyond noise: 0 words

    Noise is the most neighbors that changed between random halves of one period.
    A neighbor in (parentheses) is one in both periods.

    """
  with_corpus(() => {
    for name in ["old.txt", "new.txt"] { write_file(name, ring.repeat(20)) }
    expect run_command("old.txt new.txt --min-count 20 --neighbors 26 --top 0")
      == CommandResult { stdout, stderr: many_neighbors }
  })
}

// Compares README.md's toys, with these numbers of lines.
fn expect_toy_warning(earlier: Int, later: Int, options: Str, stderr: Str) {
  stdout = toy_report(1, 1, "Mouse eats.", "Mouse clicks.").stdout
    .replace(
      "Old period: 200 words, 100",
      "Old period: {(10 * earlier).with_commas()} words, {5 * earlier}",
    )
    .replace(
      "New period: 200 words, 100",
      "New period: {(10 * later).with_commas()} words, {5 * later}",
    )
    .replace("20 or more", "100 or more")
    .replace("20 old, 20 new", "{earlier} old, {later} new")
  write_file("old.txt", toy_line.repeat(earlier))
  write_file("new.txt", moved_line.repeat(later))
  expect run_command("old.txt new.txt --neighbors 2 --top 1 {options}")
    == CommandResult { stdout, stderr }
}

test "a passage of under 500 words gets a warning" with scenarios {
  with_corpus(() => expect_toy_warning(101, 101, "--passage 499", short_passage))
}

test "a passage of half a period gets a warning, even if it's the default" with scenarios {
  with_corpus(() => expect_toy_warning(150, 100, "", long_passage))
}

test "on each side of every limit, just the warnings that apply are given, in order"
    with scenarios {
  (earlier, later) = each((1000, 1000), (1000, 1200), (1200, 1000), (1001, 1001), (998, 1200))
  format = each("", "--json")
  with_corpus(() => {
    write_file("old", ring + "w0. ".repeat(earlier - 60))
    write_file("new", ring + "w0. ".repeat(later - 60))
    for neighbors in [25, 26] {
      for passage in [499, 500, 501, Int.max_value()] {
        var expected = ""
        if neighbors == 26 { expected.add(many_neighbors) }
        if passage == 499 { expected.add(short_passage) }
        if 2 * i128(passage) >= min(earlier, later) { expected.add(long_passage) }

        options = "--neighbors {neighbors} --passage {passage} {format}"
        ran = run_command("old new --min-count 1 --splits 1 --top 0 {options}")
        expect ran.stderr == expected
        expect ran.exit_code == 0 and ran.stdout.contains("noise")
        expect not ran.stdout.contains("warning")
      }
    }
  })
}

test "a run that fails gives no warning" with scenarios {
  with_corpus(() => {
    ran = run_command("old {each("new", "new --word elf", "x")} --neighbors 26 --passage 499")
    expect ran.exit_code != 0 and not ran.stderr.contains("warning")
  })
}
