// These tests run the real main on a simulated machine.
import server/scenarios { CommandResult, run_command, start_command, write_file }
import ./end_to_end/outputs { entry_titles, long_passage, many_neighbors, refusal, short_passage }

const old_text = "Cat eats. Owl eats. Mouse eats.\nKey clicks. Pen clicks.\n"
const new_text = "Cat eats. Owl eats.\nKey clicks. Pen clicks. MOUSE clicks!\n"
const small = "--min-count 2 --neighbors 2 --passage 10"

pub fn with_command(scene: fn()) { scenarios.run(main, autostart: false, scene) }

fn with_corpus(scene: fn()) {
  with_command(() => {
    write_file("old", old_text.repeat(2))
    write_file("new", new_text.repeat(4))
    scene()
  })
}

test "the report" with scenarios {
  expected = """
    Old period: 20 words, 10 sentences, 1 file
    New period: 40 words, 20 sentences, 1 file
    Ranked: 7 words with 2 or more uses in each period
    Beyond noise: 5 words

    Noise is the most neighbors that changed between random halves of one period.
    A neighbor in (parentheses) is one in both periods.

    1. mouse
      2 of 2 neighbors changed, noise 0; uses: 2 old, 4 new
      old: cat, owl
      new: key, pen

    2. cat
      1 of 2 neighbors changed, noise 0; uses: 2 old, 4 new
      old: mouse, (owl)
      new: (owl)

    """
  with_corpus(() => {
    expect run_command("old new {small} --top 2 --examples 0")
      == CommandResult { stdout: expected, stderr: short_passage + long_passage }
    expect run_command("old new {small}").stdout.contains("\n6. clicks  [within noise]\n")
  })
}

test "--hide-noise leaves out the marked words" with scenarios {
  with_corpus(() => {
    expect entry_titles(run_command("old new {small}")).size == 7
    expect entry_titles(run_command("old new {small} --hide-noise"))
      == ["1. mouse", "2. cat", "3. key", "4. owl", "5. pen"]
  })
}

test "--json has the same findings, with similarities and offsets" with scenarios {
  with_corpus(() => {
    document = json.parse(run_command("old new {small} --json").stdout)
    entry = document.at("entries").item(0)
    expect entry.at("word").text() == "mouse" and not entry.at("within_noise").bool()
    later = entry.at("usage").at("later")
    expect later.at("count").int() == 4
    expect later.at("neighbors").item(0).json() == `{"word":"key","similarity":1,"shared":false}`
    expect later.at("examples").json()
      == `[{"file":"new","line":2,"offset":44,"text":"MOUSE clicks!"}]`
  })
}

test "each option reaches the method" with scenarios {
  with_corpus(() => {
    printed = run_command("old new {small} --window 9 --splits 7 --seed -3 --json").stdout
    expect json.parse(printed).at("method").json()
      == `{"min_count":2,"window":9,"neighbors":2,"splits":7,"passage":10,"seed":-3}`
  })
}

test "a period may be a tree of files, and hidden ones are left out" with scenarios {
  with_corpus(() => {
    for name in ["a", "deep/b", ".notes", "deep/.c", ".git/d"] {
      write_file("tree/{name}", old_text)
    }

    expect run_command("tree new {small}").stdout
      .starts_with("Old period: 20 words, 10 sentences, 2 files\n")
  })
}

test "input that can't be compared is refused" with scenarios {
  with_corpus(() => {
    write_file("tree/latin1", [u8(0xe9)])
    write_file("empty", "")
    expect run_command("old x") == refusal(2, `"x": no such file or folder`)
    expect run_command("old tree") == refusal(2, `"tree/latin1": it isn't UTF-8 text`)
    for both in ["old old", "tree tree/latin1", "tree/latin1 tree"] {
      expect run_command(both)
        == refusal(2, "OLD and NEW overlap, so some text would be in both periods")
    }

    too_few = "too few words to compare: 0 with 2 or more uses in each period"
    expect run_command("old empty {small}")
      == refusal(1, "{too_few}. Add text, or lower --min-count or --neighbors")
    for option in ["min-count", "window", "neighbors", "splits", "passage"] {
      expect run_command("old new --{option} 0").exit_code == 2
    }
  })
}

test "a reader that goes away ends the tool with 141" with scenarios {
  with_corpus(() => {
    process = start_command("old new {small}")
    process.close_output()
    expect process.wait_for_exit(1m) == 141
  })
}

test "of several unreadable inputs, the first is reported" with scenarios {
  with_corpus(() => {
    for name in ["tree/a", "tree/b", "latin1"] { write_file(name, [u8(0xe9)]) }
    for later in ["latin1", "missing"] {
      expect run_command("tree {later}") == refusal(2, `"tree/a": it isn't UTF-8 text`)
    }
  })
}

test "every file is in one run, in order" (sizes: List<u16>) {
  files = List.filled_by(sizes.size, at => Source { name: "{at}", path: "file", size: sizes[at] })
  runs = share_out(files, 20_000)
  expect runs.size > 0 and runs.flatten().map(file => file.name) == files.map(file => file.name)
}
