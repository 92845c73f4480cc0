// These tests run the real main on a simulated machine. end_to_end/ has a file for each other
// subject.
import server/scenarios { run_command, start_command }
import ./end_to_end/outputs { Heading, entry_titles, long_passage, short_passage, text_output }
import ./end_to_end/toy_corpus { compare, old_toy, small, toy, with_periods, with_toy }

pub fn with_command(scene: fn()) { scenarios.run(main, autostart: false, scene) }

test "the report" with scenarios {
  command = "old.txt new.txt --min-count 2 --neighbors 2 --passage 10"
  heading = Heading { words: (20, 40), sentences: (10, 20), min_count: 2 }
  entries = """
    1. mouse
      2 of 2 neighbors changed, noise 0; uses: 2 old, 4 new
      old: cat, owl
      new: key, pen

    2. cat
      1 of 2 neighbors changed, noise 0; uses: 2 old, 4 new
      old: mouse, (owl)
      new: (owl)
    """
  with_periods(toy("Mouse eats", 2), toy("MOUSE clicks", 4), () => {
    expect run_command("{command} --top 2 --examples 0")
      == text_output(heading, entries, stderr: short_passage + long_passage)
    expect run_command(command).stdout.contains("\n6. clicks  [within noise]\n")
  })
}

test "--hide-noise leaves out the marked words" with scenarios {
  entries = """
    1. mouse
      2 of 2 neighbors changed, noise 0; uses: 20 old, 20 new
      old: cat, owl
      new: key, pen

    2. cat
      1 of 2 neighbors changed, noise 0; uses: 20 old, 20 new
      old: mouse, (owl)
      new: (owl)

    3. key
      1 of 2 neighbors changed, noise 0; uses: 20 old, 20 new
      old: (pen)
      new: mouse, (pen)

    4. owl
      1 of 2 neighbors changed, noise 0; uses: 20 old, 20 new
      old: (cat), mouse
      new: (cat)

    5. pen
      1 of 2 neighbors changed, noise 0; uses: 20 old, 20 new
      old: (key)
      new: (key), mouse
    """
  with_toy(() => {
    expect entry_titles(compare()).size == 7
    expect compare("--hide-noise --examples 0") == text_output(Heading {}, entries)
  })
}

test "--json has the same findings, with similarities and offsets" with scenarios {
  with_periods(old_toy, toy("MOUSE clicks", 40, "!\n"), () => {
    document = json.parse(compare("--json").stdout)
    entry = document.at("entries").item(0)
    expect entry.at("word").text() == "mouse" and not entry.at("within_noise").bool()
    later = entry.at("usage").at("later")
    expect later.at("count").int() == 40
    expect later.at("neighbors").item(0).json() == `{"word":"key","similarity":1,"shared":false}`
    expect later.at("examples").json()
      == `[{"file":"new.txt","line":3,"offset":20,"text":"MOUSE clicks!"}]`
  })
}

test "each option reaches the method" with scenarios {
  with_toy(() => {
    printed = compare("--window 9 --splits 7 --seed -3 --json").stdout
    expect json.parse(printed).at("method").json()
      == `{"min_count":20,"window":9,"neighbors":2,"splits":7,"passage":10,"seed":-3}`
  })
}

test "a reader that goes away ends the tool with 141" with scenarios {
  with_toy(() => {
    process = start_command("old.txt new.txt {small}")
    process.close_output()
    expect process.wait_for_exit(1m) == 141
  })
}
