// How examples are quoted, and shortened by --quote-words.
import json
import server/scenarios { run_command, write_file }
import ./outputs { Heading, JsonUsage, json_output, mouse_entry, text_output }
import ./toy_corpus { compare, new_toy, old_toy, toy, with_periods, with_toy }

test "examples are quoted under their own period, with their line breaks" with scenarios {
  entry = mouse_entry(["old.txt:1", "> Mouse eats."], ["new.txt:2", "> MOUSE", ">   clicks!"])
  with_periods(old_toy, new_toy.replace(" Mouse clicks.", "\nMOUSE\n  clicks!"), () => {
    expect compare("--top 1") == text_output(Heading {}, entry)
  })
}

test "lines and offsets count all of a file, and totals all of its pages" with scenarios {
  start = each("\u{feff}", "   ")
  later = "{start}\r\n \r\n{"Pen clicks.\n".repeat(70)}{toy("MOUSE clicks", ending: "!\n")}"
  with_periods(old_toy, later, () => {
    document = json.parse(compare("--json --word mouse").stdout)
    expect document.at("totals").at("later").json() == `{"files":1,"sentences":170,"words":340}`
    expect document.at("entries").item(0).at("usage").at("later").at("examples").json()
      == `[{"file":"new.txt","line":75,"offset":868,"text":"MOUSE clicks!"}]`
  })
}

test "a sentence with a vertical tab, U+0085 or an escape is counted, but not quoted"
    with scenarios {
  earlier = "{old_toy}Mouse\u{b}eats. Mouse\u{85}eats. Mouse \u{1b} eats. Mouse\teats.\n"
  entry = mouse_entry(
    ["old.txt:1", "> Mouse eats.", "old.txt:21", "> Mouse\teats."],
    ["new.txt:1", "> Mouse clicks."],
    uses: (24, 20),
  )
  with_periods(earlier, new_toy, () => {
    expect compare("--word mouse --examples 5")
      == text_output(Heading { words: (208, 200), sentences: (104, 100) }, entry)
  })
}

// The toy, with one more sentence on line 21 of each period.
fn with_sentences(earlier: Str, later: Str, scene: fn()) {
  with_periods("{old_toy}{earlier}\n", "{new_toy}{later}\n", scene)
}

test "--quote-words shortens and marks just the long examples" with scenarios {
  earlier = "The mouse eats cheese, bread and seeds."
  later = "A mouse clicks twice on the small icon."
  entry = mouse_entry(
    ["old.txt:21 (shortened)", "> The mouse eats cheese", "old.txt:1", "> Mouse eats."],
    ["new.txt:21 (shortened)", "> A mouse clicks twice", "new.txt:1", "> Mouse clicks."],
    uses: (21, 21),
  )
  with_sentences(earlier, later, () => {
    expect compare("--word mouse --quote-words 4")
      == text_output(Heading { words: (207, 208), sentences: (101, 101) }, entry)
  })
}

test "with --quote-words, --json says of every example whether it's shortened" with scenarios {
  earlier: List<Text> = [
    `{"file":"old.txt","line":21,"offset":1120,"text":"The mouse eats cheese and bread!","shortened":false}`,
    `{"file":"old.txt","line":1,"offset":20,"text":"Mouse eats.","shortened":false}`,
  ]
  later: List<Text> = [
    `{"file":"new.txt","line":21,"offset":1160,"text":"A mouse clicks twice on the","shortened":true}`,
    `{"file":"new.txt","line":1,"offset":20,"text":"Mouse clicks.","shortened":false}`,
  ]
  expected = json_output(
    Heading { words: (206, 207), sentences: (101, 101) },
    JsonUsage { count: 21, examples: earlier },
    JsonUsage { count: 21, examples: later },
  )
  with_sentences("The mouse eats cheese and bread!", "A mouse clicks twice on the icon.", () => {
    expect compare("--word mouse --json --quote-words 6") == expected
  })
}

test "--quote-words counts words as the totals do, and keeps opening punctuation" with scenarios {
  earlier = "“Well-fed mouse eats, doesn’t café crème tempt it?”"
  later = "(My mouse clicks: 3.14 times a second, they say.)"
  entry = mouse_entry(
    ["old.txt:21 (shortened)", "> “Well-fed mouse eats, doesn’t café"],
    ["new.txt:21 (shortened)", "> (My mouse clicks: 3.14 times"],
    uses: (21, 21),
  )
  with_sentences(earlier, later, () => {
    expect compare("--word mouse --examples 1 --quote-words 6")
      == text_output(Heading { words: (209, 210), sentences: (101, 101) }, entry)
  })
}

test "a shortened quote keeps its line breaks" with scenarios {
  earlier = "The mouse eats\n  old cheese\n  and stale bread."
  later = "A mouse\nclicks\ntwice on the\nsmall icon."
  entry = mouse_entry(
    ["old.txt:21 (shortened)", "> The mouse eats", ">   old cheese"],
    ["new.txt:21 (shortened)", "> A mouse", "> clicks", "> twice on"],
    uses: (21, 21),
  )
  with_sentences(earlier, later, () => {
    expect compare("--word mouse --examples 1 --quote-words 5")
      == text_output(Heading { words: (208, 208), sentences: (101, 101) }, entry)
  })
}

test "--quote-words counts rare and ignored words, and takes a variant for the word"
    with scenarios {
  earlier = "In 1611 Tom's mous eats cheese and bread."
  later = "Ann has 2 mice beside her new keyboard."
  entry = """
    1. mouse
      2 of 2 neighbors changed, noise 0; uses: 21 old, 21 new
      old forms: mouse 20, mous 1
      new forms: mouse 20, mice 1
      old: cat, owl
           old.txt:21 (shortened)
           > In 1611 Tom's mous eats
      new: key, pen
           new.txt:21 (shortened)
           > Ann has 2 mice beside
    """
  with_sentences(earlier, later, () => {
    write_file("variants.txt", "mouse mous mice\n")
    write_file("names.txt", "ann tom's\n")
    lists = "--variants variants.txt --ignore names.txt --ignore-numbers"
    expect compare("--word mouse --examples 1 {lists} --quote-words 5")
      == text_output(Heading { words: (208, 208), sentences: (101, 101), ignored: 0 }, entry)
  })
}

test "sentences that read the same once they're shortened are separate examples" with scenarios {
  earlier = "Mouse eats cheese and bread at night."
  later = "Mouse clicks wake the screen at once."
  entry = mouse_entry(
    ["old.txt:21 (shortened)", "> Mouse", "old.txt:1 (shortened)", "> Mouse"],
    ["new.txt:21 (shortened)", "> Mouse", "new.txt:1 (shortened)", "> Mouse"],
    uses: (21, 21),
  )
  with_sentences(earlier, later, () => {
    expect compare("--word mouse --quote-words 1")
      == text_output(Heading { words: (207, 207), sentences: (101, 101) }, entry)
  })
}

test "a word that's late in its sentence is still quoted, under the quote's own line"
    with scenarios {
  earlier = "“At night,\nin the barn,\nthe grey\nmouse eats cheese.”"
  later = "She clicks twice\non it with her mouse!"
  entry = mouse_entry(
    ["old.txt:23 (shortened)", "> the grey", "> mouse eats"],
    ["new.txt:22 (shortened)", "> it with her mouse"],
    uses: (21, 21),
  )
  with_sentences(earlier, later, () => {
    expect compare("--word mouse --examples 1 --quote-words 4")
      == text_output(Heading { words: (210, 208), sentences: (101, 101) }, entry)
  })
}

test "--quote-words takes a whole number of at least 1, and --help gives it" with scenarios {
  with_toy(() => {
    for value in ["0", "few", "-1", "2.5", ""] {
      refused = compare("--word mouse --quote-words {value}")
      expect refused.exit_code == 2 and refused.stdout == ""
      expect refused.stderr.contains("quote-words")
    }

    expect run_command("--help").stdout.contains("--quote-words N")
  })
}
