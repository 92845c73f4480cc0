// Each kind of line break, and words that are broken across lines.
import server/scenarios
import ./outputs { Heading, JsonUsage, json_output, mouse_entry, text_output }
import ./toy_corpus { compare, new_toy, old_toy, toy, with_periods }

test "--lines ends a sentence at each line break" with scenarios {
  with_periods(old_toy.replace(".", ""), new_toy, () => {
    expect compare().stdout.starts_with("Old period: 200 words, 1 sentence,")
    expect compare("--lines").stdout.starts_with("Old period: 200 words, 20 sentences,")
  })
}

test "--lines ends a sentence at a lone CR, and at Unicode's separators" with scenarios {
  (first, second) = each(("\r", "\r"), ("\u{2028}", "\u{2029}"))
  entry = mouse_entry(["old.txt:3", "> Mouse eats"], ["new.txt:3", "> Mouse clicks"])
  with_periods(toy("Mouse eats", ending: first), toy("Mouse clicks", ending: second), () => {
    expect compare("--top 1 --lines") == text_output(Heading {}, entry)
  })
}

test "a blank line of any kind ends a sentence, and so does a paragraph's end" with scenarios {
  (first, second, line) = each(("\r\r", "\r\n\r\n", 5), ("\u{2029}", "\u{2028} \u{2028}", 3))
  entry = mouse_entry(["old.txt:{line}", "> Mouse eats"], ["new.txt:5", "> Mouse clicks"])
  with_periods(toy("Mouse eats", ending: first), toy("Mouse clicks", ending: second), () => {
    expect compare("--top 1") == text_output(Heading {}, entry)
  })
}

test "a quote goes on to a new line at a lone CR or a line separator" with scenarios {
  earlier = toy("Mouse\reats", ending: ". ")
  later = toy("Mouse\u{2028}clicks", ending: ". ")
  entry = mouse_entry(["old.txt:1", "> Mouse", "> eats."], ["new.txt:1", "> Mouse", "> clicks."])
  with_periods(earlier, later, () => {
    expect compare("--top 1") == text_output(Heading {}, entry)
  })
}

test "--json keeps a quote's lone CR" with scenarios {
  expected = json_output(
    Heading {},
    JsonUsage { examples: [`{"file":"old.txt","line":3,"offset":20,"text":"Mouse\reats."}`] },
    JsonUsage { examples: [`{"file":"new.txt","line":3,"offset":20,"text":"Mouse\rclicks."}`] },
  )
  with_periods(toy("Mouse\reats", ending: ".\r"), toy("Mouse\rclicks", ending: ".\r"), () => {
    expect compare("--top 1 --json") == expected
  })
}

test "in a file that has an LF, line numbers count only LFs" with scenarios {
  earlier = toy("Mouse eats", ending: "\n").replace("\nOwl", "\rOwl")
  later = toy("Mouse clicks", ending: "\n").replace("\nOwl", "\u{2028}Owl")
  entry = mouse_entry(["old.txt:2", "> Mouse eats"], ["new.txt:2", "> Mouse clicks"])
  with_periods(earlier, later, () => {
    expect compare("--top 1 --lines") == text_output(Heading {}, entry)
  })
}

test "a word that's broken at a soft hyphen is counted whole, and quoted as written"
    with scenarios {
  broken = toy("Mou\u{ad}\nse eats", 12).replace("Owl eats", "Owl ea\u{ad}\nts")
  entry = mouse_entry(["old.txt:2", "> Mou\u{ad}", "> se eats."], ["new.txt:1", "> Mouse clicks."])
  with_periods(broken + toy("Mouse eats", 8), new_toy, () => {
    expect compare("--word mouse --examples 1") == text_output(Heading {}, entry)
  })
}

test "a title's period isn't a stop, even if the title has a soft hyphen or is broken at one"
    with scenarios {
  earlier = "{old_toy}Old Pro\u{ad}\nf. Lee says the mouse eats.\n"
  later = "{new_toy}Young Pro\u{ad}f. Day says the mouse clicks.\n"
  entry = mouse_entry(
    ["old.txt:21", "> Old Pro\u{ad}", "> f. Lee says the mouse eats."],
    ["new.txt:21", "> Young Pro\u{ad}f. Day says the mouse clicks."],
    uses: (21, 21),
  )
  with_periods(earlier, later, () => {
    expect compare("--word mouse --examples 1")
      == text_output(Heading { words: (207, 207), sentences: (101, 101) }, entry)
  })
}

test "--lines and --quote-words take a broken word as one" with scenarios {
  (hyphen, separator) = ("\u{ad}", "\u{2028}")
  earlier = toy("Mou{hyphen} \r\n\t se eats", ending: "\r\n")
  later = toy("Mou{hyphen}{separator}se clicks", ending: separator)
  old_quote = `"text":"Mou` + hyphen + ` \r\n\t se","shortened":true}`
  new_quote = `"text":"Mou` + hyphen + separator + `se","shortened":true}`
  expected = json_output(
    Heading {},
    JsonUsage { examples: [`{"file":"old.txt","line":3,"offset":20,` + old_quote] },
    JsonUsage { examples: [`{"file":"new.txt","line":3,"offset":22,` + new_quote] },
  )
  with_periods(earlier, later, () => {
    expect compare("--lines --word mouse --quote-words 1 --json") == expected
  })
}

test "a hyphen, a blank line, a paragraph's end or a space still separates words" with scenarios {
  gaps = ["-\n", "\u{ad}\n\n", "\u{ad}\u{2029}", "\u{ad} ", "\u{ad}\r"]  // Only the last joins.
  earlier = "{old_toy}{gaps.map(gap => "Mou{gap}se eats.").join(" ")}\n"
  heading = Heading { words: (214, 200), sentences: (107, 100) }
  with_periods(earlier, new_toy, () => {
    expect compare("--word mouse --examples 0")
      == text_output(heading, mouse_entry([], [], uses: (21, 20)))
  })
}
