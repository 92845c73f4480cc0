// Merging words by --variants, and leaving them out by --ignore and --ignore-numbers.
import server/scenarios { write_file }
import ./outputs { Heading, JsonUsage, json_output, refusal, text_output }
import ./toy_corpus { compare, new_toy, old_toy, toy, with_periods, with_toy }

test "a list that can't be read, or has a bad entry, is refused" with scenarios {
  option = each("--variants", "--ignore")
  with_toy(() => {
    write_file("list.txt", "# spellings\nmouse mous\ntoday to-day\n")
    write_file("latin1", [u8(0xe9)])
    write_file("hostile", "a\u{1b}[2J")
    expect compare("{option} list.txt") == refusal(2, `list.txt:3: "to-day" isn't exactly one word`)
    expect compare("{option} x") == refusal(2, `"x": no such file or folder`)
    expect compare("{option} latin1") == refusal(2, `"latin1": it isn't UTF-8 text`)
    complaint = compare("{option} hostile").stderr
    expect complaint.contains("hostile:1") and not complaint.has(0x1b)
  })
}

test "variants that don't have one head are refused" with scenarios {
  (list, message) = each(
    ("leaf leaves\nleave leaves\n", `"leaves" is a variant of both "leaf" and "leave"`),
    ("mouse mouses\nmouses mouse\n", `"mouse" is in a circle of variants`),
  )
  with_toy(() => {
    write_file("list.txt", list)
    expect compare("--variants list.txt") == refusal(2, message)
  })
}

test "the report gives a merged word's forms, and quotes them as they were written" with scenarios {
  earlier = toy("Mous eateth", 12, ".\n") + toy("Mouse eats", 8, ".\n")
  entry = """
    1. mouse
      2 of 2 neighbors changed, noise 0; uses: 20 old, 20 new
      old forms: mous 12, mouse 8
      new forms: mouse 20
      old: cat, owl
           old.txt:3
           > Mous eateth.
           old.txt:63
           > Mouse eats.
      new: key, pen
           new.txt:3
           > Mouse clicks.
    """
  with_periods(earlier, toy("Mouse clicks", 20, ".\n"), () => {
    write_file("list.txt", "mouse mous\neats eateth\n")
    expect compare("--top 1 --variants list.txt") == text_output(Heading {}, entry)
  })
}

test "the lines of forms aren't wrapped, and are there if only a variant is used" with scenarios {
  forms = List.filled_by(20, number => "mouse{number + 10}")
  with_periods(old_toy, new_toy + "Mouse. ".repeat(980) + forms.join(" "), () => {
    write_file("list", "rodent mouse {forms.join(" ")}\nfeline cat")
    printed = compare("--variants list").stdout
    expect printed.contains("\n  new forms: mouse 1,000, {forms.join(" 1, ")} 1\n")
    expect printed.contains("\n  old forms: cat 20\n  new forms: cat 20\n")
  })
}

test "variants that aren't used only show in JSON" with scenarios {
  with_periods(old_toy, toy("MOUSE clicks", 40), () => {
    write_file("list", each("", "mouse mice"))
    expect compare("--variants list") == compare()
    expect compare("--variants list --json").stdout
      .contains(`{"count":40,"forms":[{"form":"mouse","count":40}],"neighbors":`)
  })
}

test "--json has the forms from several lists, and the number of ignored words" with scenarios {
  earlier = toy("Myce eat", 6, ".\n") + toy("Mouſe eats", 8, ".\n") + toy("Mice eat", 6, ".\n")
  old_usage = JsonUsage {
    forms: [`{"form":"mouse","count":8}`, `{"form":"mice","count":6}`, `{"form":"myce","count":6}`],
    examples: [
      `{"file":"old.txt","line":3,"offset":20,"text":"Myce eat."}`,
      `{"file":"old.txt","line":33,"offset":344,"text":"Mouſe eats."}`,
    ],
  }

  new_usage = JsonUsage {
    forms: [`{"form":"mouse","count":20}`],
    examples: [`{"file":"new.txt","line":3,"offset":20,"text":"Mouse clicks."}`],
  }

  with_periods(earlier, toy("Mouse clicks", 20, ".\n"), () => {
    write_file(
      "spelling.txt",
      "\u{feff}# old spellings, by hand\r\n\r\nMice\tMYCE\r\nhave haue\r\n",
    )
    write_file("lemmas.txt", "mouse mouse mice\neats eat\nmouſe  myce")
    lists = "--variants spelling.txt --variants lemmas.txt --ignore-numbers"
    expect compare("--top 1 {lists} --word Myce --word mouse --json")
      == json_output(Heading { ignored: 0 }, old_usage, new_usage)
  })
}

test "--ignore leaves out the words of several lists, with their variants" with scenarios {
  earlier = "The cat eats.\nOwl eats.\nYe mouse eats.\nThe key clicks.\nPen clicks.\n".repeat(20)
  heading = Heading { words: (260, 260), ranked: 6, ignored: 2, beyond_noise: 4 }
  entry = """
    1. mouse
      2 of 2 neighbors changed, noise 0; uses: 20 old, 20 new
      old: cat
           old.txt:3
           > Ye mouse eats.
      new: key, pen
           new.txt:3
           > The mouse clicks.
    """
  with_periods(earlier, earlier.replace("Ye mouse eats", "The mouse clicks"), () => {
    write_file("list.txt", "the ye\nmouse mice\n")
    write_file("stop.txt", "YE unicorn\n")
    write_file("names.txt", "owl\n")
    expect compare("--top 1 --variants list.txt --ignore stop.txt --ignore names.txt")
      == text_output(heading, entry)
    expect compare("--ignore names.txt").stdout.contains("\nIgnored: 1 word\n")
    expect compare("--ignore stop.txt").stdout.contains("\nIgnored: 0 words\n")
  })
}

test "an ignored number keeps its place, and a merged title still isn't a stop" with scenarios {
  earlier =
    "Cat eats 1.\nOwl ١٢ eats.\nMouse eats.\nKey clicks.\nPen clicks.\nMr. 2 b52.\n".repeat(20)
  heading = Heading {
    words: (300, 300),
    sentences: (120, 120),
    ranked: 10,
    ignored: 2,
    beyond_noise: 4,
  }

  entry = """
    1. mouse
      2 of 2 neighbors changed, noise 0; uses: 20 old, 20 new
      old: cat
           old.txt:3
           > Mouse eats.
      new: key, pen
           new.txt:3
           > Mouse clicks.
    """
  with_periods(earlier, earlier.replace("Mouse eats", "Mouse clicks"), () => {
    write_file("list.txt", "two 2\nmister mr\n")
    expect compare("--window 1 --variants list.txt --ignore-numbers --word mouse")
      == text_output(heading, entry)
  })
}

test "ignoring can leave too few words" with scenarios {
  too_few =
    "too few words to compare: 3 with 20 or more uses in each period, apart from ignored ones"
  with_toy(() => {
    write_file("stop", "cat owl key pen")
    expect compare("--ignore stop")
      == refusal(1, "{too_few}. Add text, or lower --min-count or --neighbors")
  })
}
