// Looking words up with --word.
import shlex
import server/scenarios { CommandResult, run_command, write_file }
import ../words { normal_form }
import ./outputs { Heading, entry_titles, refusal, text_output }
import ./toy_corpus { compare, new_toy, old_toy, toy, with_periods, with_toy }

fn look_up(words: [Text], options: Str = "") -> CommandResult {
  asked = words.map(word => "--word={shlex.join([word])}")
  compare("{options} {asked.join(" ")}")
}

fn too_rare(word: Str, earlier: Int, later: Int, min_count: Int = 20) -> CommandResult {
  counts = "{earlier} old and {later} new uses, and --min-count is {min_count}"
  refusal(1, "\"{word}\" is too rare to rank: {counts}")
}

fn ignored(word: Str) -> CommandResult { refusal(1, "\"{word}\" is ignored, so it isn't ranked") }

fn not_one_word(value: Str) -> CommandResult {
  refusal(2, "--word \"{value}\" isn't exactly one word")
}

test "--word looks words up, wherever they're ranked" with scenarios {
  with_periods(old_toy, toy("Mouse clicks", 40), () => {
    expect entry_titles(compare("--top 1 --word Clicks --word cat"))
      == ["2. cat", "6. clicks  [within noise]"]
    expect run_command("old.txt new.txt --min-count 21 --word cat") == too_rare("cat", 20, 40, 21)
  })
}

test "--word gives each word's whole entry" with scenarios {
  entries = """
    2. cat
      1 of 2 neighbors changed, noise 0; uses: 20 old, 20 new
      old: mouse, (owl)
      new: (owl)

    6. clicks  [within noise]
      0 of 0 neighbors changed, noise 0; uses: 40 old, 60 new
      old: [no neighbors]
      new: [no neighbors]
    """
  with_toy(() => {
    expect compare("--word Clicks --word cat --examples 0") == text_output(Heading {}, entries)
  })
}

test "--word says that a word is too rare, if one period lacks a single use" with scenarios {
  with_periods(old_toy + "Rat eats.\n".repeat(20), new_toy + "Rat eats.\n".repeat(19), () => {
    expect compare("--word Rat") == too_rare("rat", 20, 19)
  })
}

test "--word with a variant stands for its head, which is shown once" with scenarios {
  lists = each("--variants spelling --variants lemmas", "--variants lemmas --variants spelling")
  with_periods(old_toy, toy("Mouse clicks", 40), () => {
    write_file("spelling", "mice myce")
    write_file("lemmas", "mouse mice")
    expect entry_titles(compare("{lists} --word Myce --word mouse")) == ["1. mouse"]
    expect run_command("old.txt new.txt --min-count 21 {lists} --word myce")
      == too_rare("mouse", 20, 40, 21)
  })
}

test "--word says that a word is ignored, however rare it is" with scenarios {
  (asked, head) = each(("mouse", "mouse"), ("Mice", "mouse"), ("elf", "elf"), ("two", "2"))
  with_toy(() => {
    write_file("list.txt", "mouse mice\n2 two\n")
    write_file("stop.txt", "mice elf\n")
    lists = "--variants list.txt --ignore stop.txt --ignore-numbers"
    expect compare("{lists} --word {asked}") == ignored(head)
  })
}

test "--word refuses a hyphenated word, and doesn't say that it has no uses" with scenarios {
  with_periods(toy("Field-mouse eats"), toy("Field-mouse clicks"), () => {
    expect compare("--word field-mouse") == not_one_word("field-mouse")
  })
}

test "--word only reports no uses of a single word" with scenarios {
  gap = each("-", ".", ",", " ", "''", "—", "\u{ad} ", "*")
  with_toy(() => {
    for value in ["", gap, "Cat{gap}", "{gap}cat", "Cat{gap}eats", "mou{gap}se", "é{gap}é"] {
      expect look_up(["cat", value, "elf"]) == not_one_word(value)
      expect look_up(["Elf’s", value]) == too_rare("elf's", 0, 0)
    }
  })
}

test "--word takes what isn't one word, if it stands for one that's used or ignored"
    with scenarios {
  (written, asked) =
    each(("coŀlegi", "col·legi"), ("ﷻ", "جل جلاله"), ("7", "⑦"), ("elf", "elf\u{ad}"))
  (form, uses) = (normal_form(written), "{written} eats.\n".repeat(20))
  with_toy(() => {
    write_file("list", written)
    expect look_up([asked], "--ignore list") == ignored(form)

    write_file("new.txt", new_toy + uses)
    expect look_up([asked]) == too_rare(form, 0, 20)

    write_file("old.txt", old_toy + uses)
    expect look_up([asked]).stdout.contains(". {form}")
  })
}
