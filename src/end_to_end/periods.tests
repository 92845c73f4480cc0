// What may be given as OLD and NEW.
import server/scenarios { run_command, write_file }
import ./outputs { refusal }
import ./toy_corpus { old_toy, small, with_toy }

test "a period may be a tree of files, and hidden ones are left out" with scenarios {
  with_toy(() => {
    for name in ["a", "deep/b", ".notes", "deep/.c", ".git/d"] {
      write_file("tree/{name}", old_toy)
    }

    expect run_command("tree new.txt {small}").stdout
      .starts_with("Old period: 400 words, 200 sentences, 2 files\n")
  })
}

test "input that can't be compared is refused" with scenarios {
  with_toy(() => {
    write_file("tree/latin1", [u8(0xe9)])
    write_file("empty", "")
    expect run_command("old.txt x") == refusal(2, `"x": no such file or folder`)
    expect run_command("old.txt tree") == refusal(2, `"tree/latin1": it isn't UTF-8 text`)
    for both in ["old.txt old.txt", "tree tree/latin1", "tree/latin1 tree"] {
      expect run_command(both)
        == refusal(2, "OLD and NEW overlap, so some text would be in both periods")
    }

    too_few = "too few words to compare: 0 with 20 or more uses in each period"
    expect run_command("old.txt empty {small}")
      == refusal(1, "{too_few}. Add text, or lower --min-count or --neighbors")
    for option in ["min-count", "window", "neighbors", "splits", "passage"] {
      expect run_command("old.txt new.txt --{option} 0").exit_code == 2
    }
  })
}

test "of several unreadable inputs, the first is reported" with scenarios {
  with_toy(() => {
    for name in ["tree/a", "tree/b", "latin1"] { write_file(name, [u8(0xe9)]) }
    for later in ["latin1", "missing"] {
      expect run_command("tree {later}") == refusal(2, `"tree/a": it isn't UTF-8 text`)
    }
  })
}
