// What may be given as OLD and NEW.
import server/scenarios { CommandResult, run_command, write_file }
import ../main { with_command }
import ./outputs { Heading, mouse_entry, refusal, text_output }
import ./toy_corpus { new_toy, old_toy, small, toy, with_toy }

test "a period may be a tree of files, and hidden ones are left out" with scenarios {
  entry = mouse_entry(
    ["old/a.txt:1", "> Mouse eats.", "old/deep/b.txt:1", "> MOUSE eats!"],
    ["new/a.txt:1", "> Mouse clicks."],
  )
  with_command(() => {
    write_file("old/a.txt", toy("Mouse eats", 12))
    write_file("old/deep/b.txt", toy("Mouse eats", 8).replace("Mouse eats.", "MOUSE eats!"))
    for name in [".notes", "deep/.c", ".drafts/c.txt"] {
      write_file("old/{name}", toy("Mouse clicks", 5))
    }

    write_file("new/a.txt", new_toy)
    expect run_command("old new {small} --top 1") == text_output(Heading { files: (2, 1) }, entry)
  })
}

fn too_few(count: Int) -> CommandResult {
  found = "{count} with 20 or more uses in each period"
  refusal(1, "too few words to compare: {found}. Add text, or lower --min-count or --neighbors")
}

test "input that can't be compared is refused" with scenarios {
  with_toy(() => {
    write_file("tree/latin1", [u8(0xe9)])
    write_file("empty", "")
    write_file("texts/old.txt", old_toy)
    write_file("texts/new.txt", new_toy)
    expect run_command("old.txt x") == refusal(2, `"x": no such file or folder`)
    expect run_command("old.txt tree") == refusal(2, `"tree/latin1": it isn't UTF-8 text`)
    for both in ["old.txt old.txt", "tree tree/latin1", "tree/latin1 tree", "texts texts/new.txt"] {
      expect run_command(both)
        == refusal(2, "OLD and NEW overlap, so some text would be in both periods")
    }

    expect run_command("old.txt empty {small}") == too_few(0)
    expect run_command("old.txt new.txt --min-count 20 --neighbors 6") == too_few(7)
    for option in ["min-count", "window", "neighbors", "splits", "passage"] {
      expect run_command("old.txt new.txt --{option} 0").exit_code == 2
    }
  })
}

test "of several unreadable inputs, the first is reported" with scenarios {
  with_command(() => {
    for name in ["tree/a", "tree/b", "latin1"] { write_file(name, [u8(0xe9)]) }
    for later in ["latin1", "missing"] {
      expect run_command("tree {later}") == refusal(2, `"tree/a": it isn't UTF-8 text`)
    }
  })
}
