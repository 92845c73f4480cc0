// The tests in this folder run the real main on a simulated machine, mostly on this toy corpus.
import server/scenarios { CommandResult, run_command, write_file }
import ../main { with_command }

// README.md's line of five sentences, with `mouse` as the third. If there's an `ending`, it follows
// each sentence in place of its stop and its space or LF.
pub fn toy(mouse: Str, times: Int = 20, ending: Str? = none) -> Text {
  sentences = ["Cat eats", "Owl eats", mouse, "Key clicks", "Pen clicks"]
  "{sentences.join(ending else ". ")}{ending else ".\n"}".repeat(times)
}

pub const old_toy = toy("Mouse eats")
pub const new_toy = toy("Mouse clicks")

// Options that are small enough for it.
pub const small = "--min-count 20 --neighbors 2 --passage 10"

pub fn with_periods(earlier: Str, later: Str, scene: fn()) {
  with_command(() => {
    write_file("old.txt", earlier)
    write_file("new.txt", later)
    scene()
  })
}

pub fn with_toy(scene: fn()) { with_periods(old_toy, new_toy, scene) }

pub fn compare(options: Str = "") -> CommandResult {
  run_command("old.txt new.txt {small} {options}")
}
